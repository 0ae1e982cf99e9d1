// The sketch that each puzzle would open with, if it were chosen now.
import json
import storage
import ./catalog { PuzzleId }
import ./game { game }
import ./sketch { Sketch }

pub helper sketchbook(game: game) {
  var stored = read_all()

  live other_tabs = storage.watch(sketch.prefix, on.outside_change: @stored = read_all())

  task hear_missed_moves { game.catch_up() }

  // The open puzzle stays as it is when it's chosen, even if its outlines couldn't be saved.
  pub live sketches = with_open_one(@stored, game.puzzle_id, game.as_sketch)
}

fn read_all() -> Map<PuzzleId, Sketch> {
  var found = Map<PuzzleId, Sketch>()
  for key in Storage.keys(:local) {
    code = key.strip_prefix(sketch.prefix) else continue
    id = catalog.from_code(code) else continue
    text = Storage.get(:local, sketch.key_for(id)) else continue
    if json.try_decode<Sketch>(text) is some(saved) { found[id] = saved }
  }

  found
}

fn with_open_one(
  take all: Map<PuzzleId, Sketch>,
  id: PuzzleId,
  open: Sketch,
) -> Map<PuzzleId, Sketch> {
  all[id] = open
  all
}
