// What Puzzles says of the boards that have been left unfinished.
import ./catalog { PuzzleId }
import ./generator
import ./nesting
import ./sheet { Sheet }
import ./sketch { Sketch }

const most_listed = 8

pub data Count { drawn: Int, dolls: Int }

// Only a board that has an outline or a mark, and isn't solved now, has a count.
pub fn count(sheet: Sheet) -> Count? {
  spec drawn = sheet.board.outlines.count(it => it is not none)
  spec is_begun = drawn > 0 or sheet.marks.size > 0
  claim (result is not none) == (is_begun and not nesting.meets_the_clues(sheet.board))
  claim if result is some(it) {
    it.drawn == drawn and it.dolls == sheet.board.puzzle.faces.size
  }

  if sheet.is_blank() or nesting.is_solved(sheet.board) { return none }
  Count { drawn: sheet.board.drawn().size, dolls: sheet.board.outlines.size }
}

pub data Entry { id: PuzzleId, count: Count, changed_at: Int }

fn entry(id: PuzzleId, saved: Sketch) -> Entry? {
  if id is :on_shelf(_) { return none }
  listing = try saved.listing
  Entry { id, count: try count(saved.on(listing.clues)), changed_at: listing.changed_at }
}

// After a move, a family has an entry exactly if that move's board is unfinished, and its count is
// that board's.
pub proof fn is_told_truly(id: PuzzleId, sheet: Sheet, changed_at: Int) {
  spec told = entry(id, Sketch.of(id, sheet, changed_at))
  claim (told is not none) == (id is not :on_shelf(_) and count(sheet) is not none)
  claim if told is some(it) {
    it.id == id and count(sheet) == it.count and it.changed_at == changed_at
  }
}

// Lists the unfinished daily and new families that were changed last, with the latest first.
pub fn families(sketches: Map<PuzzleId, Sketch>) -> List<Entry> {
  claim result.size <= 8 and result.all_distinct(it => it.id)
  claim every it in result {
    sketches.get(it.id) is some(saved) and entry(it.id, saved) == it
  }

  claim every i in 1..result.size { result[i - 1].changed_at >= result[i].changed_at }

  // One is only left out for eight that are at least as recent.
  claim every id, saved in sketches {
    if entry(id, saved) is some(it) and not result.has(it) {
      result.size == 8 and every listed in result { listed.changed_at >= it.changed_at }
    }
  }

  // A large family takes too long to make, for Puzzles to wait for eight of them.
  claim generator.generate never called

  var entries = List<Entry>()
  for id, saved in sketches {
    invariant entries.all_distinct(it => it.id) and every it in entries { not _rest.has(it.id) }
    invariant every it in entries {
      sketches.get(it.id) is some(hers) and entry(it.id, hers) == it
    }

    invariant every done, hers in sketches {
      if not _rest.has(done) and entry(done, hers) is some(it) { entries.has(it) }
    }

    if entry(id, saved) is some(it) { entries.push(it) }
  }

  entries.sort_with((a, b) => a.changed_at > b.changed_at)
  entries.truncate(most_listed)
  entries
}
