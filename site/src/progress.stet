// Which puzzle is open, and which have been solved on this device.
import json { Json }
import router
import storage
import time
import ./catalog { PuzzleId }

// Puzzles are saved by their codes.
data Progress { last_opened: Text = "1", solved: List<Text> = [] }
Progress is Json

live saved = storage.slot("progress", Progress {})

// An address that names no puzzle opens the last one played. That's only read once, so that
// another tab can't change the puzzle in this one.
var resumed = catalog.from_code(@saved.value.last_opened) else PuzzleId.on_shelf(1)

pub live current = catalog.from_code(router.query("puzzle") else "") else @resumed

// The address is soon replaced, so this remembers its mistake until a move or another puzzle.
pub var was_address_wrong = router.query("puzzle") is some(code) and catalog.from_code(code) is none

pub fn forget_wrong_address() { @was_address_wrong = false }

task remember_current {
  restart on @current

  if @current != @resumed { forget_wrong_address() }
  code = @current.code()
  if @saved.value.last_opened != code { @saved.change(it => it.last_opened = copy code) }

  // The address is all that a friend or a reload has to go on.
  if router.query("puzzle") != code { router.replace(router.with_current_query("?puzzle={code}")) }
}

pub fn is_solved(id: PuzzleId) -> Bool { @saved.value.solved.has(id.code()) }

pub fn mark_solved(id: PuzzleId) {
  code = id.code()
  @saved.change(it => if not it.solved.has(code) { it.solved.push(code) })
}

pub fn open(id: PuzzleId) { router.push("?puzzle={id.code()}") }

pub fn new_seed() -> Int { Random.below(1_000_000) }

// The daily puzzle changes at the player's own midnight.
pub fn today() -> PuzzleId {
  :daily(time.date(Clock.now() + 1m * Window.utc_offset_minutes()))
}
