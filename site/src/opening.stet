// When a puzzle is solved, its dolls close up, and then open one after another.
import ./board { Board }
import ./nesting
import ./sound

const pause_to_admire = 600ms
const time_to_close = 1300ms
const time_for_a_mother = 1100ms
const time_for_a_child = 500ms

pub helper opening(board: Board) {
  // The dolls who are still shut, in the order that they'll open.
  pub var shut: List<Int> = []
  pub var latest: Int? = none
  var is_running = false

  pub live is_showing = @latest is not none or not @shut.is_empty()

  // Begins from the start, in place of any opening that's under way.
  pub fn start() {
    stop()
    @is_running = true
    open_each.restart()
  }

  pub fn stop() {
    @is_running = false
    @shut = []
    @latest = none
  }

  task open_each {
    run while @is_running

    await sleep(pause_to_admire)
    @shut = nesting.outermost_first(board).map(it => it.0)
    await sleep(time_to_close)
    while not @shut.is_empty() {
      doll = @shut.remove(0)
      @latest = doll
      sound.chime(board.outlines.size - @shut.size - 1)
      is_mother = board.puzzle.faces[doll].children > 0
      await sleep(if is_mother { time_for_a_mother } else { time_for_a_child })
    }

    stop()
  }

  // An Undo, or a move in another tab, can take the solution away in the middle.
  task stop_if_unsolved {
    run while not nesting.is_solved(board)

    stop()
  }
}

// Returns the outermost shut doll that this one is hidden in, if there's any.
pub fn hiding_place(board: Board, shut: [Int], doll: Int) -> Int? {
  require 0 <= doll < board.outlines.size
  claim (result is not none) == has_shut_parent(board, shut, doll)
  claim if result is some(holder) {
    shut.has(holder)
      and nesting.holds(board, holder, doll)
      and not has_shut_parent(board, shut, holder)
  }

  parent = try nesting.parent_of(board, doll)
  if shut.has(parent) { hiding_place(board, shut, parent) else parent } else { none }
}

spec fn has_shut_parent(board: Board, shut: [Int], doll: Int) -> Bool {
  any parent in shut { nesting.is_smallest_holder(board, parent, doll) }
}
