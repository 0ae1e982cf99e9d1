// Finds the next thing that a player could work out, and the clues that show it.
import ./board { Board }
import ./grid { Outline }
import ./solver { Options, Reason }

pub type Hint = mistake(doll: Int) | forced(doll: Int, outline: Outline, reasons: List<Reason>)

// A wrong outline comes first, since nothing can be worked out from it. There's no hint for a board
// that's solved.
pub fn hint(board: Board) -> Hint? {
  answer = try solver.solve(board.puzzle)
  for doll, drawn in board.outlines {
    if drawn is not none and drawn != answer.outlines[doll] { return :mistake(doll) }
  }

  next_step(board)
}

// Narrows the options until a doll is settled. Of several, it picks the one with the fewest
// reasons.
fn next_step(board: Board) -> Hint? {
  asleep = board.dolls().filter(doll => board.outlines[doll] is none)
  var options = Options(board.puzzle, board.dolls().map(doll => {
    if board.outlines[doll] is some(outline) {
      [outline]
    } else {
      solver.candidates(board.puzzle, doll)
    }
  }))

  loop {
    invariant options.is_for(board.puzzle) and options.outlines.size == board.outlines.size

    before = copy options
    has_narrowed = options.narrow(board.puzzle)
    steps = asleep.filter(doll => options.outlines[doll].size == 1).map(doll => {
      outline = options.outlines[doll][0]
      (doll, outline, reasons_for(board, before, doll, outline))
    })

    if steps.min_by(step => step.2.size) is some((doll, outline, reasons)) {
      return :forced(doll, outline, reasons)
    }

    if not has_narrowed { return none }
  }
}

// Picks a few clues that between them rule out all the doll's other outlines.
fn reasons_for(board: Board, options: Options, doll: Int, outline: Outline) -> List<Reason> {
  proved require options.is_for(board.puzzle) and 0 <= doll < options.outlines.size

  puzzle = board.puzzle
  var rivals = solver.candidates(puzzle, doll).filter(it => it != outline)
  var unused = solver.reasons(puzzle), chosen = List<Reason>()
  while not rivals.is_empty() {
    best = unused.max_by(reason => rivals.count(it => options.rules_out(puzzle, reason, doll, it)))
      else panic("each rival was ruled out by some clue")
    rivals.retain(it => not options.rules_out(puzzle, best, doll, it))
    unused.retain(reason => reason != best)
    chosen.push(best)
  }

  chosen
}
