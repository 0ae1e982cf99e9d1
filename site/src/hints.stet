// Finds the next thing that a player could work out, and the clues that show it.
import ./board { Board }
import ./grid { Outline }
import ./puzzle { Puzzle }
import ./solver { Options, Reason, allow, excludes, is_answer }

pub type Hint = mistake(doll: Int) | forced(doll: Int, outline: Outline, reasons: List<Reason>)

// A wrong outline comes first, since nothing can be worked out from it. There's no hint for a board
// that's solved.
pub fn hint(board: Board) -> Hint? {
  claim if result is some(advice) {
    solver.has_one_answer(board.puzzle) and every answer: Board {
      if is_answer(answer, board.puzzle) { is_sound(advice, board, answer) }
    }
  }

  // The player could do without every number that isn't ringed.
  claim if result is some(:forced(doll, outline, reasons)) {
    are_enough(reasons, board, doll, outline)
  }

  answer = try solver.solve(board.puzzle)
  for doll, drawn in board.outlines {
    if drawn is not none and drawn != answer.outlines[doll] { return :mistake(doll) }
  }

  next_step(board)
}

// A mistake is an outline that isn't the answer's. Any other hint is for a board with no mistake,
// and gives a sleeping doll the outline that she has in the answer.
spec fn is_sound(advice: Hint, board: Board, answer: Board) -> Bool {
  match advice {
    :mistake(doll) =>
      board.outlines.get(doll) is some(some(hers)) and answer.outlines.get(doll) != some(some(hers))
    :forced(doll, outline, _) => completes(answer, board)
      and board.outlines.get(doll) is some(none)
      and answer.outlines.get(doll) == some(some(outline))
  }
}

// Whether the answer has every outline that's on the board.
spec fn completes(answer: Board, board: Board) -> Bool {
  every doll, drawn in board.outlines { drawn is none or answer.outlines.get(doll) == some(drawn) }
}

// A doll who's drawn has no other option.
fn first_options(puzzle: Puzzle, board: Board) -> Options {
  proved require puzzle.faces.size == board.outlines.size
  claim result.is_for(puzzle) and result.outlines.size == board.outlines.size
  claim lose_no_answer(result.outlines, puzzle, board)

  Options(puzzle, List.filled_by(board.outlines.size, doll => {
    if board.outlines[doll] is some(outline) { [outline] } else { solver.candidates(puzzle, doll) }
  }))
}

spec fn lose_no_answer(options: [List<Outline>], puzzle: Puzzle, board: Board) -> Bool {
  every answer: Board {
    if is_answer(answer, puzzle) and completes(answer, board) { allow(options, answer) }
  }
}

// Whether the doll has this outline in every answer that can be reached from the board.
spec fn is_forced(puzzle: Puzzle, board: Board, doll: Int, outline: Outline) -> Bool {
  every answer: Board {
    if is_answer(answer, puzzle) and completes(answer, board) {
      answer.outlines.get(doll) == some(some(outline))
    }
  }
}

// Whether the faces, the drawn dolls and the numbers among these reasons force the outline.
spec fn are_enough(reasons: [Reason], board: Board, doll: Int, outline: Outline) -> Bool {
  every cut: Puzzle {
    if is_cut_down(cut, board.puzzle, reasons) { is_forced(cut, board, doll, outline) }
  }
}

spec fn is_cut_down(cut: Puzzle, whole: Puzzle, reasons: [Reason]) -> Bool {
  spec kept = range_list(0, whole.numbers.size).filter(index => reasons.has(:number(index)))
  cut.side == whole.side
    and cut.faces == whole.faces
    and cut.numbers.size == kept.size
    and every at, index in kept { whole.numbers.get(index) == cut.numbers[at] }
}

// Narrows the options until a doll is settled. Of several, it picks the one with the fewest
// reasons.
fn next_step(board: Board) -> Hint? {
  claim if result is some(advice) {
    advice is :forced(doll, outline, reasons)
      and board.outlines.get(doll) is some(none)
      and is_forced(board.puzzle, board, doll, outline)
      and are_enough(reasons, board, doll, outline)
  }

  asleep = board.dolls().filter(doll => board.outlines[doll] is none)
  var options = first_options(board.puzzle, board)
  loop {
    invariant options.is_for(board.puzzle) and options.outlines.size == board.outlines.size
    invariant lose_no_answer(options.outlines, board.puzzle, board)

    before = copy options
    has_narrowed = options.narrow(board.puzzle)
    steps = asleep.filter(doll => options.outlines[doll].size == 1).map(doll => {
      outline = options.outlines[doll][0]
      (doll, outline, reasons_for(board, before, doll, outline))
    })

    if steps.min_by(step => step.2.size) is some((doll, outline, reasons)) {
      return :forced(doll, outline, with_groundwork(reasons, board, doll, outline))
    }

    if not has_narrowed { return none }
  }
}

// Picks a few clues that between them rule out all the doll's other outlines.
fn reasons_for(board: Board, options: Options, doll: Int, outline: Outline) -> List<Reason> {
  proved require options.is_for(board.puzzle) and 0 <= doll < options.outlines.size
  claim every rival in solver.candidates(board.puzzle, doll) {
    rival == outline or any reason in result {
      excludes(options.outlines, board.puzzle, reason, doll, rival)
    }
  }

  puzzle = board.puzzle
  var rivals = solver.candidates(puzzle, doll).filter(it => it != outline)
  var unused = solver.reasons(puzzle), chosen = List<Reason>()
  while not rivals.is_empty() {
    invariant every rival in solver.candidates(board.puzzle, doll) {
      rival == outline
        or rivals.has(rival)
        or any reason in chosen { excludes(options.outlines, puzzle, reason, doll, rival) }
    }

    best = unused.max_by(reason => rivals.count(it => options.rules_out(puzzle, reason, doll, it)))
      else panic("each rival was ruled out by some clue")
    spec before = rivals
    rivals = rivals.filter(it => not options.rules_out(puzzle, best, doll, it))
    prove every rival in before {
      rivals.has(rival) or excludes(options.outlines, puzzle, best, doll, rival)
    }

    unused.retain(reason => reason != best)
    chosen.push(best)
  }

  chosen
}

// A reason may only work once other numbers have narrowed down another doll. This adds those.
fn with_groundwork(
  reasons: List<Reason>,
  board: Board,
  doll: Int,
  outline: Outline,
) -> List<Reason> {
  proved require is_forced(board.puzzle, board, doll, outline)
  claim are_enough(result, board, doll, outline)
  claim every reason in reasons { result.has(reason) }

  if can_settle(reasons, board, doll, outline) { return reasons }
  numbers = List.filled_by(board.puzzle.numbers.size, index => Reason.number(index))
  others = numbers.filter(it => not reasons.has(it))
  var enough = reasons + others
  proof all_are_enough(enough, board, doll, outline)
  for number in others {
    // All the numbers are enough, and one is only dropped if the rest still are.
    invariant are_enough(enough, board, doll, outline)

    fewer = enough.filter(it => it != number)
    if can_settle(fewer, board, doll, outline) { enough = fewer }
  }

  enough
}

proof fn all_are_enough(reasons: [Reason], board: Board, doll: Int, outline: Outline) {
  require is_forced(board.puzzle, board, doll, outline)
  require every index in 0..board.puzzle.numbers.size { reasons.has(:number(index)) }
  claim are_enough(reasons, board, doll, outline)
}

// Whether the solver still finds the outline, once the other numbers are rubbed out.
fn can_settle(reasons: [Reason], board: Board, doll: Int, outline: Outline) -> Bool {
  claim if result { are_enough(reasons, board, doll, outline) }

  numbers = board.puzzle.numbers
  kept = List.filled_by(numbers.size, index => index).filter(index => reasons.has(:number(index)))
  puzzle = Puzzle { ..board.puzzle, numbers: kept.map(index => numbers[index]) }
  prove kept == range_list(0, numbers.size).filter(index => reasons.has(:number(index)))

  var options = first_options(puzzle, board)
  while options.narrow(puzzle) {
    invariant options.is_for(puzzle) and lose_no_answer(options.outlines, puzzle, board)
  }

  options.outlines[doll] == [outline]
}
