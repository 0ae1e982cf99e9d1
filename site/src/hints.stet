// Finds the next thing that a player could work out, and the clues that show it.
import ./board { Board }
import ./grid { Outline, encloses }
import ./nesting
import ./puzzle { Puzzle }
import ./sheet { PlacedMark, Sheet }
import ./solver { Options, Reason, allow, are_among, excludes, is_answer, is_spent }

part proofs/hints

pub type Hint =
  | mistake(doll: Int)
  | wrong_mark(PlacedMark)
  | forced(doll: Int, outline: Outline, reasons: List<Reason>)

// A wrong outline comes first, since nothing can be worked out from it, and then a wrong mark.
// There's no hint for a board that's solved.
pub fn hint(sheet: Sheet) -> Hint? {
  claim if result is some(advice) {
    solver.has_one_answer(sheet.board.puzzle) and every answer: Board {
      if is_answer(answer, sheet.board.puzzle) { is_sound(advice, sheet, answer) }
    }
  }

  // Marks that aren't wrong make no difference to the doll that's asked for, or to her rings.
  claim if result is some(:forced(_, _, _)) { result == next_step(sheet.board) }

  // The player could do without every number that isn't ringed.
  claim if result is some(:forced(doll, outline, reasons)) {
    are_enough(reasons, sheet.board, doll, outline)
  }

  // Nor is a sleeping doll needed as an obstacle, unless she's ringed or is the one asked for.
  claim if result is some(:forced(doll, outline, reasons)) {
    lead_to(reasons, sheet.board, doll, outline)
  }

  board = sheet.board
  answer = try solver.solve(board.puzzle)
  for doll, drawn in board.outlines {
    if drawn is not none and drawn != answer.outlines[doll] { return :mistake(doll) }
  }

  if first_wrong_mark(sheet, answer) is some(placed) { return :wrong_mark(placed) }
  proof rings_are_enough(board)
  next_step(board)
}

// A mistake is an outline that isn't the answer's. Any other hint is for a board with no mistake.
// It points out the first wrong mark, or if none is showing, gives a sleeping doll the outline that
// she has in the answer.
spec fn is_sound(advice: Hint, sheet: Sheet, answer: Board) -> Bool {
  spec board = sheet.board
  match advice {
    :mistake(doll) =>
      board.outlines.get(doll) is some(some(hers)) and answer.outlines.get(doll) != some(some(hers))
    :wrong_mark(placed) => completes(answer, board) and is_first_wrong(placed, sheet, answer)
    :forced(doll, outline, _) => completes(answer, board)
      and shows_nothing_wrong(sheet, answer)
      and board.outlines.get(doll) is some(none)
      and answer.outlines.get(doll) == some(some(outline))
  }
}

// Whether the answer has every outline that's on the board.
spec fn completes(answer: Board, board: Board) -> Bool {
  every doll, drawn in board.outlines { drawn is none or answer.outlines.get(doll) == some(drawn) }
}

fn first_wrong_mark(sheet: Sheet, answer: Board) -> PlacedMark? {
  claim (result is none) == shows_nothing_wrong(sheet, answer)
  claim if result is some(placed) { is_first_wrong(placed, sheet, answer) }

  wrong = sheet.visible().filter(placed => is_wrong(placed, answer))
  wrong.min_by(placed => (placed.mark is :depth(_), placed.cell.reading_order()))
}

fn is_wrong(placed: PlacedMark, answer: Board) -> Bool {
  claim result == contradicts(answer, placed)

  match placed.mark {
    :reach(end) => answer.puzzle.doll_at(placed.cell) is some(doll)
      and answer.outlines[doll] is some(hers)
      and not hers.contains(Outline.between(placed.cell, end))
    :depth(dolls) => nesting.depth_at(answer, placed.cell) != dolls
  }
}

// A reach is wrong if it has a cell that her outline lacks, and a depth if it's the wrong count.
spec fn contradicts(answer: Board, placed: PlacedMark) -> Bool {
  spec cell = placed.cell
  match placed.mark {
    :reach(end) => answer.puzzle.doll_at(cell) is some(doll)
      and answer.outlines.get(doll) is some(some(hers))
      and any x: Int, y: Int {
        min(cell.column, end.column) <= x <= max(cell.column, end.column)
          and min(cell.row, end.row) <= y <= max(cell.row, end.row)
          and not encloses(hers, x, y)
      }
    :depth(dolls) => answer.outlines.count(drawn => nesting.is_around(drawn, cell)) != dolls
  }
}

spec fn shows_nothing_wrong(sheet: Sheet, answer: Board) -> Bool {
  every placed: PlacedMark { not (sheet.shows(placed) and contradicts(answer, placed)) }
}

spec fn is_first_wrong(placed: PlacedMark, sheet: Sheet, answer: Board) -> Bool {
  sheet.shows(placed) and contradicts(answer, placed) and every other: PlacedMark {
    if sheet.shows(other) and contradicts(answer, other) { not comes_before(other, placed) }
  }
}

// Reaches come before depths, and each kind is in reading order.
spec fn comes_before(a: PlacedMark, b: PlacedMark) -> Bool {
  if (a.mark is :reach(_)) != (b.mark is :reach(_)) { return a.mark is :reach(_) }
  a.cell.row < b.cell.row or (a.cell.row == b.cell.row and a.cell.column < b.cell.column)
}

// A doll who's drawn has no other option.
fn first_options(board: Board) -> Options {
  claim result.is_for(board.puzzle) and result.outlines.size == board.outlines.size
  claim lose_no_answer(result.outlines, board.puzzle, board)
  claim every left: List<List<Outline>> {
    if fit_the_faces(left, board) { are_among(left, result.outlines) }
  }

  puzzle = board.puzzle
  Options(puzzle, List.filled_by(board.outlines.size, doll => {
    if board.outlines[doll] is some(outline) { [outline] } else { solver.candidates(puzzle, doll) }
  }))
}

spec fn lose_no_answer(options: [List<Outline>], puzzle: Puzzle, board: Board) -> Bool {
  every answer: Board {
    if is_answer(answer, puzzle) and completes(answer, board) { allow(options, answer) }
  }
}

// Whether the doll has this outline in every answer that can be reached from the board.
spec fn is_forced(puzzle: Puzzle, board: Board, doll: Int, outline: Outline) -> Bool {
  every answer: Board {
    if is_answer(answer, puzzle) and completes(answer, board) {
      answer.outlines.get(doll) == some(some(outline))
    }
  }
}

// Whether the faces, the drawn dolls and the numbers among these reasons force the outline.
spec fn are_enough(reasons: [Reason], board: Board, doll: Int, outline: Outline) -> Bool {
  every cut: Puzzle {
    if is_cut_down(cut, board.puzzle, reasons) { is_forced(cut, board, doll, outline) }
  }
}

spec fn is_cut_down(cut: Puzzle, whole: Puzzle, reasons: [Reason]) -> Bool {
  spec kept = range_list(0, whole.numbers.size).filter(index => reasons.has(:number(index)))
  cut.side == whole.side
    and cut.faces == whole.faces
    and cut.numbers.size == kept.size
    and every at, index in kept { whole.numbers.get(index) == cut.numbers[at] }
}

// Whether a player who rules outlines out, by just the clues that these rings offer, can't get
// stuck while the doll has any other outline left.
spec fn lead_to(reasons: [Reason], board: Board, doll: Int, outline: Outline) -> Bool {
  every left: List<List<Outline>> {
    if is_dead_end(left, reasons, board, doll) and left.get(doll) is some(hers) {
      every it in hers { it == outline }
    }
  }
}

spec fn is_dead_end(left: [List<Outline>], reasons: [Reason], board: Board, asked: Int) -> Bool {
  fit_the_faces(left, board) and every clue: Reason {
    if is_offered(clue, reasons, board, asked) { is_spent(clue, left, board.puzzle) }
  }
}

// A player starts from the outlines that are drawn, and from what the faces allow the other dolls.
spec fn fit_the_faces(left: [List<Outline>], board: Board) -> Bool {
  left.size == board.outlines.size and every doll, hers in left {
    every it in hers {
      if board.outlines[doll] is some(drawn) {
        it == drawn
      } else {
        solver.is_candidate(board.puzzle, doll, it)
      }
    }
  }
}

// A number has to be ringed. So does an obstacle, unless she's drawn or is the one asked for.
spec fn is_offered(clue: Reason, reasons: [Reason], board: Board, asked: Int) -> Bool {
  match clue {
    :number(_) => reasons.has(clue)
    :doll(other) =>
      reasons.has(clue) or other == asked or board.outlines.get(other) is some(some(_))
  }
}

spec fn keep_dead_ends(
  options: [List<Outline>],
  reasons: [Reason],
  board: Board,
  asked: Int,
) -> Bool {
  every left: List<List<Outline>> {
    if is_dead_end(left, reasons, board, asked) { are_among(left, options) }
  }
}

// Narrows the options until a doll is settled. Of several, it picks the one with the fewest
// reasons.
fn next_step(board: Board) -> Hint? {
  claim if result is some(advice) {
    advice is :forced(doll, outline, reasons)
      and board.outlines.get(doll) is some(none)
      and is_forced(board.puzzle, board, doll, outline)
      and lead_to(reasons, board, doll, outline)
  }

  asleep = board.dolls().filter(doll => board.outlines[doll] is none)
  clues = solver.reasons(board.puzzle)
  var options = first_options(board)
  loop {
    invariant options.is_for(board.puzzle) and options.outlines.size == board.outlines.size
    invariant lose_no_answer(options.outlines, board.puzzle, board)
    invariant every doll: Int { keep_dead_ends(options.outlines, clues, board, doll) }

    before = copy options
    has_narrowed = options.narrow(board.puzzle, clues)
    steps = asleep.filter(doll => options.outlines[doll].size == 1).map(doll => {
      outline = options.outlines[doll][0]
      (doll, outline, reasons_for(board, before, doll, outline))
    })

    if steps.min_by(step => step.2.size) is some((doll, outline, reasons)) {
      return :forced(doll, outline, with_groundwork(reasons, board, doll, outline))
    }

    if not has_narrowed { return none }
  }
}

// Picks a few clues that between them rule out all the doll's other outlines.
fn reasons_for(board: Board, options: Options, doll: Int, outline: Outline) -> List<Reason> {
  proved require options.is_for(board.puzzle) and 0 <= doll < options.outlines.size
  claim every rival in solver.candidates(board.puzzle, doll) {
    rival == outline or any reason in result {
      excludes(options.outlines, board.puzzle, reason, doll, rival)
    }
  }

  puzzle = board.puzzle
  var rivals = solver.candidates(puzzle, doll).filter(it => it != outline)
  var unused = solver.reasons(puzzle), chosen = List<Reason>()
  while not rivals.is_empty() {
    invariant every rival in solver.candidates(board.puzzle, doll) {
      rival == outline
        or rivals.has(rival)
        or any reason in chosen { excludes(options.outlines, puzzle, reason, doll, rival) }
    }

    best = unused.max_by(reason => rivals.count(it => options.rules_out(puzzle, reason, doll, it)))
      else panic("each rival was ruled out by some clue")
    spec before = rivals
    rivals = rivals.filter(it => not options.rules_out(puzzle, best, doll, it))
    prove every rival in before {
      rivals.has(rival) or excludes(options.outlines, puzzle, best, doll, rival)
    }

    unused.retain(reason => reason != best)
    chosen.push(best)
  }

  chosen
}

// A reason may only work once other clues have narrowed down another doll. This adds those numbers,
// and then the dolls who still have to be in someone's way.
fn with_groundwork(
  reasons: List<Reason>,
  board: Board,
  doll: Int,
  outline: Outline,
) -> List<Reason> {
  proved require lead_to(solver.reasons(board.puzzle), board, doll, outline)
  claim lead_to(result, board, doll, outline)
  claim every reason in reasons { result.has(reason) }

  numbers = List.filled_by(board.puzzle.numbers.size, index => Reason.number(index))
  faces = List.filled_by(board.puzzle.faces.size, index => Reason.doll(index))
  proof more_rings_lead_there(
    solver.reasons(board.puzzle),
    reasons + faces + numbers,
    board,
    doll,
    outline,
  )
  with_numbers = reasons + still_needed(numbers, reasons + faces, board, doll, outline)
  with_numbers + still_needed(faces, with_numbers, board, doll, outline)
}

// Returns those of the spare clues that the known ones can't do without.
fn still_needed(
  spare: [Reason],
  known: [Reason],
  board: Board,
  doll: Int,
  outline: Outline,
) -> List<Reason> {
  proved require lead_to(known + spare, board, doll, outline)
  claim lead_to(known + result, board, doll, outline)

  if can_settle(known, board, doll, outline) { return [] }
  others = spare.filter(it => not known.has(it))
  var needed = copy others
  for clue in others {
    // All of them are enough, and one is only dropped if the rest still are.
    invariant lead_to(known + needed, board, doll, outline)

    fewer = needed.filter(it => it != clue)
    if can_settle(known + fewer, board, doll, outline) { needed = fewer }
  }

  needed
}

// Whether the solver still finds the outline, with only the clues that these rings let it use.
fn can_settle(reasons: [Reason], board: Board, doll: Int, outline: Outline) -> Bool {
  claim if result { lead_to(reasons, board, doll, outline) }

  clues = solver.reasons(board.puzzle).filter(clue => {
    reasons.has(clue)
      or (clue is :doll(other) and (other == doll or board.outlines[other] is not none))
  })

  var options = first_options(board)
  while options.narrow(board.puzzle, clues) {
    invariant options.is_for(board.puzzle) and options.outlines.size == board.outlines.size
    invariant keep_dead_ends(options.outlines, reasons, board, doll)
  }

  options.outlines[doll] == [outline]
}
