// Why rings that lead a player to an outline also leave no other answer.
part of hints

proof fn more_rings_lead_there(
  fewer: [Reason],
  more: [Reason],
  board: Board,
  doll: Int,
  outline: Outline,
) {
  require lead_to(fewer, board, doll, outline)
  require every reason in fewer { more.has(reason) }
  claim lead_to(more, board, doll, outline)
}

proof fn rings_are_enough(board: Board) {
  claim every reasons: List<Reason>, doll: Int, outline: Outline {
    if 0 <= doll < board.outlines.size and lead_to(reasons, board, doll, outline) {
      are_enough(reasons, board, doll, outline)
    }
  } by {
    prove every cut: Puzzle, answer: Board {
      if is_cut_down(cut, board.puzzle, reasons)
          and is_answer(answer, cut)
          and completes(answer, board) {
        answer.outlines.get(doll) == some(some(outline))
      }
    } by {
      is_a_dead_end(answer, reasons, board, doll)
    }
  }
}

spec fn alone(drawn: Outline?) -> List<Outline> {
  if drawn is some(hers) { [hers] } else { [] }
}

// No offered clue can rule out any of an answer's outlines, even if it only meets the ringed
// numbers.
proof fn is_a_dead_end(answer: Board, reasons: [Reason], board: Board, asked: Int) {
  require is_cut_down(answer.puzzle, board.puzzle, reasons)
  require is_answer(answer, answer.puzzle) and completes(answer, board)

  spec left = answer.outlines.map(alone)
  claim is_dead_end(left, reasons, board, asked)

  prove allow(left, answer)
  solver.no_answer_is_excluded(left, answer.puzzle)
  prove every doll in 0..left.size {
    answer.outlines[doll] is some(hers) and solver.is_candidate(board.puzzle, doll, hers)
  } by {
    solver.faces_add_up(answer, doll)
  }

  prove every clue: Reason {
    if is_offered(clue, reasons, board, asked) { is_spent(clue, left, board.puzzle) }
  } by {
    if clue is :number(index) and reasons.has(clue) and 0 <= index < board.puzzle.numbers.size {
      keeps_number(answer.puzzle, board.puzzle, reasons, index)
      if answer.puzzle.numbers.find(board.puzzle.numbers[index]) is some(at) {
        prove is_spent(:number(at), left, answer.puzzle)
      }
    }
  }
}

proof fn keeps_number(cut: Puzzle, whole: Puzzle, reasons: [Reason], index: Int) {
  require is_cut_down(cut, whole, reasons)
  require reasons.has(:number(index)) and 0 <= index < whole.numbers.size
  claim cut.numbers.has(whole.numbers[index])

  prove range_list(0, whole.numbers.size)[index] == index
}
