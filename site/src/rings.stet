// What's ringed on the board. The picture and a screen reader both go by this.
import ./grid { Cell }
import ./hints { Hint }
import ./puzzle { Puzzle }
import ./sheet { Refusal }
import ./solver { Reason }

pub data Clue { cell: Cell, reason: Reason }

// The subject is the doll or mark that a refusal or a hint names. The clues are those that a hint
// rests on, in reading order.
pub data Rings { subject: Cell? = none, clues: List<Clue> = [] }

pub fn Rings.has(self, cell: Cell) -> Bool { @subject == cell or @clues.any(it => it.cell == cell) }

pub fn for_refusal(puzzle: Puzzle, why: Refusal) -> Rings {
  match why {
    :outline(:clashes(_, doll)) => Rings { subject: puzzle.faces[doll].cell }
    :not_inked(first, _) => Rings { subject: puzzle.faces[first.doll].cell }
    else => Rings {}
  }
}

pub fn for_hint(puzzle: Puzzle, hint: Hint) -> Rings {
  claim every reason: Reason {
    result.clues.any(it => it.reason == reason)
      == (hint is :forced(_, _, reasons) and reasons.has(reason))
  }

  match hint {
    :mistake(doll) => Rings { subject: puzzle.faces[doll].cell }
    :wrong_mark(placed) => Rings { subject: placed.cell }
    :forced(doll, _, reasons) => Rings {
      subject: puzzle.faces[doll].cell,
      clues: reasons.map(it => clue(puzzle, it)).sorted_by(it => it.cell.reading_order()),
    }
  }
}

fn clue(puzzle: Puzzle, reason: Reason) -> Clue {
  cell = match reason {
    :number(number) => puzzle.numbers[number].cell
    :doll(doll) => puzzle.faces[doll].cell
  }

  Clue { cell, reason }
}
