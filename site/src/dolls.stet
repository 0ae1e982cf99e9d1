// Who the dolls are, and how each feels about the board.
import ./board { Board }
import ./nesting

// style.css has a paint for each of these.
pub table Character | title: Str {
  olga              | "Olga"
  vera              | "Vera"
  nina              | "Nina"
  zoya              | "Zoya"
  mila              | "Mila"
  anya              | "Anya"
  lida              | "Lida"
  raya              | "Raya"
  dasha             | "Dasha"
  katya             | "Katya"
  sonya             | "Sonya"
  tanya             | "Tanya"
  yulia             | "Yulia"
  galya             | "Galya"
}

pub fn character(doll: Int) -> Character { Character.all[doll % Character.all.size] }

pub fn name(doll: Int) -> Text { character(doll).title }

pub type Mood = asleep | waiting | content | crowded

// A doll sleeps until she's drawn, and is content when she holds as many dolls as her face says.
pub fn mood(board: Board, doll: Int) -> Mood {
  require 0 <= doll < board.outlines.size
  spec spare = board.puzzle.faces[doll].children - nesting.child_count(board, doll)
  claim (result == :asleep) == (board.outlines[doll] is none)
  claim if result != :asleep {
    (result == :content) == (spare == 0) and (result == :crowded) == (spare < 0)
  }

  if board.outlines[doll] is none { return :asleep }
  match nesting.tally(nesting.children_of(board, doll).size, board.puzzle.faces[doll].children) {
    :short => :waiting
    :exact => :content
    :over => :crowded
  }
}
