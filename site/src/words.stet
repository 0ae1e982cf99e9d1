// The wording of the message, and of what a screen reader is told about a board. message.stet
// decides which sentence shows, and a lesson's tip is with its puzzle.
import ./board { Board, BrokenRule }
import ./dolls { name }
import ./grid { Cell }
import ./hints { Hint }
import ./nesting
import ./puzzle { Puzzle }
import ./rings { Rings }
import ./sheet { Refusal, Sheet, UninkedReach }
import ./unfinished { Count }

pub const wrong_address = "The address given names no puzzle, so this one has opened instead."
pub const ink_link = "Ink my reaches"

// Says what to do once the first corner of an outline or a reach has been picked.
pub fn next_pick(puzzle: Puzzle, corner: Cell, is_pencil: Bool) -> Text {
  doll = puzzle.doll_at(corner) else return "Now pick the opposite corner."
  if is_pencil { return "Now pick a cell that {name(doll)} reaches." }
  "Now pick {name(doll)}'s far corner, or her face for a doll of one cell."
}

pub fn refusal(why: Refusal) -> Text {
  match why {
    :outline(rule) => broken_rule(rule)
    :not_a_face => "The pencil is on, and a reach has to start at a sleeping face."
    :already_drawn(doll) => "{name(doll)} is already drawn. Switch the pencil off to change her."
    :not_inked(first, 1) => "One reach wasn't inked. {uninked_reach(first)}"
    :not_inked(first, reaches) => "{reaches} reaches weren't inked. {uninked_reach(first)}"
  }
}

fn uninked_reach(it: UninkedReach) -> Text {
  fault = match it.why {
    :two_faces => "has another face in a corner"
    :clashes(:crossing, doll) => "would cross {name(doll)}'s outline"
    :clashes(:shared_edge, doll) => "would share an edge with {name(doll)}"
    :off_the_board | :no_face => panic("a reach is on the board, and starts at a face")
  }

  "{name(it.doll)}'s {fault}."
}

fn broken_rule(rule: BrokenRule) -> Text {
  match rule {
    :off_the_board => "A doll has to fit on the board."
    :no_face => "A doll needs a face in one of her corners."
    :two_faces => "A doll has just one face, and that outline has more in its corners."
    :clashes(:crossing, doll) => "Outlines can't cross, and that one would cross {name(doll)}'s."
    :clashes(:shared_edge, doll) =>
      "That would share an edge with {name(doll)}. Leave a cell between them."
  }
}

pub fn hint(puzzle: Puzzle, advice: Hint) -> Text {
  match advice {
    :mistake(doll) => "{name(doll)}'s outline isn't the right one."
    :wrong_mark(placed) => match placed.mark {
      :reach(_) => {
        doll = puzzle.doll_at(placed.cell) else panic("a reach starts at a face")
        "{name(doll)} doesn't cover all of her penciled reach."
      }
      :depth(count) => "The penciled {count} in {row_and_column(placed.cell)} isn't right."
    }
    :forced(doll, _, []) => "Only one outline suits {name(doll)}. The faces alone will show it."
    :forced(doll, _, reasons) => {
      clues = if reasons.size == 1 { "clue" } else { "clues" }
      "Only one outline suits {name(doll)}. Start from her count and the ringed {clues}."
    }
  }
}

pub fn hint_link(advice: Hint) -> Text {
  if advice is :forced(_, _, _) { "Draw it for me" } else { "Rub it out" }
}

// A player counts rows and columns from 1.
fn row_and_column(place: Cell, begins_sentence: Bool = false) -> Text {
  "{if begins_sentence { "Row" } else { "row" }} {place.row + 1}, column {place.column + 1}"
}

// Says which clues a hint rings, for someone who can't see the board.
pub fn ringed_clues(puzzle: Puzzle, ringed: Rings) -> Text {
  var clues = ringed.clues.map(clue => {
    what = match clue.reason {
      :number(number) => "the {puzzle.numbers[number].depth}"
      :doll(doll) => "{name(doll)}'s face"
    }

    "{what} in {row_and_column(clue.cell)}"
  })

  last = clues.pop() else return ""
  if clues.is_empty() { return "The ringed clue is {last}." }
  "The ringed clues are {clues.join("; ")}; and {last}."
}

// Names the board and its keys, for someone who can't see it.
pub fn board_label(is_pencil: Bool) -> Text {
  if is_pencil {
    "The board, with the pencil on. Arrows move, Space or a digit marks, and Delete rubs out."
  } else {
    "The board. Arrows move, Space picks a corner, and Delete rubs out a doll."
  }
}

// Describes a cell for someone who can't see the board.
pub fn cell(sheet: Sheet, ringed: Rings, place: Cell) -> Text {
  board = sheet.board
  clue = if board.puzzle.doll_at(place) is some(doll) {
    "{name(doll)}'s face, {board.puzzle.faces[doll].children}"
  } else if board.puzzle.numbers.first_where(it => it.cell == place) is some(number) {
    "number {number.depth}"
  } else {
    "empty"
  }

  around = nesting.depth_at(board, place).with_noun("doll", "dolls")
  ring = if ringed.has(place) { " Ringed." } else { "" }
  position = row_and_column(place, begins_sentence: true)
  "{position}: {clue}.{ring} Inside {around}.{marks(sheet, place)}"
}

fn marks(sheet: Sheet, place: Cell) -> Text {
  var said = ""
  if sheet.visible().first_where(it => it.cell == place)?.mark is some(:depth(count)) {
    said.add(" Penciled depth {count}.")
  }

  for (doll, reach) in sheet.visible_reaches().sorted_by(it => it.0) {
    if reach.covers(place) { said.add(" In {name(doll)}'s reach.") }
  }

  said
}

// Describes a doll's place in the family tree.
pub fn member(board: Board, doll: Int) -> Text {
  if board.outlines[doll] is none { return "{name(doll)} isn't drawn yet." }
  children = nesting.children_of(board, doll).map(name)
  "{name(doll)} holds {if children.is_empty() { "nobody" } else { children.join(", ") }}."
}

pub fn opened(board: Board, doll: Int) -> Text {
  var children = nesting.children_of(board, doll).map(name)
  last = children.pop() else return "{name(doll)} opens, and there's nobody inside."
  if children.is_empty() { return "{name(doll)} opens, and out comes {last}." }
  "{name(doll)} opens, and out come {children.join(", ")} and {last}."
}

pub fn count(it: Count) -> Text { "{it.drawn} of {it.dolls} dolls drawn" }

pub fn progress(board: Board) -> Text {
  if nesting.is_solved(board) { return "Solved! Every doll is in her place." }
  (drawn, total) = (board.drawn().size, board.outlines.size)
  if drawn < total { return "{count(Count { drawn, dolls: total })}." }
  "Every doll is drawn, but {disagreements(board)}."
}

fn disagreements(board: Board) -> Text {
  numbers = board.puzzle.numbers.count(it => nesting.depth_at(board, it.cell) != it.depth)
  faces = board.dolls().count(doll => dolls.mood(board, doll) != :content)
  var parts = List<Text>()
  if numbers > 0 { parts.push(numbers.with_noun("number", "numbers")) }
  if faces > 0 { parts.push(faces.with_noun("face", "faces")) }
  verb = if numbers + faces == 1 { "disagrees" } else { "disagree" }
  "{parts.join(" and ")} {verb}"
}
