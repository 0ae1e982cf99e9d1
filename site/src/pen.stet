// Holds the tool and whatever is half drawn, and makes moves of the pointer's and keys' gestures.
// An outline or a reach is drawn by one drag, or by tapping two corners.
import ./game { game }
import ./grid { Cell, Outline }
import ./pointer
import ./tools { Gesture }
import ./zoom

pub helper pen(game: game) {
  pub var is_pencil = false

  // The outline or reach that's being drawn runs from the anchor to the cursor.
  pub var anchor: Cell? = none
  pub var cursor = Cell { column: 0, row: 0 }
  pub live draft = @anchor.map(corner => Outline.between(corner, @cursor))

  pub live pointer = pointer.pointer(
    not game.is_solved,
    on.point: @cursor = value,
    on.tap: tap(),
    on.begin_drag: make(:begin_drag(value)),
    on.end_drag: finish(),
    // A finger and a mouse at once are more likely to be a slip than two corners.
    on.second_press: lift(),
  )

  live zooming = zoom.listener(on.zoom: lift())

  // Another tab can solve the puzzle in the middle of an outline.
  task lift_if_solved {
    run while game.is_solved

    lift()
  }

  // Gives up the outline or reach that's being drawn.
  pub fn lift() {
    @anchor = none
    @pointer.give_up()
  }

  pub fn switch_pencil() {
    if game.is_solved { return }
    lift()
    game.forget_refusal()
    @is_pencil = not @is_pencil
  }

  // Moves the cursor by a cell, as an arrow key does.
  pub fn step(across: Int, down: Int) {
    last = game.board.puzzle.side - 1
    @cursor = Cell {
      column: (@cursor.column + across).clamp(0, last),
      row: (@cursor.row + down).clamp(0, last),
    }
  }

  pub fn tap() {
    if game.is_solved { return }
    if @anchor is none { make(:tap(@cursor)) } else { finish() }
  }

  pub fn rub_out() {
    lift()
    if not game.is_solved { make(:rub_out(@cursor)) }
  }

  pub fn write(digit: Int) { make(:digit(@cursor, digit)) }

  fn finish() {
    start = @anchor else return
    lift()
    make(:span(start, @cursor))
  }

  fn make(gesture: Gesture) {
    effect = if @is_pencil {
      tools.pencil(game.sheet, gesture)
    } else {
      tools.outliner(game.board, gesture)
    }

    match effect {
      :nothing => {}
      :pick(corner) => {
        game.forget_refusal()
        @anchor = corner
      }
      :draw(outline) => game.draw(outline)
      :erase(doll) => game.erase(doll)
      :pencil(cell, stroke) => game.pencil(cell, stroke)
    }
  }
}
