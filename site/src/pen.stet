// Turns drags and taps into outlines, or into marks while it's a pencil. An outline or a reach is
// drawn by one drag, or by tapping two corners.
import browser
import ./game { game }
import ./grid { Cell, Outline }
import ./tools { Gesture }

// A press can stray this many pixels from where it began, and still be a tap there.
const slip_pixels = 8.0

// Where a pointer is, both as a cell and in pixels from the board's corner.
pub data Position { cell: Cell, x: F64, y: F64 }

data Press { pointer: Int, start: Position, has_strayed: Bool = false, has_left_cell: Bool = false }

fn Press.is_drag(self) -> Bool { @has_strayed and @has_left_cell }

fn Press.moved_to(self, position: Position) -> Press {
  Press {
    ..self,
    has_strayed: @has_strayed or (position.x - @start.x).hypot(position.y - @start.y) > slip_pixels,
    has_left_cell: @has_left_cell or position.cell != @start.cell,
  }
}

pub helper pen(game: game) {
  pub var is_pencil = false

  // The outline or reach that's being drawn runs from the anchor to the cursor.
  pub var anchor: Cell? = none
  pub var cursor = Cell { column: 0, row: 0 }
  var press: Press? = none

  pub live draft = @anchor.map(corner => Outline.between(corner, @cursor))
  pub live is_dragging = @press is some(held) and held.is_drag()

  // Another tab can solve the puzzle in the middle of an outline.
  task lift_if_solved {
    run while game.is_solved

    lift()
  }

  var pixel_ratio = window.device_pixel_ratio

  task lift_for_zooming {
    // A finger is only primary if it lands alone. This hears it anywhere, and after the board has.
    window.on_pointerdown(event => if not event.is_primary { lift() })

    // A pinch on a trackpad comes as Ctrl and the wheel, and the browser's own zoom as a new size.
    window.on_wheel(event => if event.ctrl_key { lift() }, passive: true)
    window.on_resize(_ => {
      if window.device_pixel_ratio != @pixel_ratio { lift() }
      @pixel_ratio = window.device_pixel_ratio
    })
  }

  pub fn press_down(pointer: Int, position: Position) {
    // A finger and a mouse at once are more likely to be a slip than two corners.
    if @press is some(held) and held.pointer != pointer { return lift() }
    if game.is_solved { return }
    @press = Press { pointer, start: position }
    @cursor = position.cell
  }

  pub fn move_to(pointer: Int, position: Position) {
    if @press is some(held) {
      if held.pointer != pointer { return }
      moved = held.moved_to(position)
      @press = moved
      if not moved.is_drag() { return }
      if not held.is_drag() { make(:begin_drag(held.start.cell)) }
    }

    @cursor = position.cell
  }

  pub fn release(pointer: Int) {
    held = @press else return
    if held.pointer != pointer { return }
    @press = none
    if held.is_drag() { finish() } else { tap() }
  }

  // Gives up the outline that's being drawn.
  pub fn lift() {
    @anchor = none
    @press = none
  }

  pub fn switch_pencil() {
    if game.is_solved { return }
    lift()
    game.forget_refusal()
    @is_pencil = not @is_pencil
  }

  // Moves the cursor by a cell, as an arrow key does.
  pub fn step(across: Int, down: Int) {
    last = game.board.puzzle.side - 1
    @cursor = Cell {
      column: (@cursor.column + across).clamp(0, last),
      row: (@cursor.row + down).clamp(0, last),
    }
  }

  pub fn tap() {
    if game.is_solved { return }
    if @anchor is none { make(:tap(@cursor)) } else { finish() }
  }

  pub fn rub_out() {
    lift()
    if not game.is_solved { make(:rub_out(@cursor)) }
  }

  pub fn write(digit: Int) { make(:digit(@cursor, digit)) }

  fn finish() {
    start = @anchor else return
    lift()
    make(:span(start, @cursor))
  }

  fn make(gesture: Gesture) {
    effect = if @is_pencil {
      tools.pencil(game.sheet, gesture)
    } else {
      tools.outliner(game.board, gesture)
    }

    match effect {
      :nothing => {}
      :pick(corner) => {
        game.forget_refusal()
        @anchor = corner
      }
      :draw(outline) => game.draw(outline)
      :erase(doll) => game.erase(doll)
      :pencil(cell, stroke) => game.pencil(cell, stroke)
    }
  }
}
