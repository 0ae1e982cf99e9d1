// Follows a mouse or a finger over the board, and tells its taps from its drags.
import ./grid { Cell }

// A press can stray this many pixels from where it began, and still be a tap there.
const slip_pixels = 8.0

// Where a pointer is, both as a cell and in pixels from the board's corner.
pub data Position { cell: Cell, x: F64, y: F64 }

data Press { id: Int, start: Position, has_strayed: Bool = false, has_left_cell: Bool = false }

fn Press.is_drag(self) -> Bool { @has_strayed and @has_left_cell }

fn Press.moved_to(self, position: Position) -> Press {
  distance = (position.x - @start.x).hypot(position.y - @start.y)
  Press {
    ..self,
    has_strayed: @has_strayed or distance > slip_pixels,
    has_left_cell: @has_left_cell or position.cell != @start.cell,
  }
}

// `on.point` gives the cell that it's in, which stays the first one for as long as a press could be
// a tap. Each press ends in `on.tap` or `on.end_drag`, unless it's given up.
pub helper pointer(
  is_enabled: Bool,
  on.point: Cell,
  on.tap,
  on.begin_drag: Cell,
  on.end_drag,
  on.second_press,
) {
  var press: Press? = none

  pub live is_dragging = @press is some(held) and held.is_drag()

  pub fn press_down(id: Int, position: Position) {
    if @press is some(held) and held.id != id { return on.second_press() }
    if not is_enabled { return }
    @press = Press { id, start: position }
    on.point(position.cell)
  }

  pub fn move_to(id: Int, position: Position) {
    if @press is some(held) {
      if held.id != id { return }
      moved = held.moved_to(position)
      @press = moved
      if not moved.is_drag() { return }
      if not held.is_drag() { on.begin_drag(held.start.cell) }
    }

    on.point(position.cell)
  }

  pub fn release(id: Int) {
    held = @press else return
    if held.id != id { return }
    @press = none
    if held.is_drag() { on.end_drag() } else { on.tap() }
  }

  pub fn give_up() { @press = none }
}
