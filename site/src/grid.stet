// Cells, and the rectangular outlines that run along the lines between them.
import json { Json }

// The largest board has this many cells along a side.
pub const max_side = 16

pub type Coordinate = Int where 0 <= it < max_side

pub data Cell { column: Coordinate, row: Coordinate }
Cell is Json

// Sorting cells by this puts them row by row, and each row from left to right.
pub fn Cell.reading_order(self) -> (Int, Int) { (@row, @column) }

// An outline, given by the outermost columns and rows that it encloses.
pub data Outline { left: Coordinate, top: Coordinate, right: Coordinate, bottom: Coordinate }
  where left <= right and top <= bottom

Outline is Json

// The two ways in which a pair of outlines can break the rules.
pub type Clash = crossing | shared_edge

// Returns the outline that has these two cells in opposite corners.
pub fn Outline.between(one: Cell, other: Cell) -> Outline {
  claim result.has_corner(one) and result.opposite_corner(one) == other

  Outline {
    left: min(one.column, other.column),
    top: min(one.row, other.row),
    right: max(one.column, other.column),
    bottom: max(one.row, other.row),
  }
}

pub fn Outline.width(self) -> Int { @right - @left + 1 }
pub fn Outline.height(self) -> Int { @bottom - @top + 1 }
pub fn Outline.area(self) -> Int { @width() * @height() }

pub fn Outline.covers(self, cell: Cell) -> Bool {
  claim result == encloses(self, cell.column, cell.row)

  @left <= cell.column <= @right and @top <= cell.row <= @bottom
}

pub fn Outline.has_corner(self, cell: Cell) -> Bool {
  claim result == turns_at(self, cell.column, cell.row)

  (cell.column == @left or cell.column == @right) and (cell.row == @top or cell.row == @bottom)
}

pub fn Outline.opposite_corner(self, corner: Cell) -> Cell {
  Cell {
    column: if corner.column == @left { @right } else { @left },
    row: if corner.row == @top { @bottom } else { @top },
  }
}

// Whether every cell of `inner` is also one of this outline's.
pub fn Outline.contains(self, inner: Outline) -> Bool {
  claim result == not sticks_out_of(inner, self)

  prove encloses(inner, inner.left, inner.top) and encloses(inner, inner.right, inner.bottom)
  @left <= inner.left and inner.right <= @right and @top <= inner.top and inner.bottom <= @bottom
}

// Whether `inner` is inside this outline, with at least a cell to spare on every side.
pub fn Outline.surrounds(self, inner: Outline) -> Bool {
  @left < inner.left and inner.right < @right and @top < inner.top and inner.bottom < @bottom
}

// Returns what's wrong with drawing both outlines, or none if they can share a board. Meeting at
// the point of a corner is allowed.
pub fn clash(a: Outline, b: Outline) -> Clash? {
  claim (result == :crossing) == cross(a, b)
  claim (result is none) == not (cross(a, b) or share_an_edge(a, b))

  proof where_to_look(a, b)

  // Each of these is 0 if the outlines are side by side, and less if there's a gap between them.
  shared_columns = min(a.right, b.right) - max(a.left, b.left) + 1
  shared_rows = min(a.bottom, b.bottom) - max(a.top, b.top) + 1
  if shared_columns < 0 or shared_rows < 0 or shared_columns + shared_rows == 0 { return none }
  if a.surrounds(b) or b.surrounds(a) { return none }
  if shared_columns == 0 or shared_rows == 0 or a.contains(b) or b.contains(a) {
    return :shared_edge
  }

  :crossing
}

// The rest of this file says what corners, crossings and shared edges are, one cell at a time. It's
// only for claims, and shares no code with the functions that it checks.

pub spec fn encloses(outline: Outline, x: Int, y: Int) -> Bool {
  outline.left <= x <= outline.right and outline.top <= y <= outline.bottom
}

// An outline runs between two neighboring cells if it encloses just one of them.
spec fn runs_left_of(outline: Outline, x: Int, y: Int) -> Bool {
  encloses(outline, x - 1, y) != encloses(outline, x, y)
}

spec fn runs_above(outline: Outline, x: Int, y: Int) -> Bool {
  encloses(outline, x, y - 1) != encloses(outline, x, y)
}

// A corner is an enclosed cell that has the outline both beside it and above or below it.
spec fn turns_at(outline: Outline, x: Int, y: Int) -> Bool {
  encloses(outline, x, y)
    and (runs_left_of(outline, x, y) or runs_left_of(outline, x + 1, y))
    and (runs_above(outline, x, y) or runs_above(outline, x, y + 1))
}

spec fn meet_at(a: Outline, b: Outline, x: Int, y: Int) -> Bool {
  (runs_left_of(a, x, y) and runs_left_of(b, x, y)) or (runs_above(a, x, y) and runs_above(b, x, y))
}

pub spec fn share_an_edge(a: Outline, b: Outline) -> Bool {
  any x: Int, y: Int { meet_at(a, b, x, y) }
}

spec fn overlap(a: Outline, b: Outline) -> Bool {
  any x: Int, y: Int { encloses(a, x, y) and encloses(b, x, y) }
}

spec fn sticks_out_of(a: Outline, b: Outline) -> Bool {
  any x: Int, y: Int { encloses(a, x, y) and not encloses(b, x, y) }
}

// Two outlines cross if they have a cell in common, and each has one that the other lacks.
pub spec fn cross(a: Outline, b: Outline) -> Bool {
  overlap(a, b) and sticks_out_of(a, b) and sticks_out_of(b, a)
}

// Two outlines that keep the rules are either nested, or have no cell in common.
pub proof fn nested_or_apart(a: Outline, b: Outline) {
  claim cross(a, b) or share_an_edge(a, b) or nest_or_miss(a, b)

  where_to_look(a, b)
}

pub spec fn nest_or_miss(a: Outline, b: Outline) -> Bool {
  a.surrounds(b)
    or b.surrounds(a)
    or max(a.left, b.left) > min(a.right, b.right)
    or max(a.top, b.top) > min(a.bottom, b.bottom)
}

// If two outlines cross or share an edge, it shows at a corner of one of them or of their overlap.
proof fn where_to_look(a: Outline, b: Outline) {
  spec left = max(a.left, b.left)
  spec top = max(a.top, b.top)
  spec right = min(a.right, b.right)
  spec bottom = min(a.bottom, b.bottom)
  claim overlap(a, b) == (encloses(a, left, top) and encloses(b, left, top))
  claim sticks_out_of(a, b) == not b.contains(a)
  claim sticks_out_of(b, a) == not a.contains(b)
  claim if meet_at(a, b, left, top) { share_an_edge(a, b) }
  claim if meet_at(a, b, right + 1, top) { share_an_edge(a, b) }
  claim if meet_at(a, b, left, bottom + 1) { share_an_edge(a, b) }

  prove encloses(a, a.left, a.top) and encloses(a, a.right, a.bottom)
  prove encloses(b, b.left, b.top) and encloses(b, b.right, b.bottom)
}
