import ./helpers { box }

test "outlines can be nested, apart, or meet at a corner" {
  expect clash(box(0, 0, 2, 2), box(1, 1, 1, 1)) is none
  expect clash(box(0, 0, 1, 1), box(3, 0, 4, 1)) is none
  expect clash(box(0, 0, 1, 1), box(2, 2, 3, 3)) is none
}

test "outlines can't share an edge, from inside or outside" {
  expect clash(box(0, 0, 1, 1), box(2, 1, 3, 3)) == :shared_edge
  expect clash(box(0, 0, 3, 3), box(1, 1, 3, 2)) == :shared_edge
  expect clash(box(1, 1, 2, 2), box(1, 1, 2, 2)) == :shared_edge
}

test "outlines can't cross, even if neither has a corner in the other" {
  expect clash(box(0, 0, 2, 2), box(2, 2, 4, 4)) == :crossing
  expect clash(box(0, 2, 4, 2), box(2, 0, 2, 4)) == :crossing
}

test "an outline can be given by either pair of corners" {
  outline = Outline.between(Cell { column: 4, row: 1 }, Cell { column: 2, row: 2 })
  expect outline == box(2, 1, 4, 2) and outline.area() == 6
}
