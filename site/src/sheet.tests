import ./catalog
import ./helpers { at, box, depth, reach, sample, sample_answer }

test "a depth counts up to half the side, rounded up, and then goes" {
  (number, highest) = each((1, 3), (2, 3), (3, 4), (24, 7))
  var sheet = Sheet(Board(catalog.shelf[number - 1].puzzle))
  for dolls in 0..=highest {
    sheet.pencil(at(1, 0), :count_on)
    expect sheet.visible() == [depth(at(1, 0), dolls)]
  }

  sheet.pencil(at(1, 0), :count_on)
  expect sheet.is_blank()
}

test "a depth can't go on a clue, or out of its range" {
  var sheet = Sheet(Board(sample()))
  for cell in [at(0, 0), at(5, 1), at(7, 0)] {
    sheet.pencil(cell, :count_on)
    sheet.pencil(cell, :write(1))
  }

  for dolls in [-1, 5] { sheet.pencil(at(1, 0), :write(dolls)) }
  expect sheet.is_blank()
}

test "a reach replaces her last, unless it ends on her own face" {
  var sheet = Sheet(Board(sample()))
  for end in [at(6, 6), at(0, 0), at(1, 1)] { sheet.pencil(at(1, 1), :reach_to(end)) }
  expect sheet.visible() == [reach(at(1, 1), at(0, 0))]
  expect sheet.pencil(at(1, 0), :reach_to(at(1, 1))) fails Refusal.not_a_face
}

test "a drawn doll's reach is hidden, and is kept from the pencil until she's rubbed out" {
  hers = reach(at(1, 1), at(6, 6))
  var sheet = Sheet.of(Board.of(sample(), [box(1, 1, 3, 4)]), [hers])
  expect sheet.visible().is_empty()
  expect sheet.pencil(at(1, 1), :rub_out) fails Refusal.already_drawn(1)
  expect sheet.pencil(at(1, 1), :reach_to(at(0, 0))) fails Refusal.already_drawn(1)
  expect sheet.with_board(Board(sample())).visible() == [hers]
}

test "a solved board hides its marks, and ignores the pencil" {
  var sheet = Sheet.of(Board.of(sample(), sample_answer()), [depth(at(1, 0), 4)])
  sheet.pencil(at(1, 0), each(Stroke.rub_out, :count_on, :write(1), :reach_to(at(0, 0))))
  expect sheet.visible().is_empty() and sheet.placed_marks() == [depth(at(1, 0), 4)]
}

test "marks that the pencil couldn't have made are left out" {
  strays = [
    depth(at(0, 0), 1), depth(at(5, 1), 1), depth(at(0, 7), 1), depth(at(1, 0), Int.max_value()),
    reach(at(1, 0), at(2, 2)), reach(at(1, 1), at(1, 1)), reach(at(2, 2), at(7, 2)),
  ]
  expect Sheet.of(Board(sample()), strays).is_blank()
}

const sample_reaches: List<PlacedMark> = [
  reach(at(0, 0), at(6, 5)), reach(at(1, 1), at(3, 4)),
  reach(at(2, 2), at(2, 3)), reach(at(5, 3), at(5, 2)),
]

test "inking draws every reach, and keeps the marks" {
  marks = sample_reaches + [depth(at(1, 0), 4)]
  var sheet = Sheet.of(Board(sample()), marks)
  expect sheet.ink().is_empty()
  expect sheet.board.drawn() == sample_answer() and sheet.placed_marks() == marks
}

test "inking leaves a drawn doll as she is, whatever her hidden reach" {
  var sheet = Sheet.of(Board.of(sample(), [box(1, 1, 4, 4)]), sample_reaches[..2])
  expect sheet.ink().is_empty()
  expect sheet.board.drawn() == [box(0, 0, 6, 5), box(1, 1, 4, 4)]
}

test "a reach that would break a rule stays in pencil, and those after it are still inked" {
  (end, why) = each(
    (at(4, 6), BrokenRule.clashes(:crossing, 0)),
    (at(3, 5), BrokenRule.clashes(:shared_edge, 0)),
    (at(2, 2), BrokenRule.two_faces),
  )
  var sheet = Sheet.of(Board(sample()), sample_reaches + [reach(at(1, 1), end)])
  expect sheet.ink() == [UninkedReach { doll: 1, why }]
  expect sheet.board.drawn() == [box(0, 0, 6, 5), box(2, 2, 2, 3), box(5, 2, 5, 3)]
  expect sheet.visible() == [reach(at(1, 1), end)]
}

test "of two reaches that clash, the first face's is inked, whichever was penciled first" {
  marks = [reach(at(0, 0), at(3, 3)), reach(at(1, 1), at(4, 4))]
  var sheet = Sheet.of(Board(sample()), each(marks, marks.reversed()))
  expect sheet.ink() == [UninkedReach { doll: 1, why: :clashes(:crossing, 0) }]
  expect sheet.board.drawn() == [box(0, 0, 3, 3)]
}
