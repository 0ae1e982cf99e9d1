import ./catalog
import ./generator { Recipe }
import ./grid { Outline }
import ./helpers { answer_to, box, sample, sample_answer }
import ./puzzle { Puzzle }

fn summary(board: Board) -> List<(Int?, Int?, Int, F64)> {
  Layout(board).nodes.map(node => (node.doll, node.parent, node.generation, node.column))
}

test "a parent stands above the middle of her children" {
  expect summary(Board.of(sample(), sample_answer()))
    == [(2, 1, 2, 0.5), (1, 0, 1, 0.5), (3, 0, 1, 1.5), (0, none, 0, 1.0)]
}

test "a place is kept for each child that's missing" {
  board = Board.of(sample(), [box(0, 0, 6, 5), box(2, 2, 2, 3)])
  expect summary(board) == [(2, 0, 1, 0.5), (none, 0, 1, 1.5), (0, none, 0, 1.0)]
  expect Layout(board).sleepers == [1, 3]
}

fn overlap(a: Spot, b: Spot) -> Bool {
  (a.x - b.x).abs() < (a.scale + b.scale) * doll_width / 2.0
    and a.y > b.y - b.scale * doll_height
    and b.y > a.y - a.scale * doll_height
}

fn expect_tidy(board: Board) {
  for is_compact in [false, true] { expect_tidy_layout(Layout { ..Layout(board), is_compact }) }
}

fn expect_tidy_layout(layout: Layout) {
  spots = layout.nodes.map(it => layout.spot(it)) + layout.sleepers.map(it => layout.spot_of(it))
  for index, spot in spots {
    expect spot.scale > 0.15 and spot.scale * doll_height <= spot.y <= height
    expect (spot.x - width / 2.0).abs() + spot.scale * doll_width / 2.0 <= width / 2.0
    expect not spots[..index].any(other => overlap(spot, other))
  }
}

fn expect_tidy_while_drawing(puzzle: Puzzle, outlines: [Outline]) {
  for count in 0..=outlines.size { expect_tidy(Board.of(puzzle, outlines[..count])) }
}

test "while a large family is drawn, nobody overlaps or leaves the picture" {
  recipe = Recipe { side: 13, fewest_dolls: 10, most_dolls: 14, generations: 4, spare_numbers: 0 }
  answer = answer_to(generator.generate(recipe, each(0..6)))
  expect_tidy_while_drawing(answer.puzzle, answer.drawn())
}

test "nobody overlaps or leaves the picture as a shelf puzzle is drawn inside out or all wrong" {
  puzzle = catalog.shelf[each(0..24)].puzzle
  answer = answer_to(puzzle)
  expect_tidy_while_drawing(puzzle, answer.drawn().sorted_by(it => it.area()))
  expect_tidy_while_drawing(puzzle, puzzle.faces.map(face => Outline.between(face.cell, face.cell)))
}

const empress = answer_to(catalog.shelf[23].puzzle)

test "whichever dolls are drawn, each has a place for every child that her face asks for" (
  is_drawn: [Bool; 11],
) {
  var board = empress
  for doll in board.dolls() {
    if not is_drawn[doll] { board.erase(doll) }
  }

  layout = Layout(board)
  for doll, face in board.puzzle.faces {
    wanted = if is_drawn[doll] {
      max(face.children, nesting.children_of(board, doll).size)
    } else {
      0
    }

    expect layout.nodes.count(node => node.parent == doll) == wanted
  }

  expect_tidy(board)
}
