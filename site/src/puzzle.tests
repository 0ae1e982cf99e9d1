test "a picture gives its faces and numbers in reading order" {
  expect parse(". 1 (2)\n(0) . .\n. . 0") == Puzzle {
    side: 3,
    faces: [
      Face { cell: Cell { column: 2, row: 0 }, children: 2 },
      Face { cell: Cell { column: 0, row: 1 }, children: 0 },
    ],
    numbers: [
      Number { cell: Cell { column: 1, row: 0 }, depth: 1 },
      Number { cell: Cell { column: 2, row: 2 }, depth: 0 },
    ],
  }
}

test "a picture that isn't square, or has a strange mark, is refused" {
  expect parse(each("", ". .", ". .\n.", "x", "(1", "()", "-1")) is none
}
