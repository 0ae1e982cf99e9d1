// The layers of the board's picture, from the paper up. A cell is 100 units wide.
import ./art
import ./board { Board }
import ./dolls
import ./grid { Cell, Outline }
import ./nesting

pub const cell_size = 100

pub view AtCell(cell: Cell, children: view(), ...g) {
  x = cell.column * cell_size + cell_size / 2
  y = cell.row * cell_size + cell_size / 2
  <g transform="translate({x} {y})" ...>children()</g>
}

// A rounded rectangle that runs `inset` units inside an outline's cells.
pub view Frame(outline: Outline, inset: Int, ...rect) {
  <rect
    x={outline.left * cell_size + inset}
    y={outline.top * cell_size + inset}
    width={outline.width() * cell_size - 2 * inset}
    height={outline.height() * cell_size - 2 * inset}
    rx={26 - inset}
    ...
  />
}

pub view Outlines(board: Board) {
  for (doll, outline) in nesting.outermost_first(board) key doll {
    <g class="outline {dolls.character(doll).name}">
      <Frame class="shell" outline={outline} inset={4}/>
      <Frame class="beads" outline={outline} inset={4}/>
    </g>
  }
}

pub view GridLines(side: Int) {
  for line in 1..side {
    <path
      class="grid-line"
      d="M{line * cell_size} 0v{side * cell_size}M0 {line * cell_size}h{side * cell_size}"
    />
  }
}

pub view Numbers(board: Board) {
  for index, number in board.puzzle.numbers key index {
    tally = nesting.tally(nesting.depth_at(board, number.cell), number.depth)
    <AtCell class="depth {tally.name}" cell={number.cell}>
      <circle r="30"/>
      <text>"{number.depth}"</text>
    </AtCell>
  }
}

pub view Faces(board: Board) {
  for doll, face in board.puzzle.faces key doll {
    <AtCell class="face {dolls.character(doll).name}" cell={face.cell}>
      <art.Token mood={dolls.mood(board, doll)} children={face.children}/>
    </AtCell>
  }
}
