// The board that the player draws on.
import ./board { Board }
import ./board_art { cell_size }

pub view BoardView(board: Board) {
  extent = board.puzzle.side * cell_size

  <div class="tray">
    <svg id="board" viewBox="0 0 {extent} {extent}" role="img" aria-label="The board">
      <board_art.Outlines board={board}/>
      <board_art.GridLines side={board.puzzle.side}/>
      <board_art.Numbers board={board}/>
      <board_art.Faces board={board}/>
    </svg>
  </div>
}
