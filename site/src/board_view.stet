// The board that the player draws on.
import ./board { Board, BrokenRule }
import ./board_art { AtCell, Frame, cell_size }
import ./dolls
import ./game { game }
import ./grid { Cell, Coordinate, Outline }
import ./lids { Lids }
import ./marks_art
import ./opening { opening }
import ./pen { pen }
import ./pointer { Position }
import ./puzzle { Side }
import ./rings { Rings }
import ./words

pub view BoardView(game: game, pen: pen, opening: opening, is_first_lesson: Bool) {
  live side = game.board.puzzle.side

  fn press_key(event: KeyEvent) {
    if event.ctrl or event.meta or event.alt { return }
    match event.key {
      "ArrowLeft" => pen.step(-1, 0)
      "ArrowRight" => pen.step(1, 0)
      "ArrowUp" => pen.step(0, -1)
      "ArrowDown" => pen.step(0, 1)
      " " | "Enter" => if not event.repeat { pen.tap() }
      "Delete" | "Backspace" => if not event.repeat { pen.rub_out() }
      "Escape" => pen.lift()
      else => {
        if not pen.is_pencil { return }
        digit = event.key.parse_digits(10) else return
        if not event.repeat { pen.write(digit) }
      }
    }

    event.prevent_default()
  }

  <div class="tray">
    <svg
      id="board"
      class.playing={not game.is_solved}
      viewBox="0 0 {@side * cell_size} {@side * cell_size}"
      tabindex="0"
      role="application"
      aria-label={words.board_label(pen.is_pencil)}
      on.keydown={press_key(event)}
      on.blur={pen.lift()}
      on.pointerdown={
        if event.button == 0 { pen.pointer.press_down(event.id, position_of(event, @side)) }
      }
      on.pointermove={pen.pointer.move_to(event.id, position_of(event, @side))}
      on.pointerup={pen.pointer.release(event.id)}
      on.pointercancel={pen.lift()}
    >
      <board_art.Outlines board={game.board}/>
      <board_art.GridLines side={@side}/>
      <marks_art.Reaches sheet={game.sheet}/>
      if pen.anchor is some(start) and pen.draft is some(outline) {
        if pen.is_pencil {
          <DraftReach board={game.board} start={start} outline={outline}/>
        } else {
          <Draft board={game.board} outline={outline}/>
        }
      }
      if is_first_lesson and game.is_blank and pen.draft is none { <Demo/> }
      if not game.is_solved { <Handles board={game.board}/> }
      <Spotlights ringed={game.ringed}/>
      <marks_art.Depths sheet={game.sheet}/>
      <board_art.Numbers board={game.board}/>
      <board_art.Faces board={game.board}/>
      if opening.is_showing { <Lids board={game.board} shut={opening.shut}/> }
      <Frame class="cursor" outline={Outline.between(pen.cursor, pen.cursor)} inset={2}/>
    </svg>
    <p id="cursor-words" aria-live="polite" class="sr-only">
      {words.cell(game.sheet, game.ringed, pen.cursor)}
    </p>
  </div>
}

// A drag that leaves the board stays on its edge.
fn position_of(event: PointerEvent, side: Side) -> Position {
  (column, row) = (line_at(event.x, event.width, side), line_at(event.y, event.height, side))
  Position { cell: Cell { column, row }, x: event.x, y: event.y }
}

fn line_at(offset: F64, extent: F64, side: Side) -> Coordinate {
  (offset / extent * F64(side)).floor().to_int_clamped(0, side - 1)
}

// A ghostly finger shows a newcomer how to draw the first lesson's outer doll.
view Demo() {
  <g class="demo olga">
    <Frame
      class="ghost-outline"
      outline={Outline { left: 0, top: 0, right: 4, bottom: 4 }}
      inset={4}
    />
    <circle cx="450" cy="450" r="30"/>
  </g>
}

// The outline that's being drawn is in its doll's color, or shows that it would be refused.
view Draft(board: Board, outline: Outline) {
  match verdict(board, outline) {
    :owned_by(doll) => <Frame
      class="draft {dolls.character(doll).name}"
      outline={outline}
      inset={4}
    />
    :refused(:no_face) => <Frame class="draft faceless" outline={outline} inset={4}/>
    :refused(_) => <Frame class="draft refused" outline={outline} inset={4}/>
  }
}

view DraftReach(board: Board, start: Cell, outline: Outline) {
  if board.sleeper_at(start) is some(doll) {
    <g class="draft"><marks_art.Reach doll={doll} outline={outline}/></g>
  } else {
    <Frame class="draft refused" outline={outline} inset={4}/>
  }
}

type Verdict = owned_by(Int) | refused(BrokenRule)

fn verdict(board: Board, outline: Outline) -> Verdict {
  doll = board.check(outline) catch why { return :refused(why) }
  :owned_by(doll)
}

view Spotlights(ringed: Rings) {
  if ringed.subject is some(cell) { <Spotlight kind="subject" cell={cell}/> }
  for index, clue in ringed.clues key index { <Spotlight kind="reason" cell={clue.cell}/> }
}

view Spotlight(kind: Literal, cell: Cell) {
  <AtCell class="spotlight {kind}" cell={cell}><circle r="48"/></AtCell>
}

// A bead in each doll's far corner shows where to take hold of her.
view Handles(board: Board) {
  for doll, face in board.puzzle.faces key doll {
    corner = board.far_corner(doll) else continue
    if corner == face.cell { continue }
    x = if corner.column < face.cell.column { -39 } else { 39 }
    y = if corner.row < face.cell.row { -39 } else { 39 }
    <AtCell class="handle {dolls.character(doll).name}" cell={corner}>
      <circle cx={x} cy={y} r="10"/>
    </AtCell>
  }
}
