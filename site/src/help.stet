// The rules, beside a solved example.
import icons { Icon }
import widgets/dialog
import widgets/shortcuts
import ./board { Board }
import ./board_art { cell_size }
import ./puzzle
import ./solver
import ./toolbar

fn example() -> Board {
  picture = """
    (2) .  .  .  .  .  .
     . (1) .  .  . (0) .
     .  . (0) .  .  .  .
     .  .  3  .  .  2  .
     .  .  .  2  .  1  .
     .  .  .  .  .  .  1
     .  .  0  .  .  .  .
    """
  clues = puzzle.parse(picture) else panic("the example is a puzzle")
  solver.solve(clues) else panic("the example has one answer")
}

pub view HelpDialog(on.close) {
  <dialog.Dialog class="help" aria-label="How to play" on.close={on.close()}>
    <header>
      <h2>"How to play"</h2>
      <button class="ghost icon" aria-label="Close" on.click={on.close()}>
        <Icon name={icons.x}/>
      </button>
    </header>
    <div class="halves"><Example/><Rules/></div>
    <Sum/>
    <div class="halves"><Gestures/><Keys/></div>
    <Pencil/>
  </dialog.Dialog>
}

view Example() {
  board = example()
  extent = board.puzzle.side * cell_size

  <figure>
    <svg viewBox="0 0 {extent} {extent}" role="img" aria-label="A solved puzzle">
      <board_art.Outlines board={board}/>
      <board_art.GridLines side={board.puzzle.side}/>
      <board_art.Numbers board={board}/>
      <board_art.Faces board={board}/>
    </svg>
    <figcaption>
      "The red doll holds two: the blue and the gold. The green one is the blue doll's child."
    </figcaption>
  </figure>
}

view Rules() {
  <div>
    <p>"You're looking down on a family of nesting dolls. Draw each one's outline."</p>
    <ol>
      <li><b>"Every doll is a rectangle"</b>" with her face in one of its four corners."</li>
      <li>
        <b>"A face counts her children,"</b>
        " the dolls directly inside her. Grandchildren don't count."
      </li>
      <li><b>"A plain number counts every doll"</b>" around its cell."</li>
      <li>
        <b>"Outlines never cross or share an edge."</b>" They may meet at the tip of a corner."
      </li>
    </ol>
    <p>"Each puzzle has one answer, and you never need to guess."</p>
  </div>
}

view Sum() {
  <h3>"What the faces alone show"</h3>
  <p>
    <b>
      "A doll's count and the counts of all the faces inside her "
      "add up to the number of those faces."
    </b>
    " In the picture, the red doll's 2 and the 1, 0 and 0 inside her make 3, "
    "and she has three faces inside her. "
    "So you can rule out any outline whose sum is wrong, or that has another face on its rim."
  </p>
}

view Gestures() {
  <div>
    <h3>"Mouse or finger"</h3>
    <ul>
      <li>"Drag between opposite corners, or tap one and then the other."</li>
      <li>"Tap a face twice for a doll of one cell."</li>
      <li>"Drag a doll's gold bead to resize her."</li>
      <li>"Tap a drawn doll's face to rub her out."</li>
    </ul>
  </div>
}

view Keys() {
  <div>
    <h3>"Keyboard"</h3>
    <p>
      "On the board, the arrows move, Space picks a corner, Escape lets go, and Delete rubs out."
    </p>
    <shortcuts.Sheet commands={toolbar.commands}/>
  </div>
}

view Pencil() {
  <h3>"The pencil"</h3>
  <p>
    "Press Pencil, or P, to note what you've only half worked out. "
    "Marks never count as dolls, but a hint will point out a wrong one."
  </p>
  <ul>
    <li>
      <b>"A reach"</b>" says that a doll covers at least this rectangle. "
      "Drag from her sleeping face to another cell, or tap one and then the other. "
      "Tap her face to rub it out. It's hidden while she's drawn."
    </li>
    <li>
      <b>"A depth"</b>" says how many dolls will surround a cell. "
      "Tap a cell with no clue for 0, again for 1, and so on until it's gone."
    </li>
    <li>
      <b>"Ink my reaches,"</b>" the link under the board, or the I key, "
      "draws every doll whose reach is showing, with that reach as her outline. "
      "It's one move, and doesn't check the answer. "
      "A reach that would break a rule stays in pencil."
    </li>
    <li>"On the keyboard, Space taps, a digit pencils that depth, and Delete rubs out a mark."</li>
  </ul>
}
