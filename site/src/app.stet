// The frame of the page, around whichever puzzle is open.
import icons { Icon }
import ./art
import ./double_press
import ./help { HelpDialog }
import ./play { Play }
import ./progress
import ./puzzles_dialog { PuzzlesDialog }
import ./sound

type Popup = puzzles | help

var popup: Popup? = none

fn close_popup() {
  @popup = none
  double_press.drop_second_half()
}

view Page() {
  <Play key={progress.current.code()} id={progress.current} is_covered={@popup is not none}>
    view masthead(game) {
      <Masthead/>
      if @popup == :puzzles { <PuzzlesDialog game={game} on.close={close_popup()}/> }
      if @popup == :help { <HelpDialog on.close={close_popup()}/> }
    }
  </Play>
}

view Masthead() {
  <header class="masthead">
    <Emblem/>
    <h1>"Dolls Inside Dolls"</h1>
    <button
      class="ghost icon"
      aria-label="Sound"
      aria-pressed={sound.is_on}
      on.click={sound.toggle()}
    >
      <Icon name={if sound.is_on { icons.volume_2 } else { icons.volume_x }}/>
    </button>
    <button aria-label="How to play" on.click={@popup = :help}>
      <Icon name={icons.book_open}/><span class="wide-only">"How to play"</span>
    </button>
    <button aria-label="Puzzles" on.click={@popup = :puzzles}>
      <Icon name={icons.layout_grid}/><span class="wide-only">"Puzzles"</span>
    </button>
  </header>
}

view Emblem() {
  <svg class="emblem" viewBox="-52 -162 232 164" aria-hidden="true">
    <g class="olga"><art.Figure mood={:content}/></g>
    <g class="vera" transform="translate(88) scale(.68)"><art.Figure mood={:waiting}/></g>
    <g class="nina" transform="translate(150) scale(.45)"><art.Figure mood={:asleep}/></g>
  </svg>
}
