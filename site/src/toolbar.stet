// The commands under the board, and their shortcuts.
import icons { Icon }
import widgets/shortcuts
import ./double_press
import ./game { game }
import ./words

pub type Order = undo | redo | start_over | pencil | ink | hint | open_again | next_puzzle

pub const commands: List<shortcuts.Command<Order>> = [
  shortcuts.Command { id: Order.undo, label: "Undo", keys: "mod+z" },
  shortcuts.Command { id: Order.redo, label: "Redo", keys: "mod+shift+z" },
  shortcuts.Command { id: Order.pencil, label: "Pencil", keys: "p" },
  shortcuts.Command { id: Order.ink, label: words.ink_link, keys: "i" },
  shortcuts.Command { id: Order.hint, label: "Hint", keys: "h" },
]

pub view Toolbar(game: game, is_pencil_on: Bool, on.order: Order) {
  // The next puzzle opens at the top of the page, which can bring its board under the pointer.
  fn go_on() {
    double_press.drop_second_half()
    on.order(:next_puzzle)
  }

  <div class="toolbar">
    if game.is_solved {
      <button on.click={on.order(:open_again)}>
        <Icon name={icons.sparkles}/><span>"Open again"</span>
      </button>
    } else {
      <button disabled={not game.can_undo} on.click={on.order(:undo)}>
        <Icon name={icons.undo_2}/><span>"Undo"</span>
      </button>
      <button disabled={not game.can_redo} on.click={on.order(:redo)}>
        <Icon name={icons.redo_2}/><span>"Redo"</span>
      </button>
    }
    <button disabled={game.is_blank} on.click={on.order(:start_over)}>
      <Icon name={icons.eraser}/><span>"Start over"</span>
    </button>
    if game.is_solved {
      <button class="primary" on.click={go_on()}>
        <span>"Next puzzle"</span><Icon name={icons.arrow_right}/>
      </button>
    } else {
      <button aria-pressed={is_pencil_on} on.click={on.order(:pencil)}>
        <Icon name={icons.pencil}/><span>"Pencil"</span>
      </button>
      <button on.click={on.order(:hint)}><Icon name={icons.lightbulb}/><span>"Hint"</span></button>
    }
  </div>
}
