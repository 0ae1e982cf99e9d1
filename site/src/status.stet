// Shows the message under the board, and tells a screen reader of it.
import ./game { game }
import ./message { Topic }
import ./opening { opening }
import ./pen { pen }
import ./words

pub view Status(game: game, pen: pen, opening: opening, tip: Str, on.ink) {
  <div role="status">
    <p id="status" class.solved={game.is_solved}>
      for index, topic in message.topics(game, pen, opening, not tip.is_empty()) key index {
        <Sentence topic={topic} game={game} tip={tip} on.ink={on.ink()}/>
      }
    </p>
    <p class="sr-only">{words.ringed_clues(game.board.puzzle, game.ringed)}</p>
  </div>
}

// Each link is a button of its own, so a double click on one can't press another in its place.
view Sentence(topic: Topic, game: game, tip: Str, on.ink) {
  match topic {
    :wrong_address => <span class="wrong-address">"{words.wrong_address} "</span>
    :opened(doll) => "{words.opened(game.board, doll)}"
    :picked(corner, is_pencil) => "{words.next_pick(game.board.puzzle, corner, is_pencil)}"
    :remark(:refusal(why)) => <span class="refusal">{words.refusal(why)}</span>
    :remark(:hint(advice)) => {
      "{words.hint(game.board.puzzle, advice)} "
      <button class="link" on.click={game.follow_hint()}>{words.hint_link(advice)}</button>
    }
    :offer_to_ink => {
      "{words.progress(game.board)} "
      <button class="link" on.click={on.ink()}>{words.ink_link}</button>
    }
    :tip => "{tip}"
    :progress => "{words.progress(game.board)}"
  }
}
