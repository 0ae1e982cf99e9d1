// The line under the board, which says whatever matters most just now.
import ./dolls
import ./game { game }
import ./opening { opening }
import ./pen { pen }
import ./progress
import ./words

pub view Status(game: game, pen: pen, opening: opening, tip: Str, on.ink) {
  <div role="status">
    <Message game={game} pen={pen} opening={opening} tip={tip} on.ink={on.ink()}/>
    <p class="sr-only">{words.ringed_clues(game.board.puzzle, game.ringed)}</p>
  </div>
}

view Message(game: game, pen: pen, opening: opening, tip: Str, on.ink) {
  <p id="status" class.solved={game.is_solved}>
    if progress.was_address_wrong {
      <span class="wrong-address">
        "The address given names no puzzle, so this one has opened instead. "
      </span>
    }
    if opening.latest is some(doll) {
      {words.opened(game.board, doll)}
    } else if pen.anchor is some(corner) and not pen.is_dragging {
      if game.board.puzzle.doll_at(corner) is some(doll) {
        if pen.is_pencil {
          "Now pick a cell that {dolls.name(doll)} reaches."
        } else {
          "Now pick {dolls.name(doll)}'s far corner, or her face for a doll of one cell."
        }
      } else {
        "Now pick the opposite corner."
      }
    } else if game.refusal is some(why) {
      <span class="refusal">{words.refusal(why)}</span>
    } else if game.hint is some(hint) {
      "{words.hint(game.board.puzzle, hint)} "
      <button class="link" on.click={game.follow_hint()}>
        if hint is :forced(_, _, _) { "Draw it for me" } else { "Rub it out" }
      </button>
    } else if not progress.was_address_wrong {
      if game.can_ink {
        "{words.progress(game.board)} "
        <button class="link" on.click={on.ink()}>"Ink my reaches"</button>
      } else if not tip.is_empty() and game.board.drawn().size < game.board.outlines.size {
        {tip}
      } else {
        {words.progress(game.board)}
      }
    }
  </p>
}
