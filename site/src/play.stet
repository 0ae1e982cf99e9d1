// A puzzle's screen.
import ./board_view { BoardView }
import ./dolls
import ./family_tree { FamilyTree }
import ./game { game }
import ./pen { pen }
import ./puzzle { Level }
import ./words

pub view Play(level: Level) {
  live session = game(level.puzzle)
  live drawing = pen(@session)

  <main>
    <section class="play" aria-label="The puzzle">
      <h2>{level.title}</h2>
      <BoardView game={@session} pen={@drawing}/>
      <Status game={@session} pen={@drawing} tip={level.tip}/>
    </section>
    <section class="family" aria-labelledby="family-title">
      <h2 id="family-title">"The family tree"</h2>
      <div class="portrait"><FamilyTree board={@session.board}/></div>
    </section>
  </main>
}

view Status(game: game, pen: pen, tip: Str) {
  <p id="status" role="status">
    if pen.anchor is some(corner) and not pen.is_dragging {
      if game.board.puzzle.doll_at(corner) is some(doll) {
        "Now pick {dolls.name(doll)}'s far corner, or her face for a doll of one cell."
      } else {
        "Now pick the opposite corner."
      }
    } else if game.refusal is some(why) {
      <span class="refusal">{words.refusal(why)}</span>
    } else if not tip.is_empty() and game.board.drawn().size < game.board.outlines.size {
      {tip}
    } else {
      {words.progress(game.board)}
    }
  </p>
}
