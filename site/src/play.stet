// A puzzle's screen.
import icons { Icon }
import widgets/shortcuts
import ./board_view { BoardView }
import ./catalog { PuzzleId }
import ./dolls
import ./family_tree { FamilyTree }
import ./game { game }
import ./pen { pen }
import ./progress
import ./toolbar { Order, Toolbar }
import ./words

pub view Play(id: PuzzleId) {
  live level = id.level()
  live session = game(id.code(), @level.puzzle, on.solve: progress.mark_solved(id))
  live drawing = pen(@session)
  var listener = shortcuts.Listener()

  fn carry_out(order: Order) {
    @drawing.lift()
    match order {
      :undo => @session.step_back()
      :redo => @session.step_forward()
      :start_over => @session.start_over()
      :hint => @session.ask_for_hint()
    }
  }

  <main
    on.keydown={if @listener.press(event, toolbar.commands) is some(order) { carry_out(order) }}
  >
    <section class="play" aria-label="The puzzle">
      <Heading id={id} title={@level.title}/>
      <BoardView game={@session} pen={@drawing}/>
      <Status game={@session} pen={@drawing} tip={@level.tip}/>
      <Toolbar game={@session} on.order={carry_out(value)}/>
    </section>
    <section class="family" aria-labelledby="family-title">
      <h2 id="family-title">"The family tree"</h2>
      <div class="portrait"><FamilyTree board={@session.board}/></div>
    </section>
  </main>
}

view Heading(id: PuzzleId, title: Str) {
  number = if id is :on_shelf(place) { place } else { 0 }

  <div class="heading">
    <button
      class="ghost icon"
      aria-label="Previous puzzle"
      disabled={number <= 1}
      on.click={progress.open(:on_shelf(number - 1))}
    >
      <Icon name={icons.chevron_left}/>
    </button>
    <h2 id="title">
      if number > 0 { "{number}. " } {title}
    </h2>
    <button
      class="ghost icon"
      aria-label="Skip to the next puzzle"
      on.click={progress.open(id.next(progress.new_seed()))}
    >
      <Icon name={icons.chevron_right}/>
    </button>
  </div>
}

view Status(game: game, pen: pen, tip: Str) {
  <p id="status" role="status">
    if pen.anchor is some(corner) and not pen.is_dragging {
      if game.board.puzzle.doll_at(corner) is some(doll) {
        "Now pick {dolls.name(doll)}'s far corner, or her face for a doll of one cell."
      } else {
        "Now pick the opposite corner."
      }
    } else if game.refusal is some(why) {
      <span class="refusal">{words.refusal(why)}</span>
    } else if game.hint is some(hint) {
      "{words.hint(hint)} "
      <button class="link" on.click={game.follow_hint()}>
        if hint is :mistake(_) { "Rub it out" } else { "Draw it for me" }
      </button>
    } else if not tip.is_empty() and game.board.drawn().size < game.board.outlines.size {
      {tip}
    } else {
      {words.progress(game.board)}
    }
  </p>
}
