// A puzzle's screen.
import icons { Icon }
import widgets/shortcuts
import ./board_view { BoardView }
import ./catalog { PuzzleId }
import ./family_tree { FamilyTree }
import ./game { game }
import ./opening { opening }
import ./pen { pen }
import ./progress
import ./status { Status }
import ./toolbar { Order, Toolbar }

// The masthead is passed in, because only the outermost element hears every shortcut.
pub view Play(id: PuzzleId, is_covered: Bool, masthead: view(game)) {
  live level = id.level()
  live session =
    game(id, @level.puzzle, on.move: progress.forget_wrong_address(), on.solve: celebrate())
  live drawing = pen(@session)
  live finale = opening(@session.board)
  var listener = shortcuts.Listener()

  // Giving <main> the focus scrolls the masthead away, so this waits for that and scrolls back.
  task open_at_the_top {
    await next_draw()
    Window.scroll("html", 0, 0)
  }

  task lift_if_covered {
    run while is_covered

    @drawing.lift()
  }

  fn celebrate() {
    progress.mark_solved(id)
    @finale.start()
  }

  fn carry_out(order: Order) {
    if order == :ink and not @session.can_ink { return }
    @drawing.lift()
    match order {
      :undo => @session.step_back()
      :redo => @session.step_forward()
      :start_over => @session.start_over()
      :pencil => @drawing.switch_pencil()
      :ink => @session.ink()
      :hint => @session.ask_for_hint()
      :open_again => @finale.start()
      :next_puzzle => progress.open(id.next(progress.new_seed()))
    }
  }

  fn press_key(event: KeyEvent) {
    order = @listener.press(event, toolbar.commands) else return

    // Holding P would leave it to chance whether the pencil is on.
    if not (order == :pencil and event.repeat) { carry_out(order) }
  }

  <div class="page" on.keydown={press_key(event)}>
    masthead(@session)
    <main tabindex="-1" autofocus>
      <section class="play" aria-label="The puzzle">
        <Heading id={id} title={@level.title} on.skip={carry_out(:next_puzzle)}/>
        <div class="board-room">
          <BoardView
            game={@session}
            pen={@drawing}
            opening={@finale}
            is_first_lesson={id == :on_shelf(1)}
          />
        </div>
        <Status
          game={@session}
          pen={@drawing}
          opening={@finale}
          tip={@level.tip}
          on.ink={carry_out(:ink)}
        />
        <Toolbar game={@session} is_pencil_on={@drawing.is_pencil} on.order={carry_out(value)}/>
      </section>
      <section class="family" aria-labelledby="family-title">
        <h2 id="family-title">"The family tree"</h2>
        <div class="portrait"><FamilyTree board={@session.board} opening={@finale}/></div>
      </section>
    </main>
  </div>
}

view Heading(id: PuzzleId, title: Str, on.skip) {
  number = if id is :on_shelf(place) { place } else { 0 }

  <div class="heading">
    <button
      class="ghost icon"
      aria-label="Previous puzzle"
      disabled={number <= 1}
      on.click={progress.open(:on_shelf(number - 1))}
    >
      <Icon name={icons.chevron_left}/>
    </button>
    <h2 id="title">
      if number > 0 { "{number}. " } {title}
    </h2>
    <button class="ghost icon" aria-label="Skip to the next puzzle" on.click={on.skip()}>
      <Icon name={icons.chevron_right}/>
    </button>
  </div>
}
