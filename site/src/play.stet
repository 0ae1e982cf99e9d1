// A puzzle's screen.
import icons { Icon }
import widgets/shortcuts
import ./board_view { BoardView }
import ./catalog { PuzzleId }
import ./family_tree { FamilyTree }
import ./game
import ./opening
import ./pen
import ./progress
import ./status { Status }
import ./toolbar { Order, Toolbar }

// The masthead is passed in, because only the outermost element hears every shortcut.
pub view Play(id: PuzzleId, is_covered: Bool, masthead: view(game.game)) {
  live level = id.level()
  live game =
    game.game(id, @level.puzzle, on.move: progress.forget_wrong_address(), on.solve: celebrate())
  live pen = pen.pen(@game)
  live opening = opening.opening(@game.board)
  var listener = shortcuts.Listener()

  // Giving <main> the focus scrolls the masthead away, so this waits for that and scrolls back.
  task open_at_the_top {
    await next_draw()
    Window.scroll("html", 0, 0)
  }

  task lift_if_covered {
    run while is_covered

    @pen.lift()
  }

  fn celebrate() {
    progress.mark_solved(id)
    @opening.start()
  }

  fn carry_out(order: Order) {
    if order == :ink and not @game.can_ink { return }
    @pen.lift()
    match order {
      :undo => @game.step_back()
      :redo => @game.step_forward()
      :start_over => @game.start_over()
      :pencil => @pen.switch_pencil()
      :ink => @game.ink()
      :hint => @game.ask_for_hint()
      :open_again => @opening.start()
      :next_puzzle => progress.open(id.next(progress.new_seed()))
    }
  }

  fn press_key(event: KeyEvent) {
    order = @listener.press(event, toolbar.commands) else return

    // Holding P would leave it to chance whether the pencil is on.
    if not (order == :pencil and event.repeat) { carry_out(order) }
  }

  <div class="page" on.keydown={press_key(event)}>
    masthead(@game)
    <main tabindex="-1" autofocus>
      <section class="play" aria-label="The puzzle">
        <Heading id={id} title={@level.title} on.skip={carry_out(:next_puzzle)}/>
        <div class="board-room">
          <BoardView
            game={@game}
            pen={@pen}
            opening={@opening}
            is_first_lesson={id == :on_shelf(1)}
          />
        </div>
        <Status
          game={@game}
          pen={@pen}
          opening={@opening}
          tip={@level.tip}
          on.ink={carry_out(:ink)}
        />
        <Toolbar game={@game} is_pencil_on={@pen.is_pencil} on.order={carry_out(value)}/>
      </section>
      <section class="family" aria-labelledby="family-title">
        <h2 id="family-title">"The family tree"</h2>
        <div class="portrait"><FamilyTree board={@game.board} opening={@opening}/></div>
      </section>
    </main>
  </div>
}

view Heading(id: PuzzleId, title: Str, on.skip) {
  number = if id is :on_shelf(place) { place } else { 0 }

  <div class="heading">
    <button
      class="ghost icon"
      aria-label="Previous puzzle"
      disabled={number <= 1}
      on.click={progress.open(:on_shelf(number - 1))}
    >
      <Icon name={icons.chevron_left}/>
    </button>
    <h2 id="title">
      if number > 0 { "{number}. " } {title}
    </h2>
    <button class="ghost icon" aria-label="Skip to the next puzzle" on.click={on.skip()}>
      <Icon name={icons.chevron_right}/>
    </button>
  </div>
}
