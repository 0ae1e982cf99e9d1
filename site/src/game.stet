// One puzzle as it's being played. Every move is saved as it's made.
import storage
import extra/undo
import ./board { Board }
import ./catalog { PuzzleId }
import ./grid { Cell, Outline }
import ./hints { Hint }
import ./nesting
import ./puzzle { Puzzle }
import ./rings { Rings }
import ./sheet { Refusal, Sheet, Stroke }
import ./sketch { Sketch, key_for }
import ./sound

live latest_change = storage.slot("latest-change", 0, shows_notice: false)

// This is the clock's time in milliseconds, but always later than any tab's change before it, even
// if the clock has been set back.
fn time_of_change() -> Int {
  now = Clock.now().ms()
  @latest_change.change(latest => latest = max(now, latest.checked_add(1) else now))
  @latest_change.value
}

// The deeper a doll is, the higher her note.
fn pitch(board: Board, doll: Int) -> Int {
  2 * nesting.depth_at(board, board.puzzle.faces[doll].cell) - 2
}

// What the game has to say about the board, in the message and by its rings.
pub type Remark = refusal(Refusal) | hint(Hint)

pub helper game(id: PuzzleId, puzzle: Puzzle, on.move, on.solve) {
  var history = undo.History<Sheet>.new()

  live saved = storage.slot(key_for(id), Sketch {}, on.outside_change: forget_old_board())

  // Once another tab has drawn on this puzzle, undoing here would wipe out its work, and a refusal
  // may no longer be true.
  fn forget_old_board() {
    @history.clear()
    @refusal = none
  }

  pub live puzzle_id = id
  pub live as_sketch = @saved.value
  pub live sheet = @saved.value.on(puzzle)
  pub live board = @sheet.board
  pub live is_solved = nesting.is_solved(@board)
  pub live is_blank = @sheet.is_blank()
  pub live can_ink = not @sheet.visible_reaches().is_empty()
  pub live can_undo = @history.can_undo()
  pub live can_redo = @history.can_redo()

  // Why the latest outline or mark was refused. It's forgotten when the next one is begun.
  var refusal: Refusal? = none

  pub fn forget_refusal() { @refusal = none }

  var wants_hint = false
  live hint = if @wants_hint { hints.hint(@sheet) } else { none }

  // A refusal comes before a hint.
  pub live remark: Remark? = if @refusal is some(why) {
    :refusal(why)
  } else {
    @hint.map(advice => Remark.hint(advice))
  }

  pub live ringed = match @remark {
    some(:refusal(why)) => rings.for_refusal(puzzle, why)
    some(:hint(advice)) => rings.for_hint(puzzle, advice)
    none => Rings {}
  }

  pub fn ask_for_hint() {
    @refusal = none
    @wants_hint = true
  }

  pub fn follow_hint() {
    advice = @hint else return
    match advice {
      :mistake(doll) => erase(doll)
      :wrong_mark(placed) => {
        // Another tab may have put a different mark in its place.
        catch_up()
        if @sheet.visible().has(placed) { pencil(placed.cell, :rub_out) }
      }
      :forced(_, outline, _) => draw(outline)
    }
  }

  // A tab that was frozen may not have heard of another's moves, so each move begins with this.
  pub fn catch_up() { @saved.read_again() }

  pub fn draw(outline: Outline) {
    catch_up()
    if @is_solved { return }
    var next = copy @board
    doll = next.draw(outline) catch why {
      @refusal = :outline(why)
      return
    }

    sound.chime(pitch(next, doll))
    move_to(@sheet.with_board(next))
  }

  pub fn ink() {
    catch_up()
    var next = copy @sheet
    uninked = next.ink()
    inked = @board.dolls().filter(doll => next.board.outlines[doll] != @board.outlines[doll])
    if inked.map(doll => pitch(next.board, doll)).max() is some(highest) {
      sound.chime(highest)
      move_to(next)
    }

    if uninked.first() is some(first) { @refusal = :not_inked(first, uninked.size) }
  }

  pub fn erase(doll: Int) {
    catch_up()
    if @is_solved { return }
    var next = copy @board
    next.erase(doll)
    move_to(@sheet.with_board(next))
  }

  pub fn pencil(cell: Cell, stroke: Stroke) {
    catch_up()
    var next = copy @sheet
    next.pencil(cell, stroke) catch why {
      @refusal = why
      return
    }

    if next != @sheet { move_to(next) }
  }

  pub fn start_over() {
    catch_up()
    move_to(Sheet(Board(puzzle)))
  }

  pub fn step_back() {
    catch_up()
    var next = copy @sheet
    if @history.undo(edit next) { save(next) }
  }

  pub fn step_forward() {
    catch_up()
    var next = copy @sheet
    if @history.redo(edit next) { save(next) }
  }

  fn move_to(next: Sheet) {
    tested claim @sheet == next

    if next != @sheet { @history.record(@sheet) }
    save(next)
  }

  fn save(next: Sheet) {
    @refusal = none
    @wants_hint = false

    // Drawing a doll just as she was doesn't move her family up the list.
    changed_at = if next == @sheet and @saved.value.listing is some(listing) {
      listing.changed_at
    } else {
      time_of_change()
    }

    sketch = Sketch.of(id, next, changed_at)

    // After a failed save, `set` would erase what another tab has saved since, and this doesn't.
    @saved.change(it => it = copy sketch)
    on.move()
    if @is_solved { on.solve() }
  }
}
