// The dialog for choosing a puzzle.
import icons { Icon }
import widgets/dialog
import ./art
import ./catalog { PuzzleId, Span }
import ./dolls
import ./game { game }
import ./nesting
import ./progress
import ./sketch { Sketch }
import ./sketchbook { sketchbook }
import ./unfinished { Entry }
import ./words

pub view PuzzlesDialog(game: game, on.close) {
  live book = sketchbook(game)
  live families = unfinished.families(@book.sketches)

  fn choose(id: PuzzleId) {
    on.close()
    progress.open(id)
  }

  <dialog.Dialog class="puzzles" aria-label="Puzzles" on.close={on.close()}>
    <header>
      <h2>"Puzzles"</h2>
      <button class="ghost icon" aria-label="Close" on.click={on.close()}>
        <Icon name={icons.x}/>
      </button>
    </header>
    <div class="workshop">
      <button class="primary" on.click={choose(progress.today())}>
        <Icon name={icons.calendar_days}/>"Today's family"
      </button>
      for span in Span.all {
        <button on.click={choose(:fresh(span, progress.new_seed()))}>
          <Icon name={icons.dices}/>"New {span.name}"
        </button>
      }
    </div>
    if not @families.is_empty() {
      <h3>"Unfinished"</h3>
      <div class="tiles unfinished">
        for entry in @families key entry.id.code() {
          <FamilyTile entry={entry} on.choose={choose(entry.id)}/>
        }
      </div>
    }
    for chapter in catalog.chapters {
      <h3>{chapter.title}</h3>
      <div class="tiles chapter">
        for number in chapter.first..chapter.first + chapter.levels.size {
          <Tile
            number={number}
            sketch={@book.sketches.get(:on_shelf(number)) else Sketch {}}
            on.choose={choose(:on_shelf(number))}
          />
        }
      </div>
    }
  </dialog.Dialog>
}

// New families of one size share a title, so each also shows the code that's in its address.
view FamilyTile(entry: Entry, on.choose) {
  <button
    class="plain tile"
    aria-current={if progress.current == entry.id { "true" }}
    on.click={on.choose()}
  >
    <svg class="unpainted" viewBox="-55 -163 110 166" aria-hidden="true">
      <art.Figure mood={:waiting}/>
    </svg>
    <span>
      // A line could otherwise break at a date's hyphens.
      <b>
        for index, word in entry.id.title().words().list() key index {
          if index > 0 { " " }
          <span class="word">{word}</span>
        }
      </b>
      if entry.id is :fresh(_, _) { <small class="code">{entry.id.code()}</small> }
      <small class="drawn">{words.count(entry.count)}</small>
    </span>
  </button>
}

// A puzzle's doll is bare wood until it's solved.
view Tile(number: Int, sketch: Sketch, on.choose) {
  id = PuzzleId.on_shelf(number)
  level = catalog.shelf[number - 1]
  is_solved = progress.is_solved(id)
  sheet = sketch.on(level.puzzle)
  count = unfinished.count(sheet)
  mark = if not is_solved {
    ""
  } else if nesting.is_solved(sheet.board) {
    ", solved"
  } else {
    ", solved before"
  }

  <button
    class="plain tile"
    class.solved={is_solved}
    aria-label="{number}. {level.title}{mark}"
    aria-describedby={if count is not none { "count-{number}" }}
    aria-current={if progress.current == id { "true" }}
    on.click={on.choose()}
  >
    <svg
      class={if is_solved { dolls.character(number - 1).name } else { "unpainted" }}
      viewBox="-55 -163 110 166"
      aria-hidden="true"
    >
      <art.Figure mood={if is_solved { :content } else { :asleep }}/>
    </svg>
    <span>
      <b>"{number}. {level.title}"</b>
      <small>"{level.puzzle.side}×{level.puzzle.side}, {level.puzzle.faces.size} dolls"</small>
      if count is some(it) {
        <small id="count-{number}" class="drawn">{words.count(it)}</small>
      }
    </span>
  </button>
}
