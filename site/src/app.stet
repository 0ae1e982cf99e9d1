import ./board { Board }
import ./board_view { BoardView }
import ./lessons

view Page() {
  level = lessons.levels[0]

  <div class="page">
    <header><h1>"Dolls Inside Dolls"</h1></header>
    <main>
      <section class="play" aria-label="The puzzle">
        <h2>{level.title}</h2>
        <BoardView board={Board(level.puzzle)}/>
        <p role="status">{level.tip}</p>
      </section>
    </main>
  </div>
}
