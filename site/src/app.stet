import ./lessons
import ./play { Play }

view Page() {
  <div class="page">
    <header><h1>"Dolls Inside Dolls"</h1></header>
    <Play level={lessons.levels[0]}/>
  </div>
}
