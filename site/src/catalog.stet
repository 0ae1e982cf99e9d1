// Every puzzle that can be played, and the names that addresses and saved games know them by.
import time { Date }
import ./collection
import ./generator { Recipe, generate }
import ./lessons
import ./puzzle { Level }
import ./solver

// `first` is the number of a chapter's first puzzle. The shelf is numbered from 1.
pub data Chapter { key title: Text, first: Int, levels: List<Level> }

pub const chapters: List<Chapter> = numbered([
  ("First lessons", lessons.levels),
  ("The cottage", collection.cottage),
  ("The village", collection.village),
  ("The palace", collection.palace),
])

pub const shelf: List<Level> = chapters.flat_map(chapter => chapter.levels)

fn numbered(parts: [(Str, List<Level>)]) -> List<Chapter> {
  var result = List<Chapter>(), first = 1
  for (title, levels) in parts {
    result.push(Chapter { title, first, levels })
    first += levels.size
  }

  result
}

pub type Span = small | medium | large

pub table recipe(span: Span) -> Recipe {
  :small  => Recipe { side: 7, fewest_dolls: 4, most_dolls: 6, generations: 3, spare_numbers: 1 }
  :medium => Recipe { side: 10, fewest_dolls: 7, most_dolls: 9, generations: 3, spare_numbers: 1 }
  :large  => Recipe { side: 13, fewest_dolls: 10, most_dolls: 14, generations: 4, spare_numbers: 0 }
}

pub type PuzzleId = on_shelf(number: Int) | daily(Date) | fresh(Span, seed: Int)

pub fn PuzzleId.code(self) -> Text {
  match self {
    :on_shelf(number) => "{number}"
    :daily(date) => "{date}"
    :fresh(span, seed) => "{span.name}-{seed}"
  }
}

pub fn from_code(code: Str) -> PuzzleId? {
  if Date.parse(code) is some(date) { return :daily(date) }
  (word, rest) = code.cut('-')
  if rest is some(seed) {
    return :fresh(try Span.from_name(word), try seed.parse_digits(10))
  }

  number = try word.parse_digits(10)
  if 1 <= number <= shelf.size { :on_shelf(number) } else { none }
}

pub fn PuzzleId.title(self) -> Text {
  match self {
    :on_shelf(number) => shelf[number - 1].title
    :daily(date) => "The family of {date}"
    :fresh(span, _) => "A {span.name} family"
  }
}

pub fn PuzzleId.level(self) -> Level {
  // The shelf's puzzles are few, so a test gives each of them to the solver.
  claim self is :on_shelf(_) or solver.has_one_answer(result.puzzle)

  match self {
    :on_shelf(number) => shelf[number - 1]
    :daily(date) => made(@title(), :medium, date.day_number())
    :fresh(span, seed) => made(@title(), span, seed)
  }
}

fn made(title: Str, span: Span, seed: Int) -> Level {
  Level { title, tip: "", puzzle: generate(recipe(span), seed) }
}

// Returns what to play after this one. Past the end of the shelf, that's a new family.
pub fn PuzzleId.next(self, seed: Int) -> PuzzleId {
  match self {
    :on_shelf(number) if number < shelf.size => :on_shelf(number + 1)
    :on_shelf(_) => :fresh(:large, seed)
    :daily(_) => :fresh(:medium, seed)
    :fresh(span, _) => :fresh(span, seed)
  }
}
