import test_tabs { BrowserTab, css, open_tab }
import ./catalog
import ./dolls { Character }
import ./helpers { answer_to, box }
import ./player { drag, tap, tree_label }

with test_tabs

test "the tree follows the board" {
  tab = open_tab("/")
  expect tab.is_visible("Everyone is still asleep.")
  drag(tab, (0, 0), (4, 4))
  expect tab.texts(css(".caption")) == ["Olga 0/1"] and tab.count(css(".vacancy")) == 1
  expect tree_label(tab, "vera") == "Vera isn't drawn yet."
  drag(tab, (1, 1), (2, 2))
  expect tab.texts(css(".caption")) == ["Olga", "Vera"] and tab.count(css(".vacancy")) == 0
  expect tree_label(tab, "olga") == "Olga holds Vera." and tab.count(css(".branch.olga")) == 1
  tap(tab, (0, 0))
  expect tree_label(tab, "vera") == "Vera holds nobody." and tab.count(css(".branch")) == 0
}

fn base(tab: BrowserTab, name: Str) -> F64 {
  caption = tab.bounding_box(css(".member.{name} .caption"))
  caption.y + caption.height
}

// Whether the parent's one branch starts just under her name, and ends just over her child's head.
fn joins(tab: BrowserTab, parent: Str, child: Str) -> Bool {
  branch = tab.bounding_boxes(css(".branch.{parent}"))[0]
  head = tab.bounding_box(css(".member.{child} .figure")).y
  (branch.y - base(tab, parent)).abs() < 10.0 and (branch.y + branch.height - head).abs() < 10.0
}

test "a doll moves to the smallest outline around her, and stands a row below it" {
  // In this puzzle Nina holds Olga, who holds Vera.
  tab = open_tab("/?puzzle=3")
  tab.set_reduced_motion(true)
  drag(tab, (2, 2), (4, 3))
  drag(tab, (0, 6), (6, 0))
  expect tree_label(tab, "nina") == "Nina holds Vera."
  drag(tab, (5, 1), (1, 5))
  expect tree_label(tab, "nina") == "Nina holds Olga."
    and tree_label(tab, "olga") == "Olga holds Vera."
  expect base(tab, "nina") < base(tab, "olga") < base(tab, "vera")
  expect joins(tab, "nina", "olga") and joins(tab, "olga", "vera")
}

test "a doll with too many children says so, on the board and in the tree" {
  tab = open_tab("/?puzzle=3")
  drag(tab, (0, 6), (6, 0))
  drag(tab, (2, 2), (2, 3))
  drag(tab, (5, 1), (5, 2))
  expect tab.texts(css(".caption")) == ["Olga 0/1", "Vera", "Nina 2/1"]
  expect tree_label(tab, "nina") == "Nina holds Olga, Vera."
  expect tab.texts(css(".face .crowded")) == ["1"] and tab.count(css(".face.nina .crowded")) == 1
  expect player.status(tab) == "Every doll is drawn, but 2 numbers and 2 faces disagree."
}

data Standing { name: Text, x: F64, y: F64 }

fn numbers_in(text: Str) -> List<F64> {
  spaced = text.replace("M", " ").replace("C", " ").replace("px", " ").replace(";", " ")
  spaced.words().list().filter_map(word => word.to_float())
}

fn standings(tab: BrowserTab) -> List<Standing> {
  Character.all.filter(it => tab.count(css(".member.{it.name} .caption")) == 1).map(it => {
    place = numbers_in(tab.attribute(css(".member.{it.name}"), "style") else "")
    Standing { name: it.title, x: place[0], y: place[1] }
  })
}

// Follows each line up to the nearest doll above its start, and down to the nearest below its end.
fn drawn_branches(tab: BrowserTab) -> List<Text> {
  everyone = standings(tab)
  List.filled_by(tab.count(css(".branch")), index => {
    path = numbers_in(tab.attribute(css(".branch:nth-of-type({index + 1})"), "d") else "")
    parent = everyone.filter(it => it.x == path[0] and it.y < path[1]).max_by(it => it.y)
    child = everyone.filter(it => it.x == path[6] and it.y > path[7]).min_by(it => it.y)
    "{parent?.name else "nobody"} > {child?.name else "nobody"}"
  })
}

test "in five generations, each line runs from a doll to her own child" {
  tab = open_tab("/?puzzle=24")
  answer = answer_to(catalog.shelf[23].puzzle)
  player.store(tab, "24", answer.drawn())
  expect drawn_branches(tab).sorted() == [
    "Dasha > Katya",
    "Lida > Dasha",
    "Nina > Anya",
    "Nina > Lida",
    "Nina > Mila",
    "Olga > Nina",
    "Vera > Raya",
    "Vera > Sonya",
    "Vera > Zoya",
  ]

  in_reading_order = standings(tab).sorted_by(it => (it.y, it.x)).map(it => it.name)
  expect in_reading_order.join(" ") == "Vera Olga Zoya Raya Sonya Nina Mila Lida Anya Dasha Katya"
}

test "a sleeping doll shows her name" {
  tab = open_tab("/?puzzle=2")
  player.store(tab, "2", [box(0, 0, 5, 5)])
  expect tab.texts(css(".member .name")) == ["Olga", "Vera"]
  expect tab.texts(css(".member.vera .name")) == ["Vera"]
}

test "however crowded the plank is, no name runs into another or into a doll" {
  set_time_limit(120s)
  code = each("24", "large-10")
  level = (catalog.from_code(code) else panic("it's a puzzle")).level()
  answer = answer_to(level.puzzle)
  tab = open_tab("/?puzzle={code}")
  tab.set_reduced_motion(true)
  for drawn in 0..answer.outlines.size {
    player.store(tab, code, answer.drawn()[..drawn])
    names = tab.bounding_boxes(css(".member .name"))
    expect names.size == answer.outlines.size - drawn
    others = tab.bounding_boxes(css(".member .figure, .caption, .vacancy"))
    for index, name in names {
      expect not (others + names[..index]).any(other => other.overlaps(name))
    }
  }
}
