// Which puzzle opens, and what the address says of it. addresses.tests pins each puzzle's clues.
import test_tabs { BrowserTab, css, open_blank_tab, open_tab }
import ./catalog
import ./helpers { box }
import ./player { drag, status, title }

with test_tabs

test "the page reopens at the last puzzle, even if the address is nonsense" {
  open_tab("/").click("Skip to the next puzzle")
  expect title(open_tab("/")) == "2. Side by side"
  expect title(open_tab("/?puzzle=99")) == "2. Side by side"
}

test "the page reopens at a new or a daily family, if that was the last puzzle" {
  _ = open_tab("/?puzzle=small-7")
  expect title(open_tab("/")) == "A small family"
  _ = open_tab("/?puzzle=2027-01-10")
  expect title(open_tab("/")) == "The family of 2027-01-10"
}

test "another tab's choice doesn't change this one's puzzle" {
  tab = open_tab("/")
  _ = open_tab("/?puzzle=9")
  expect title(tab) == "1. Mother and daughter"
}

test "a daily family has no previous puzzle, and skips to a new medium one" {
  set_time_limit(120s)
  tab = open_tab("/?puzzle=2027-01-08")
  expect tab.is_disabled("Previous puzzle")
  tab.click("Skip to the next puzzle")
  expect title(tab) == "A medium family" and tab.address().starts_with("/?puzzle=medium-")
  tab.back()
  expect title(tab) == "The family of 2027-01-08"
}

test "a new family's address gives a friend the same puzzle" {
  tab = open_tab("/")
  tab.click("Puzzles")
  tab.click("New large")
  expect title(tab) == "A large family" and tab.count(css(".grid-line")) == 12
  friend = open_tab(tab.address(), browser: "friend")
  expect friend.texts(css(".face, .depth")) == tab.texts(css(".face, .depth"))
}

test "a family that's reopened has her own address, for a friend and for a reload" {
  _ = open_tab("/?puzzle=small-7")
  tab = open_tab("/")
  expect title(open_tab(tab.address(), browser: "friend")) == "A small family"
  _ = open_tab("/?puzzle=2")
  tab.reload()
  expect title(tab) == "A small family"
}

const no_such_puzzle = "The address given names no puzzle, so this one has opened instead."

test "a mistyped address says so, until a doll is drawn" {
  tab = open_tab("/?puzzle=5")
  tab.visit("/?puzzle={each("smal-7", "25", "2027-13-45")}")
  expect title(tab) == "5. Tea for four" and tab.address() == "/?puzzle=5"
  expect status(tab) == no_such_puzzle
  drag(tab, (6, 6), (0, 1))
  expect status(tab) == "1 of 4 dolls drawn."
  tab.visit("/")
  expect status(tab) == "1 of 4 dolls drawn."
}

test "an address either opens the puzzle that it names, or says that it names none" {
  set_time_limit(120s)
  tab = open_tab("/?puzzle=5")
  for query in [
    "puzzle", "puzzle=", "puzzle=0", "puzzle=small-", "puzzle=%207", "a=1&puzzle=Small-7",
  ] {
    tab.visit("/?{query}")
    expect title(tab) == "5. Tea for four" and status(tab) == no_such_puzzle
  }

  for query in ["", "puzle=7", "from=puzzle", "puzzle=5", "puzzle=05"] {
    tab.visit("/?{query}")
    expect title(tab) == "5. Tea for four" and status(tab) == "0 of 4 dolls drawn."
  }
}

test "a wrong address is pointed out until a move of the player's own, or another puzzle" {
  tab = open_tab("/?puzzle=99")
  player.store(tab, "1", [box(0, 0, 4, 4), box(1, 1, 3, 2)])
  expect status(tab) == no_such_puzzle
  player.store(tab, "1", [box(0, 0, 4, 4)])
  tab.press("ctrl+z")
  drag(tab, (2, 2), (3, 3))
  expect status(tab) == "{no_such_puzzle} A doll needs a face in one of her corners."
  tab.click("Hint")
  expect status(tab).starts_with("{no_such_puzzle} Only one outline suits Vera.")
  match each("rub out", "Draw it for me", "Start over", "there and back") {
    "rub out" => player.tap(tab, (0, 0))
    "there and back" => {
      tab.click("Skip to the next puzzle")
      tab.back()
    }
    button => tab.click(button)
  }

  expect title(tab) == "1. Mother and daughter" and not status(tab).contains(no_such_puzzle)
}

test "a wrong address stays in front of a picked corner, and of the hint that comes back after it" {
  tab = open_tab("/?puzzle=2")
  tab.visit("/?puzzle=25")
  tab.press("h")
  player.tap(tab, (2, 3))
  expect status(tab)
    == "{no_such_puzzle} Now pick Vera's far corner, or her face for a doll of one cell."
  tab.press("escape")
  hint = "Only one outline suits Vera. Start from her count and the ringed clues."
  expect status(tab) == "{no_such_puzzle} {hint} Draw it for me"
}

type Address = front | nonsense | lesson | family
type Trip = visit(Address) | visit_in_another_tab(Address) | skip | choose_new | back | reload

type Trips = List<Trip> where it.size <= 3

table link(address: Address) -> Str {
  :front    => "/"
  :nonsense => "/?puzzle=99"
  :lesson   => "/?puzzle=3"
  :family   => "/?puzzle=small-7"
}

fn expect_address_names_puzzle(tab: BrowserTab) {
  address = tab.address()
  code = address.strip_prefix("/?puzzle=") else panic("{address} names no puzzle")
  level = (catalog.from_code(code) else panic("{code} isn't a puzzle")).level()
  expect title(tab).ends_with(level.title)
  expect tab.texts(css(".face")) == level.puzzle.faces.map(face => "{face.children}")
  expect tab.texts(css(".depth")) == level.puzzle.numbers.map(number => "{number.depth}")
}

test "however a puzzle was reached, the address names it" (start: Address, trips: Trips) {
  set_time_limit(120s)
  (tab, other) = (open_tab(link(start)), open_blank_tab())
  var steps_back = 0, is_misled = start == :nonsense
  for trip in trips {
    if trip is not :visit_in_another_tab(_) and (trip != :back or steps_back > 0) {
      is_misled = trip == :visit(:nonsense)
    }

    match trip {
      :visit(address) => {
        tab.visit(link(address))
        steps_back = 0
      }
      :visit_in_another_tab(address) => other.visit(link(address))
      :skip => {
        tab.click("Skip to the next puzzle")
        steps_back += 1
      }
      :choose_new => {
        tab.click("Puzzles")
        tab.click("New small")
        steps_back += 1
      }
      :back => if steps_back > 0 {
        tab.back()
        steps_back -= 1
      }
      :reload => tab.reload()
    }

    expect_address_names_puzzle(tab)
    expect (status(tab) == no_such_puzzle) == is_misled
  }
}
