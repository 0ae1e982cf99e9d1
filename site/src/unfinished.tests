import test_tabs { BrowserTab, css, open_tab }
import ./catalog
import ./helpers { at, box, depth }
import ./player { drag, status, tap }

with test_tabs

// Reads the tiles of the shelf's own 24 that have a count.
fn counted(tab: BrowserTab) -> List<Text> {
  tab.click("Puzzles")
  tiles = tab.texts(css(".chapter .tile:has(.drawn)"))
  tab.click("Close")
  tiles
}

test "a puzzle on the shelf has a count while it's part drawn, even if it was once solved" {
  tab = open_tab("/")
  expect counted(tab).is_empty()
  drag(tab, (0, 0), (4, 4))
  expect counted(tab) == ["1. Mother and daughter 5×5, 2 dolls 1 of 2 dolls drawn"]
  drag(tab, (1, 1), (2, 2))
  expect counted(tab) == ["1. Mother and daughter 5×5, 2 dolls 2 of 2 dolls drawn"]
  drag(tab, (2, 2), (3, 2))
  expect counted(tab).is_empty()
  tab.press("ctrl+z")
  tab.press("ctrl+z")
  tab.click("Skip to the next puzzle")
  expect counted(tab) == ["1. Mother and daughter 5×5, 2 dolls 1 of 2 dolls drawn"]
}

test "a puzzle on the shelf has a count if it has only marks" {
  tab = open_tab("/")
  player.store(tab, "2", [], marks: [depth(at(0, 0), 1)])
  expect counted(tab) == ["2. Side by side 6×6, 3 dolls 0 of 3 dolls drawn"]
}

test "a count follows other tabs, and leaves out saved outlines that break the rules" {
  tab = open_tab("/?puzzle=2")
  player.store(tab, "2", [box(0, 0, 5, 5)], is_heard: false)
  tab.click("Puzzles")
  expect tab.texts(css(".drawn")) == ["1 of 3 dolls drawn"]
  player.store(tab, "1", [box(0, 0, 3, 3), box(1, 1, 4, 2)])
  tab.store(:local, "sketch-3", "nonsense")
  expect tab.texts(css(".drawn")) == ["1 of 2 dolls drawn", "1 of 3 dolls drawn"]
  tab.click("2. Side by side")
  expect player.outline(tab, "nina") == (0, 0, 5, 5)
}

test "outlines that couldn't be saved are counted for just as long as choosing would give them" {
  tab = open_tab("/?puzzle=5")
  tab.set_storage_full(true)
  drag(tab, (6, 6), (0, 1))
  tab.click("Puzzles")
  expect tab.texts(css(".drawn")) == ["1 of 4 dolls drawn"]
  tab.click("5. Tea for four")
  expect status(tab) == "1 of 4 dolls drawn."
  tab.click("Skip to the next puzzle")
  expect counted(tab).is_empty()
  tab.click("Previous puzzle")
  expect status(tab) == "0 of 4 dolls drawn."
}

fn listed(tab: BrowserTab) -> List<Text> {
  tab.click("Puzzles")
  tiles = tab.texts(css(".unfinished .tile"))
  expect (tab.texts(css("dialog h3"))[0] == "Unfinished") == not tiles.is_empty()
  tab.click("Close")
  tiles
}

fn small(seed: Int, drawn: Int) -> Text {
  dolls = PuzzleId.fresh(:small, seed).level().puzzle.faces.size
  "A small family small-{seed} {drawn} of {dolls} dolls drawn"
}

// Opens a family, and draws or rubs out its first doll as a single cell.
fn change(tab: BrowserTab, seed: Int) {
  tab.visit("/?puzzle=small-{seed}")
  face = PuzzleId.fresh(:small, seed).level().puzzle.faces[0].cell
  is_asleep = player.outline(tab, "olga") is none
  tap(tab, (face.column, face.row))
  if is_asleep { tap(tab, (face.column, face.row)) }
}

test "Unfinished lists the families that are part drawn, with the latest change first" {
  set_time_limit(120s)
  tab = open_tab("/?puzzle=small-7")
  expect listed(tab).is_empty()
  drag(tab, (0, 0), (6, 6))
  drag(tab, (3, 1), (5, 5))
  tab.visit("/?puzzle=2027-01-07")
  drag(tab, (9, 8), (0, 0))
  tab.visit("/?puzzle=2")
  drag(tab, (5, 5), (0, 0))
  tab.visit("/?puzzle=medium-3")
  tab.visit("/?puzzle=small-7")
  tab.reload()
  daily = "The family of 2027-01-07 1 of 7 dolls drawn"
  expect listed(tab) == [daily, "A small family small-7 2 of 5 dolls drawn"]
  expect counted(tab) == ["2. Side by side 6×6, 3 dolls 1 of 3 dolls drawn"]

  // Neither a refusal, nor drawing a doll just as she was, is a change.
  drag(tab, (0, 6), (1, 6))
  drag(tab, (0, 0), (6, 6))
  expect listed(tab)[0] == daily

  drag(tab, (4, 3), (4, 4))
  tap(tab, (1, 1))
  tap(tab, (1, 1))
  drag(tab, (1, 5), (1, 3))
  expect listed(tab) == [daily]
  tab.press("ctrl+z")
  expect listed(tab) == ["A small family small-7 4 of 5 dolls drawn", daily]
  tab.click("Start over")
  expect listed(tab) == [daily]
  tab.click("Puzzles")
  tab.click(css(".unfinished .tile"))
  expect tab.address() == "/?puzzle=2027-01-07" and status(tab) == "1 of 7 dolls drawn."
}

test "Unfinished shows eight families, and an older one moves up when there's room" {
  set_time_limit(120s)
  tab = open_tab("/")
  for seed in 1..=9 { change(tab, seed) }
  expect listed(tab) == List.filled_by(8, place => small(9 - place, 1))
  tab.click("Start over")
  expect listed(tab) == List.filled_by(8, place => small(8 - place, 1))
  tab.click("Puzzles")
  tab.click(css(".unfinished .tile", showing: "small-1"))
  expect tab.address() == "/?puzzle=small-1" and tab.count(css("#board .outline")) == 1
}

test "Unfinished follows other tabs' moves, even while Puzzles is open" {
  set_time_limit(120s)
  (tab, one, other) = (open_tab("/?puzzle=small-1"), open_tab("/"), open_tab("/"))
  tab.click("Puzzles")
  change(one, 1)
  change(other, 2)
  change(one, 3)
  expect tab.texts(css(".unfinished .tile")) == [small(3, 1), small(2, 1), small(1, 1)]
  change(other, 1)
  change(other, 1)
  change(one, 2)
  expect tab.texts(css(".unfinished .tile")) == [small(1, 1), small(3, 1)]
}

test "a family with only a mark is listed, tabs share the mark, and it doesn't stop a solve" {
  set_time_limit(120s)
  tab = open_tab("/?puzzle=small-7")
  tab.click("Pencil")
  tap(tab, (6, 6))
  expect listed(tab) == ["A small family small-7 0 of 5 dolls drawn"]
  other = open_tab("/?puzzle=small-7")
  expect player.penciled(other, (6, 6)) == 0
  drag(other, (0, 0), (6, 6))
  expect player.penciled(tab, (6, 6)) == 0 and player.outline(tab, "olga") == (0, 0, 6, 6)
  tab.click("Pencil")
  drag(tab, (3, 1), (5, 5))
  drag(tab, (4, 3), (4, 4))
  tap(tab, (1, 1))
  tap(tab, (1, 1))
  drag(tab, (1, 5), (1, 3))
  expect status(tab).starts_with("Solved!") and tab.count(css(".penciled")) == 0
  expect listed(tab).is_empty()
  tab.press("ctrl+z")
  expect player.penciled(tab, (6, 6)) == 0 and listed(tab) == [small(7, 4)]
}

test "a family that the older page saved keeps its outlines, and is listed at its next move" {
  tab = open_tab("/")
  tab.store(:local, "sketch-small-7", `{"outlines":[{"left":0,"top":0,"right":6,"bottom":6}]}`)
  tab.visit("/?puzzle=small-7")
  expect player.outline(tab, "olga") == (0, 0, 6, 6) and listed(tab).is_empty()
  drag(tab, (3, 1), (5, 5))
  expect listed(tab) == [small(7, 2)]
}

test "a family's count is of what choosing it gives, after a failed save or damage" {
  tab = open_tab("/?puzzle=small-7")
  drag(tab, (0, 0), (6, 6))
  tab.set_storage_full(true)
  drag(tab, (3, 1), (5, 5))
  expect listed(tab) == [small(7, 2)]
  tab.click("Skip to the next puzzle")
  expect listed(tab) == [small(7, 1)]
  tab.set_storage_full(false)
  saved = tab.stored(:local, "sketch-small-7") else panic("it was saved")
  faceless = `"outlines":[{"left":2,"top":0,"right":3,"bottom":0},`
  tab.store(:local, "sketch-small-7", saved.replace(`"outlines":[`, faceless))
  expect listed(tab) == [small(7, 1)]
  tab.visit("/?puzzle=small-7")
  expect status(tab) == "1 of 5 dolls drawn."
}

test "Unfinished keeps its order if the clock is set back, or the last change's time is damaged" {
  set_time_limit(120s)
  tab = open_tab("/")
  tab.store(:local, "latest-change", each("9000000000000", "9223372036854775807", "nonsense"))
  for seed in [2, 3, 1] { change(tab, seed) }
  expect listed(tab) == [small(1, 1), small(3, 1), small(2, 1)]
}

test "a daily family's date stays on one line, inside its tile" {
  set_time_limit(120s)
  tab = open_tab("/?puzzle=2027-01-07")
  drag(tab, (9, 8), (0, 0))
  tab.set_reduced_motion(true)
  tab.click("Puzzles")
  for width in [320, 360, 390, 430, 667, 1280] {
    tab.resize(width, 740)
    date = tab.bounding_box(css(".word", text: "2027-01-07"))
    expect date.height < 1.5 * tab.bounding_box(css(".word", text: "The")).height
    expect not tab.overflows_horizontally(css(".unfinished .tile"))
  }
}
