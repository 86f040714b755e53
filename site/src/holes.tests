import codec
import json
import random
import test_tabs { css, open_tab, wait }
import ./page_helpers {
  copy_link, enter, from_menu, hold, holes, is_at, link_to, open_with, saved_course, score,
}
import ./rules/course { Course, Hole }
import ./rules/helpers { Clutter, board, ten_footer }
import ./rules/materials { Materials }
import ./rules/survey { Survey }

with test_tabs

test "each hole keeps its own changes through a reload" {
  tab = open_tab("/")
  tab.press_in("Tee", "right")
  tab.click("2 Horseshoe")
  expect score(tab)[2] == "48 of 36,000" and tab.count(css("#inspector h2")) == 0
  tab.press_in("Cup", "down")
  before = score(tab)
  tab.reload()
  expect is_at(tab, "Cup", 132.0, 37.0) and score(tab) == before
  tab.click("1 Rainbow")
  expect is_at(tab, "Tee", 53.0, 90.0) and is_at(tab, "Cup", 236.0, 88.0)
}

test "a new hole has the same materials, and can be renamed but not to nothing" {
  tab = open_tab("/")
  tab.type("Rail stock", "kerfed")
  from_menu(tab, "New hole", "Dogleg")
  expect tab.value("Tightest bend") == "60"
  from_menu(tab, "This hole", "Rename…")
  tab.type("Name", "  ")
  expect tab.is_disabled("Rename")
  tab.type("Name", " The Mayor ")
  tab.click("Rename")
  expect holes(tab) == ["1 Rainbow", "2 Horseshoe", "3 Keyhole", "4 The Mayor"]
}

test "deleted holes come back with Undo, and the last one stays" {
  tab = open_tab("/")
  tab.click("2 Horseshoe")
  for _ in 0..2 { from_menu(tab, "This hole", "Delete this hole") }
  expect holes(tab) == ["1 Rainbow"]
  tab.click("This hole")
  expect tab.is_disabled("Delete this hole")
  tab.press("escape")
  for _ in 0..2 { tab.click("Undo") }
  tab.reload()
  expect holes(tab) == ["1 Rainbow", "2 Horseshoe", "3 Keyhole"]
}

test "Undo shows the hole that it changes, after a Redo from another hole" {
  tab = open_tab("/")
  tab.press_in("Tee", "right")
  for button in ["Undo", "2 Horseshoe", "Redo", "Undo"] { tab.click(button) }
  expect is_at(tab, "Tee", 52.0, 90.0)
}

test "no hole changes out of sight, in a long session of edits, visits, Undo and Redo" {
  set_time_limit(120s)
  tab = open_tab("/")
  tab.press_in("Tee", "right")
  var dice = random.new(1)
  for _ in 0..80 {
    before = try saved_course(tab)
    match dice.below(7) {
      0 => tab.press_in("Tee", "up")
      1 | 2 => tab.click(holes(tab)[dice.below(3)])
      3 | 4 => tab.press("ctrl+z")
      else => tab.press("ctrl+shift+z")
    }

    after = try saved_course(tab)
    for i, hole in after.holes { expect i == after.open or hole == before.holes[i] }
  }
}

test "two tabs that work at once keep each other's changes" {
  set_time_limit(120s)
  (first, second) = (open_tab("/"), open_tab("/"))
  first.press_in("Tee", "right")
  hold(first, (236.0, 88.0), (220.0, 70.0))
  second.press_in("Tee", "down")
  wait(1s)
  first.pointer_up()
  wait(1s)
  for tab in [first, second] {
    expect is_at(tab, "Tee", 53.0, 91.0) and is_at(tab, "Cup", 236.0, 88.0)
  }

  expect first.is_disabled("Undo")
}

test "a new name goes to no other hole, whichever one another tab deletes meanwhile" {
  set_time_limit(120s)
  (deleted, left) = each(
    ("1 Rainbow", "1 Lucky, 2 Keyhole"),
    ("2 Horseshoe", "1 Rainbow, 2 Keyhole"),
    ("3 Keyhole", "1 Rainbow, 2 Lucky"),
  )

  (first, second) = (open_tab("/"), open_tab("/"))
  first.click("2 Horseshoe")
  from_menu(first, "This hole", "Rename…")
  first.type("Name", "Lucky")
  second.click(deleted)
  from_menu(second, "This hole", "Delete this hole")
  wait(1s)
  if first.is_visible("Rename") { first.click("Rename") }
  expect holes(first).join(", ") == left
}

test "a deleted hole's putt and selection aren't passed on to the one that takes its number" {
  tab = open_tab("/")
  from_menu(tab, "New hole", "A copy of this hole")
  from_menu(tab, "New hole", "Plain lane")
  tab.click("4 Rainbow")
  tab.focus("Rail A bend")
  tab.type("Strength", "0")
  expect tab.is_visible("Back to the best") and tab.is_visible("Split")
  from_menu(tab, "This hole", "Delete this hole")
  wait(1s)
  expect not tab.is_visible("Back to the best") and not tab.is_visible("Split")
}

test "a link gives a friend the same hole and score, once, beside their own" {
  set_time_limit(120s)
  (tab, friend) = (open_tab("/"), open_tab("/", browser: "friend"))
  tab.press_in("Cup", "up")
  link = try copy_link(tab)
  for _ in 0..2 { friend.visit(link) }
  expect score(friend) == score(tab) and is_at(friend, "Cup", 236.0, 87.0)
  friend.press_in("Cup", "up")
  friend.reload()
  expect holes(friend) == ["1 Rainbow", "2 Horseshoe", "3 Keyhole", "4 Rainbow"]

  friend.visit(link.first_bytes(200))
  expect friend.is_visible("That link is damaged. Ask for it again.") and holes(friend).size == 4
}

test "a link carries no tick, and changes none" {
  set_time_limit(120s)
  draft = Course { ..Course.sample().with_tick(2, false), open: 2 }
  tab = open_with(draft)
  link = try copy_link(tab)
  code = try link.strip_prefix("/#hole=")
  expect json.parse(try codec.from_base64(code)).root().entries().map(it => "{it.name}")
    == ["name", "layout"]
  tab.click("1 Rainbow")
  tab.visit(link)
  expect saved_course(tab) == draft

  // Nor is one taken from a link that's been written by hand.
  tab.visit(link_to(Hole { ..Hole(:lane), is_ticked: false }))
  expect (try saved_course(tab)).holes.last() == Hole(:lane)
}

// Its only rail is along the top of the plot, and a positive bow is outward.
fn edge_hole(bow: Int) -> Hole {
  Hole { name: "Edge", layout: ten_footer([board(0, 0, 288, 0, bow)]) }
}

test "a link with a rail that's far off the plot is damaged, but an inch off is allowed" {
  set_time_limit(120s)
  tab = open_tab(link_to(edge_hole(144)))
  expect tab.is_visible("That link is damaged. Ask for it again.")
  expect holes(tab).size == 3 and tab.is_disabled("Undo")
  tab.visit(link_to(edge_hole(-144)))
  expect holes(tab).size == 4 and tab.texts(css(".cuts tbody strong")) == [`37' 8⅜"`]
  tab.visit(link_to(edge_hole(1)))
  expect holes(tab).size == 5
}

test "a full course takes no new hole, but a link to one that it has opens that" {
  set_time_limit(120s)
  tab = open_tab("/")
  for _ in 3..18 { from_menu(tab, "New hole", "Dogleg") }
  expect holes(tab).size == 18 and tab.is_disabled("New hole")

  full = saved_course(tab)
  tab.visit(link_to(Hole(:lane)))
  expect tab.is_visible("Your course is full. Delete a hole, and open the link again.")
  expect holes(tab).size == 18 and saved_course(tab) == full
  tab.visit(link_to(Hole(:horseshoe)))
  expect holes(tab).size == 18 and tab.is_visible("Build sheet for hole 2, Horseshoe")
}

test "a saved course that has such a rail still opens, and can be put right" {
  set_time_limit(120s)
  tab = open_with(Course { holes: [edge_hole(144)], open: 0 })
  expect holes(tab) == ["1 Edge"] and tab.texts(css(".cuts tbody strong")) == [`37' 8⅜"`]
  tab.visit(link_to(edge_hole(-144)))
  expect holes(tab) == ["1 Edge", "2 Edge"]
  tab.click("1 Edge")
  tab.focus("Rail A bend")
  enter(tab, "Bow", "0")
  expect tab.texts(css(".cuts tbody strong")) == [`24' 0"`]
}

// These rails are so lively that a putt banks many times, which magnifies any difference.
test "the page counts a pinball machine of a hole just as native code does" {
  set_time_limit(120s)
  materials = Materials { carpet_roll: 20.0, rebound: 95, curve_loss: 1 }
  rails: List<(u8, u8, i8)> = [(3, 10, 12), (21, 33, -20), (40, 52, 9), (77, 84, 30)]
  layout = Clutter { rails, tee: 1, cup: 2, materials }.layout()
  count = (try Survey.of(layout)).drop_count

  tab = open_tab(link_to(Hole { name: "Pinball", layout }))
  expect count > 1000 and score(tab)[2] == "{count.with_commas()} of 36,000"
}
