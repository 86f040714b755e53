// Adding, opening, renaming and deleting holes, and undoing those.
import random
import test_tabs { css, open_tab, wait }
import ./page_helpers { from_menu, holes, is_at, saved_course, score }

with test_tabs

test "each hole keeps its own changes through a reload" {
  tab = open_tab("/")
  tab.press_in("Tee", "right")
  tab.click("2 Horseshoe")
  expect score(tab)[2] == "48 of 36,000" and tab.count(css("#inspector h2")) == 0
  tab.press_in("Cup", "down")
  before = score(tab)
  tab.reload()
  expect is_at(tab, "Cup", 132.0, 37.0) and score(tab) == before
  tab.click("1 Rainbow")
  expect is_at(tab, "Tee", 53.0, 90.0) and is_at(tab, "Cup", 236.0, 88.0)
}

test "a new hole has the same materials, and can be renamed but not to nothing" {
  tab = open_tab("/")
  tab.type("Rail stock", "kerfed")
  from_menu(tab, "New hole", "Dogleg")
  expect tab.value("Tightest bend") == "60"
  from_menu(tab, "This hole", "Rename…")
  tab.type("Name", "  ")
  expect tab.is_disabled("Rename")
  tab.type("Name", " The Mayor ")
  tab.click("Rename")
  expect holes(tab) == ["1 Rainbow", "2 Horseshoe", "3 Keyhole", "4 The Mayor"]
}

test "deleted holes come back with Undo, and the last one stays" {
  tab = open_tab("/")
  tab.click("2 Horseshoe")
  for _ in 0..2 { from_menu(tab, "This hole", "Delete this hole") }
  expect holes(tab) == ["1 Rainbow"]
  tab.click("This hole")
  expect tab.is_disabled("Delete this hole")
  tab.press("escape")
  for _ in 0..2 { tab.click("Undo") }
  tab.reload()
  expect holes(tab) == ["1 Rainbow", "2 Horseshoe", "3 Keyhole"]
}

test "Undo shows the hole that it changes, after a Redo from another hole" {
  tab = open_tab("/")
  tab.press_in("Tee", "right")
  for button in ["Undo", "2 Horseshoe", "Redo", "Undo"] { tab.click(button) }
  expect is_at(tab, "Tee", 52.0, 90.0)
}

test "no hole changes out of sight, in a long session of edits, visits, Undo and Redo" {
  set_time_limit(120s)
  tab = open_tab("/")
  tab.press_in("Tee", "right")
  var dice = random.new(1)
  for _ in 0..80 {
    before = try saved_course(tab)
    match dice.below(7) {
      0 => tab.press_in("Tee", "up")
      1 | 2 => tab.click(holes(tab)[dice.below(3)])
      3 | 4 => tab.press("ctrl+z")
      else => tab.press("ctrl+shift+z")
    }

    after = try saved_course(tab)
    for i, hole in after.holes { expect i == after.open or hole == before.holes[i] }
  }
}

test "a deleted hole's putt and selection aren't passed on to the one that takes its number" {
  tab = open_tab("/")
  from_menu(tab, "New hole", "A copy of this hole")
  from_menu(tab, "New hole", "Plain lane")
  tab.click("4 Rainbow")
  tab.focus("Rail A bend")
  tab.type("Strength", "0")
  expect tab.is_visible("Back to the best") and tab.is_visible("Split")
  from_menu(tab, "This hole", "Delete this hole")
  wait(1s)
  expect not tab.is_visible("Back to the best") and not tab.is_visible("Split")
}
