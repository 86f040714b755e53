// The page is open in several of a browser's tabs at once, and what's been saved wins.
import random
import test_tabs { BrowserTab, css, open_tab, wait }
import ./page_helpers {
  board_count, enter, from_menu, hold, holes, is_at, open_with_trims, save_elsewhere, saved_course,
}
import ./rules/course { Course, Hole }
import ./rules/plot { Spot }

with test_tabs

const dropped =
  "Another tab changed the course, so the changes that couldn't be saved here were dropped."

test "two tabs that work at once keep each other's changes" {
  set_time_limit(120s)
  (first, second) = (open_tab("/"), open_tab("/"))
  first.press_in("Tee", "right")
  hold(first, (236.0, 88.0), (220.0, 70.0))
  second.press_in("Tee", "down")
  wait(1s)
  first.pointer_up()
  wait(1s)
  for tab in [first, second] {
    expect is_at(tab, "Tee", 53.0, 91.0) and is_at(tab, "Cup", 236.0, 88.0)
  }

  expect first.is_disabled("Undo")
}

test "a new name goes to no other hole, whichever one another tab deletes meanwhile" {
  set_time_limit(120s)
  (deleted, left) = each(
    ("1 Rainbow", "1 Lucky, 2 Keyhole"),
    ("2 Horseshoe", "1 Rainbow, 2 Keyhole"),
    ("3 Keyhole", "1 Rainbow, 2 Lucky"),
  )

  (first, second) = (open_tab("/"), open_tab("/"))
  first.click("2 Horseshoe")
  from_menu(first, "This hole", "Rename…")
  first.type("Name", "Lucky")
  second.click(deleted)
  from_menu(second, "This hole", "Delete this hole")
  wait(1s)
  if first.is_visible("Rename") { first.click("Rename") }
  expect holes(first).join(", ") == left
}

// Rainbow's tee is at 53 in the tab that this returns, and there's room to save again.
fn open_with_unsaved_tee() -> BrowserTab {
  tab = open_tab("/")
  tab.set_storage_full(true)
  tab.press_in("Tee", "right")
  tab.set_storage_full(false)
  tab
}

test "a tab that couldn't save takes another's change, and says what it dropped" {
  set_time_limit(120s)
  (first, second) = (open_with_unsaved_tee(), open_tab("/"))
  second.click("2 Horseshoe")
  second.press_in("Cup", "down")

  // The notice has to be there when the volunteer comes back to this tab.
  wait(60s)
  first.click("3 Keyhole")
  expect first.is_visible(dropped) and first.is_disabled("Undo") and not second.is_visible(dropped)
  for _ in 0..2 {
    for tab in [first, second] {
      tab.click("2 Horseshoe")
      expect is_at(tab, "Cup", 132.0, 37.0)
      tab.click("1 Rainbow")
      expect is_at(tab, "Tee", 52.0, 90.0)
      tab.reload()
    }
  }
}

test "on a phone, that notice isn't covered by the one of the failed save, and it's not printed" {
  set_time_limit(120s)
  (first, second) = (open_with_unsaved_tee(), open_tab("/"))
  first.resize(360, 740)
  second.press_in("Cup", "down")
  wait(1s)
  toast = css("[data-kind='warning']")
  (upper, lower) = (first.bounding_box(toast), first.bounding_box(css("#notices")))
  expect first.is_visible(dropped) and upper.y + upper.height <= lower.y
  first.set_printing(true)
  expect not first.is_visible(dropped)
}

test "a tab with nothing unsaved takes another's change without a word" {
  (first, second) = (open_tab("/"), open_tab("/"))
  for y in [89.0, 90.0] {
    second.press_in("Cup", "down")
    wait(1s)
    expect is_at(first, "Cup", 236.0, y) and not first.is_visible(dropped)
    first.set_storage_full(true)
    for hole in ["2 Horseshoe", "1 Rainbow"] { first.click(hole) }
    first.set_storage_full(false)
  }
}

test "a tab that couldn't save keeps its work if another only opens a hole, and saves it later" {
  (first, second) = (open_with_unsaved_tee(), open_tab("/"))
  second.click("2 Horseshoe")
  wait(1s)
  expect is_at(first, "Tee", 53.0, 90.0) and not first.is_visible(dropped)
  first.press_in("Tee", "right")
  first.reload()
  expect is_at(first, "Tee", 54.0, 90.0)
}

test "a change gives way to a save that this tab slept through, and isn't said to be made" {
  tab = open_tab("/")
  var theirs = Course.sample()
  theirs.holes[0].layout.rails = []
  save_elsewhere(tab, theirs, is_heard: false)
  if each(true, false) {
    tab.click("Add a rail")
  } else {
    from_menu(tab, "This hole", "Delete this hole")
  }

  expect tab.is_visible(dropped) and saved_course(tab)?.holes == theirs.holes
  expect tab.is_disabled("Undo") and tab.count(css("#inspector h2")) == 0
  expect not tab.is_visible("Rainbow was deleted. Undo brings it back.")
}

test "ticks and figures go between tabs as holes do" {
  set_time_limit(120s)
  (first, second) = (open_tab("/"), open_tab("/"))
  enter(second, "Board length", "16")
  wait(1s)
  first.click("2 Horseshoe")
  for _ in 0..2 {
    for tab in [first, second] {
      expect board_count(tab) == 13 and not tab.is_visible(dropped)
      tab.reload()
    }
  }

  first.set_storage_full(true)
  enter(first, "Spare", "0")
  first.set_storage_full(false)
  expect first.value("Spare") == "0"
  second.click("Hole 3, Keyhole")
  wait(1s)
  expect first.is_visible(dropped) and first.is_disabled("Undo")
  expect first.value("Spare") == "2" and not first.is_checked("Hole 3, Keyhole")
}

test "a figure that this tab slept through isn't saved over, whatever it does next" {
  tab = open_tab("/")
  var theirs = Course.sample()
  theirs.lumber.spare_inches = 5
  save_elsewhere(tab, theirs, is_heard: false)
  (target, is_change) = each(("2 Horseshoe", false), ("Hole 3, Keyhole", true))
  tab.click(target)
  expect (try saved_course(tab)).has_same_work(theirs) and tab.is_visible(dropped) == is_change
  expect tab.value("Spare") == "5" and tab.is_checked("Hole 3, Keyhole")
}

test "a trim goes between tabs too" {
  set_time_limit(120s)
  (first, second) = (open_with_trims([]), open_tab("/"))
  enter(second, "End trim", "2")
  wait(1s)
  first.click("3 Keyhole")
  for _ in 0..2 {
    for tab in [first, second] {
      expect board_count(tab) == 10 and not tab.is_visible(dropped)
      tab.reload()
    }
  }
}

test "a trim that couldn't be saved gives way to another tab's" {
  (first, second) = (open_tab("/"), open_tab("/"))
  first.set_storage_full(true)
  enter(first, "End trim", "5")
  first.set_storage_full(false)
  expect first.value("End trim") == "5"
  enter(second, "End trim", "1")
  wait(1s)
  expect first.value("End trim") == "1" and first.is_visible(dropped) and first.is_disabled("Undo")
}

// Saves a move of one hole's cup to the right, as a third tab would.
fn move_cup_elsewhere(tab: BrowserTab, hole: Int, is_heard: Bool) {
  var course = saved_course(tab) else return
  course.holes[hole].layout.cup.x += 1
  save_elsewhere(tab, course, is_heard: is_heard)
}

// In these sessions, tees and cups only ever go right, and the price only goes up. So one that's
// further left, or lower, has lost a change.
fn has_work_of(course: Course, earlier: Course) -> Bool {
  if course.lumber.supply(24).price < earlier.lumber.supply(24).price { return false }
  earlier.holes.size.all_below(i => {
    (now, then) = (course.holes[i].layout, earlier.holes[i].layout)
    now.tee.x >= then.tee.x and now.cup.x >= then.cup.x
  })
}

type Step =
  | move
  | raise_price
  | open
  | undo_and_redo
  | fill_or_empty
  | third_tab
  | unheard_tab
  | garble
  | reload

const steps: List<Step> =
  Step.all + [:move, :move, :move, :raise_price, :open, :open, :open, :fill_or_empty]

test "no saved work is lost, in long sessions of two tabs, failed saves and missed ones" {
  set_time_limit(240s)
  var dice = random.new(each(1..=4)), is_full = false
  tabs = [open_tab("/"), open_tab("/")]
  tabs[0].press_in("Tee", "right")
  for _ in 0..46 {
    wait(1s)
    (tab, step, hole) = (tabs[dice.below(2)], steps[dice.below(steps.size)], dice.below(3))
    before = saved_course(tab)
    match step {
      :move => tab.press_in("Tee", "shift+right")
      :raise_price =>
        enter(tab, "Price per board", "{1.0 + try tab.value("Price per board").to_float()}")
      :open => tab.click(holes(tab)[hole])
      :undo_and_redo => for key in ["ctrl+z", "ctrl+shift+z"] { tab.press_in("Tee", key) }
      :fill_or_empty => {
        is_full = not is_full
        for each_tab in tabs { each_tab.set_storage_full(is_full) }
      }
      :third_tab | :unheard_tab => move_cup_elsewhere(tab, hole, step is :third_tab)
      :garble => tab.store(:local, "course", "from a later version")
      :reload => tab.reload()
    }

    wait(1s)
    if before is some(earlier) and step is not :garble {
      expect has_work_of(try saved_course(tab), earlier)
    } else if step is not (:move | :raise_price | :undo_and_redo) {
      expect tab.stored(:local, "course") == "from a later version"
    }

    // Saving nothing would lose no saved work either.
    if step is :move and not is_full {
      Spot { x, y } = (try saved_course(tab)).open_hole().layout.tee
      expect is_at(tab, "Tee", F64(x) / 4.0, F64(y) / 4.0)
    } else if step is :raise_price and not is_full {
      expect tab.value("Price per board") == "{(try saved_course(tab)).lumber.supply(24).price}"
    }
  }
}
