import random
import test_tabs { BrowserTab, css, open_tab, wait }
import ./page_helpers {
  board_count, copy_link, enter, from_menu, holes, is_at, link_to, open_with_save, purchases,
  save_elsewhere, saved_course,
}
import ./rules/course { Course, Hole }
import ./rules/plot { Spot }

with test_tabs

const dropped =
  "Another tab changed the course, so the changes that couldn't be saved here were dropped."

const unreadable = "Your saved course couldn't be read, so these are the sample holes."
  + " Changing them will replace it."

test "an open course outlasts another page of the site clearing the storage" {
  tab = open_tab("/")
  tab.press_in("Tee", "right")
  tab.store(:local, "course", none)
  wait(1s)
  expect is_at(tab, "Tee", 53.0, 90.0) and tab.is_enabled("Undo")
  tab.reload()
  expect is_at(tab, "Tee", 53.0, 90.0)
}

test "a saved course that can't be read is left alone, and the page says so" {
  tab = open_tab("/")
  tab.press_in("Tee", "right")
  tab.store(:local, "course", "from a later version")
  wait(1s)
  expect is_at(tab, "Tee", 53.0, 90.0) and not tab.is_visible(unreadable)
  tab.reload()
  expect tab.is_visible(unreadable) and tab.stored(:local, "course") == "from a later version"
}

test "work goes on when the browser's storage is full" {
  tab = open_tab("/")
  tab.set_storage_full(true)
  tab.press_in("Tee", "right")
  expect is_at(tab, "Tee", 53.0, 90.0)
}

test "opening holes leaves an unreadable save alone, and the first change replaces it" {
  tab = open_with_save("from a later version")
  for hole in ["2 Horseshoe", "3 Keyhole"] { tab.click(hole) }
  expect is_at(tab, "Tee", 48.0, 72.0) and tab.stored(:local, "course") == "from a later version"
  tab.press_in("Tee", "right")
  tab.reload()
  expect is_at(tab, "Tee", 49.0, 72.0) and not tab.is_visible(unreadable)
}

test "so does opening a link, which comes before the notice can be read" {
  tab = open_with_save("from a later version", address: link_to(Hole(:lane)))
  expect tab.is_visible(unreadable) and is_at(tab, "Tee", 60.0, 72.0)
  expect tab.stored(:local, "course") == "from a later version"
  tab.press_in("Tee", "right")
  tab.reload()
  expect is_at(tab, "Tee", 61.0, 72.0)
}

// Rainbow's tee is at 53 in the tab that this returns, and there's room to save again.
fn open_with_unsaved_tee() -> BrowserTab {
  tab = open_tab("/")
  tab.set_storage_full(true)
  tab.press_in("Tee", "right")
  tab.set_storage_full(false)
  tab
}

test "a tab that couldn't save takes another's change, and says what it dropped" {
  set_time_limit(120s)
  (first, second) = (open_with_unsaved_tee(), open_tab("/"))
  second.click("2 Horseshoe")
  second.press_in("Cup", "down")

  // The notice has to be there when the volunteer comes back to this tab.
  wait(60s)
  first.click("3 Keyhole")
  expect first.is_visible(dropped) and first.is_disabled("Undo") and not second.is_visible(dropped)
  for _ in 0..2 {
    for tab in [first, second] {
      tab.click("2 Horseshoe")
      expect is_at(tab, "Cup", 132.0, 37.0)
      tab.click("1 Rainbow")
      expect is_at(tab, "Tee", 52.0, 90.0)
      tab.reload()
    }
  }
}

test "on a phone, that notice isn't covered by the one of the failed save, and it's not printed" {
  set_time_limit(120s)
  (first, second) = (open_with_unsaved_tee(), open_tab("/"))
  first.resize(360, 740)
  second.press_in("Cup", "down")
  wait(1s)
  toast = css("[data-kind='warning']")
  (upper, lower) = (first.bounding_box(toast), first.bounding_box(css("#notices")))
  expect first.is_visible(dropped) and upper.y + upper.height <= lower.y
  first.set_printing(true)
  expect not first.is_visible(dropped)
}

test "a tab with nothing unsaved takes another's change without a word" {
  (first, second) = (open_tab("/"), open_tab("/"))
  for y in [89.0, 90.0] {
    second.press_in("Cup", "down")
    wait(1s)
    expect is_at(first, "Cup", 236.0, y) and not first.is_visible(dropped)
    first.set_storage_full(true)
    for hole in ["2 Horseshoe", "1 Rainbow"] { first.click(hole) }
    first.set_storage_full(false)
  }
}

test "a tab that couldn't save keeps its work if another only opens a hole, and saves it later" {
  (first, second) = (open_with_unsaved_tee(), open_tab("/"))
  second.click("2 Horseshoe")
  wait(1s)
  expect is_at(first, "Tee", 53.0, 90.0) and not first.is_visible(dropped)
  first.press_in("Tee", "right")
  first.reload()
  expect is_at(first, "Tee", 54.0, 90.0)
}

test "a change gives way to a save that this tab slept through, and isn't said to be made" {
  tab = open_tab("/")
  var theirs = Course.sample()
  theirs.holes[0].layout.rails = []
  save_elsewhere(tab, theirs, is_heard: false)
  if each(true, false) {
    tab.click("Add a rail")
  } else {
    from_menu(tab, "This hole", "Delete this hole")
  }

  expect tab.is_visible(dropped) and saved_course(tab)?.holes == theirs.holes
  expect tab.is_disabled("Undo") and tab.count(css("#inspector h2")) == 0
  expect not tab.is_visible("Rainbow was deleted. Undo brings it back.")
}

test "ticks and figures go between tabs as holes do" {
  set_time_limit(120s)
  (first, second) = (open_tab("/"), open_tab("/"))
  enter(second, "Board length", "16")
  wait(1s)
  first.click("2 Horseshoe")
  for _ in 0..2 {
    for tab in [first, second] {
      expect board_count(tab) == 13 and not tab.is_visible(dropped)
      tab.reload()
    }
  }

  first.set_storage_full(true)
  enter(first, "Spare", "0")
  first.set_storage_full(false)
  expect first.value("Spare") == "0"
  second.click("Hole 3, Keyhole")
  wait(1s)
  expect first.is_visible(dropped) and first.is_disabled("Undo")
  expect first.value("Spare") == "2" and not first.is_checked("Hole 3, Keyhole")
}

test "a figure that this tab slept through isn't saved over, whatever it does next" {
  tab = open_tab("/")
  var theirs = Course.sample()
  theirs.lumber.spare_inches = 5
  save_elsewhere(tab, theirs, is_heard: false)
  (target, is_change) = each(("2 Horseshoe", false), ("Hole 3, Keyhole", true))
  tab.click(target)
  expect (try saved_course(tab)).has_same_work(theirs) and tab.is_visible(dropped) == is_change
  expect tab.value("Spare") == "5" and tab.is_checked("Hole 3, Keyhole")
}

// The page saved this before it had a lumber order. It's the sample, with Rainbow's tee moved.
const old_course: [u8] = embed "old_course.json"

test "an earlier course opens with every hole ticked, and a link carries nothing of the order" {
  set_time_limit(120s)
  tab = open_with_save(old_course.utf8_lossy())
  expect tab.count(css("[data-kind]")) == 0 and is_at(tab, "Tee", 53.0, 90.0)
  expect tab.count(css(".ticks :checked")) == 3 and board_count(tab) == 16

  tab.click("Hole 3, Keyhole")
  enter(tab, "Board length", "16")
  tab.click("3 Keyhole")
  link = try copy_link(tab)
  tab.visit(link)
  expect holes(tab).size == 3 and not tab.is_checked("Hole 3, Keyhole")
  expect tab.count(css(".ticks :checked")) == 2

  fresh = open_tab(link, browser: "fresh")
  expect purchases(fresh)[1..3] == ["16", "12 ft"]
  expect fresh.is_visible("Build sheet for hole 3, Keyhole")
}

// The page saved this before it had trims. Rainbow is unticked, and boards are 16 feet at $21.50.
const untrimmed_course: [u8] = embed "untrimmed_course.json"

test "an earlier course opens with no trim, and a trim goes between tabs but not in a link" {
  set_time_limit(120s)
  first = open_with_save(untrimmed_course.utf8_lossy())
  expect first.count(css("[data-kind]")) == 0 and first.value("End trim") == "0"
  expect purchases(first)[1..4] == ["9", "16 ft", "$193.50"]

  second = open_tab("/")
  enter(second, "End trim", "2")
  wait(1s)
  first.click("2 Horseshoe")
  for _ in 0..2 {
    for tab in [first, second] {
      expect board_count(tab) == 10 and not tab.is_visible(dropped)
      tab.reload()
    }
  }

  first.click("3 Keyhole")
  fresh = open_tab(try copy_link(first), browser: "fresh")
  expect fresh.is_visible("Build sheet for hole 3, Keyhole")
  expect fresh.value("End trim") == "0" and board_count(fresh) == 16
}

test "a trim that couldn't be saved gives way to another tab's" {
  (first, second) = (open_tab("/"), open_tab("/"))
  first.set_storage_full(true)
  enter(first, "End trim", "5")
  first.set_storage_full(false)
  expect first.value("End trim") == "5"
  enter(second, "End trim", "1")
  wait(1s)
  expect first.value("End trim") == "1" and first.is_visible(dropped) and first.is_disabled("Undo")
}

// Saves a move of one hole's cup to the right, as a third tab would.
fn move_cup_elsewhere(tab: BrowserTab, hole: Int, is_heard: Bool) {
  var course = saved_course(tab) else return
  course.holes[hole].layout.cup.x += 1
  save_elsewhere(tab, course, is_heard: is_heard)
}

// In these sessions, tees and cups only ever go right, and the price only goes up. So one that's
// further left, or lower, has lost a change.
fn has_work_of(course: Course, earlier: Course) -> Bool {
  if course.lumber.supply(24).price < earlier.lumber.supply(24).price { return false }
  earlier.holes.size.all_below(i => {
    (now, then) = (course.holes[i].layout, earlier.holes[i].layout)
    now.tee.x >= then.tee.x and now.cup.x >= then.cup.x
  })
}

type Step =
  | move
  | raise_price
  | open
  | undo_and_redo
  | fill_or_empty
  | third_tab
  | unheard_tab
  | garble
  | reload

const steps: List<Step> =
  Step.all + [:move, :move, :move, :raise_price, :open, :open, :open, :fill_or_empty]

test "no saved work is lost, in long sessions of two tabs, failed saves and missed ones" {
  set_time_limit(240s)
  var dice = random.new(each(1..=4)), is_full = false
  tabs = [open_tab("/"), open_tab("/")]
  tabs[0].press_in("Tee", "right")
  for _ in 0..46 {
    wait(1s)
    (tab, step, hole) = (tabs[dice.below(2)], steps[dice.below(steps.size)], dice.below(3))
    before = saved_course(tab)
    match step {
      :move => tab.press_in("Tee", "shift+right")
      :raise_price =>
        enter(tab, "Price per board", "{1.0 + try tab.value("Price per board").to_float()}")
      :open => tab.click(holes(tab)[hole])
      :undo_and_redo => for key in ["ctrl+z", "ctrl+shift+z"] { tab.press_in("Tee", key) }
      :fill_or_empty => {
        is_full = not is_full
        for each_tab in tabs { each_tab.set_storage_full(is_full) }
      }
      :third_tab | :unheard_tab => move_cup_elsewhere(tab, hole, step is :third_tab)
      :garble => tab.store(:local, "course", "from a later version")
      :reload => tab.reload()
    }

    wait(1s)
    if before is some(earlier) and step is not :garble {
      expect has_work_of(try saved_course(tab), earlier)
    } else if step is not (:move | :raise_price | :undo_and_redo) {
      expect tab.stored(:local, "course") == "from a later version"
    }

    // Saving nothing would lose no saved work either.
    if step is :move and not is_full {
      Spot { x, y } = (try saved_course(tab)).open_hole().layout.tee
      expect is_at(tab, "Tee", F64(x) / 4.0, F64(y) / 4.0)
    } else if step is :raise_price and not is_full {
      expect tab.value("Price per board") == "{(try saved_course(tab)).lumber.supply(24).price}"
    }
  }
}
