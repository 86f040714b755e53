// Keeping the course in the browser, and opening one that was saved earlier.
import test_tabs { css, open_tab, wait }
import ./page_helpers { board_count, enter, is_at, link_to, open_with_save, purchases }
import ./rules/course { Hole }

with test_tabs

const unreadable = "Your saved course couldn't be read, so these are the sample holes."
  + " Changing them will replace it."

test "an open course outlasts another page of the site clearing the storage" {
  tab = open_tab("/")
  tab.press_in("Tee", "right")
  tab.store(:local, "course", none)
  wait(1s)
  expect is_at(tab, "Tee", 53.0, 90.0) and tab.is_enabled("Undo")
  tab.reload()
  expect is_at(tab, "Tee", 53.0, 90.0)
}

test "a saved course that can't be read is left alone, and the page says so" {
  tab = open_tab("/")
  tab.press_in("Tee", "right")
  tab.store(:local, "course", "from a later version")
  wait(1s)
  expect is_at(tab, "Tee", 53.0, 90.0) and not tab.is_visible(unreadable)
  tab.reload()
  expect tab.is_visible(unreadable) and tab.stored(:local, "course") == "from a later version"
}

test "work goes on when the browser's storage is full" {
  tab = open_tab("/")
  tab.set_storage_full(true)
  tab.press_in("Tee", "right")
  expect is_at(tab, "Tee", 53.0, 90.0)
}

test "opening holes leaves an unreadable save alone, and the first change replaces it" {
  tab = open_with_save("from a later version")
  for hole in ["2 Horseshoe", "3 Keyhole"] { tab.click(hole) }
  expect is_at(tab, "Tee", 48.0, 72.0) and tab.stored(:local, "course") == "from a later version"
  tab.press_in("Tee", "right")
  tab.reload()
  expect is_at(tab, "Tee", 49.0, 72.0) and not tab.is_visible(unreadable)
}

test "so does opening a link, which comes before the notice can be read" {
  tab = open_with_save("from a later version", address: link_to(Hole(:lane)))
  expect tab.is_visible(unreadable) and is_at(tab, "Tee", 60.0, 72.0)
  expect tab.stored(:local, "course") == "from a later version"
  tab.press_in("Tee", "right")
  tab.reload()
  expect is_at(tab, "Tee", 61.0, 72.0)
}

// The page saved this before it had a lumber order. It's the sample, with Rainbow's tee moved.
const old_course: [u8] = embed "old_course.json"

test "an earlier course opens with every hole ticked" {
  tab = open_with_save(old_course.utf8_lossy())
  expect tab.count(css("[data-kind]")) == 0 and is_at(tab, "Tee", 53.0, 90.0)
  expect tab.count(css(".ticks :checked")) == 3 and board_count(tab) == 16
}

// The page saved this before it had trims. Rainbow is unticked, and boards are 16 feet at $21.50.
const untrimmed_course: [u8] = embed "untrimmed_course.json"

test "an earlier course opens with no trim" {
  tab = open_with_save(untrimmed_course.utf8_lossy())
  expect tab.count(css("[data-kind]")) == 0 and tab.value("End trim") == "0"
  expect purchases(tab)[1..4] == ["9", "16 ft", "$193.50"]
}

test "a tab that opened an earlier course takes another's change to it" {
  set_time_limit(120s)
  (first, second) = (open_with_save(untrimmed_course.utf8_lossy()), open_tab("/"))
  enter(second, "End trim", "2")
  wait(1s)
  first.click("2 Horseshoe")
  expect board_count(first) == 10 and first.count(css("[data-kind]")) == 0
}
