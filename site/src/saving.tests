import test_tabs { open_tab, wait }
import ./page_helpers { is_at }

with test_tabs

test "an open course outlasts another page of the site clearing the storage" {
  tab = open_tab("/")
  tab.press_in("Tee", "right")
  tab.store(:local, "course", none)
  wait(1s)
  expect is_at(tab, "Tee", 53.0, 90.0) and tab.is_enabled("Undo")
  tab.reload()
  expect is_at(tab, "Tee", 53.0, 90.0)
}

test "a saved course that can't be read is left alone, and the page says so" {
  notice = "Your saved course couldn't be read, so these are the sample holes."
  tab = open_tab("/")
  tab.press_in("Tee", "right")
  tab.store(:local, "course", "from a later version")
  wait(1s)
  expect is_at(tab, "Tee", 53.0, 90.0) and not tab.is_visible(notice)
  tab.reload()
  expect tab.is_visible(notice) and tab.stored(:local, "course") == "from a later version"
}

test "work goes on when the browser's storage is full" {
  tab = open_tab("/")
  tab.set_storage_full(true)
  tab.press_in("Tee", "right")
  expect is_at(tab, "Tee", 53.0, 90.0)
}
