// A finger on the plan never moves the page, and never leaves it stuck there.
import test_tabs { BrowserTab, css, open_blank_tab, wait }
import ./page_helpers { is_at, scroll_to, scrolled }

with test_tabs

fn open_phone(width: Int, height: Int) -> BrowserTab {
  tab = open_blank_tab()
  tab.add_touch_screen()
  tab.resize(width, height)
  tab.visit("/")
  tab
}

// These two take places in the window, in pixels.
fn touch(tab: BrowserTab, x: F64, y: F64) { tab.finger_down(css("html"), x, y + scrolled(tab)) }

fn slide(tab: BrowserTab, x: F64, y: F64) { tab.finger_move(css("html"), x, y + scrolled(tab)) }

fn middle(tab: BrowserTab, target: Str) -> (F64, F64) {
  box = tab.bounding_box(target)
  (box.x + box.width / 2.0, box.y + box.height / 2.0)
}

fn swipe(tab: BrowserTab, x: F64, from: F64, to: F64) {
  touch(tab, x, from)
  slide(tab, x, to)
  tab.finger_up()
}

test "a sideways phone holds still for a tap or a drag, and swipes get to the rating and Undo" {
  set_time_limit(120s)
  (width, height) = each((844, 390), (740, 360), (667, 375))
  tab = open_phone(width, height)
  touch(tab, F64(width) / 2.0, tab.bounding_box(css("#plan")).y + 100.0)
  tab.finger_up()
  wait(1s)
  expect scrolled(tab) == 0.0

  (x, y) = middle(tab, "Rail A bend")
  touch(tab, x, y)
  slide(tab, x, y + 40.0)
  tab.finger_up()
  expect scrolled(tab) == 0.0 and middle(tab, "Rail A bend").1.is_near(y + 40.0, 1.0)
  tab.click("Undo")

  // The thumb is at the side of the screen.
  scroll_to(tab, tab.bounding_box(css("#plan")).y)
  (low, high) = (F64(height) - 60.0, 60.0)
  for _ in 0..3 { swipe(tab, 30.0, low, high) }
  expect middle(tab, css("#scorecard")).1 < F64(height)
  for _ in 0..5 { swipe(tab, 30.0, high, low) }
  expect tab.bounding_box("Undo").y >= 0.0
  expect tab.is_disabled("Undo") and is_at(tab, "Rail A bend", 144.0, 14.0)
}
