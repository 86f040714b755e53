// A finger on the plan never moves the page, and never leaves it stuck there.
import test_tabs { BrowserTab, css, open_blank_tab, wait }
import ./page_helpers { is_at, scroll_to, scrolled }

with test_tabs

fn open_phone(width: Int, height: Int) -> BrowserTab {
  tab = open_blank_tab()
  tab.add_touch_screen()
  tab.resize(width, height)
  tab.visit("/")
  tab
}

// These two take places in the window, in pixels.
fn touch(tab: BrowserTab, x: F64, y: F64) { tab.finger_down(css("html"), x, y + scrolled(tab)) }

fn slide(tab: BrowserTab, x: F64, y: F64) { tab.finger_move(css("html"), x, y + scrolled(tab)) }

fn middle(tab: BrowserTab, target: Str) -> (F64, F64) {
  box = tab.bounding_box(target)
  (box.x + box.width / 2.0, box.y + box.height / 2.0)
}

fn swipe(tab: BrowserTab, x: F64, from: F64, to: F64) {
  touch(tab, x, from)
  slide(tab, x, to)
  tab.finger_up()
}

test "a sideways phone holds still for a tap or a drag, and swipes get to the rating and Undo" {
  set_time_limit(120s)
  (width, height) = each((844, 390), (740, 360), (667, 375))
  tab = open_phone(width, height)
  touch(tab, F64(width) / 2.0, tab.bounding_box(css("#plan")).y + 100.0)
  tab.finger_up()
  wait(1s)
  expect scrolled(tab) == 0.0

  (x, y) = middle(tab, "Rail A bend")
  touch(tab, x, y)
  slide(tab, x, y + 40.0)
  tab.finger_up()
  expect scrolled(tab) == 0.0 and middle(tab, "Rail A bend").1.is_near(y + 40.0, 1.0)
  tab.click("Undo")

  // The thumb is at the side of the screen.
  scroll_to(tab, tab.bounding_box(css("#plan")).y)
  (low, high) = (F64(height) - 60.0, 60.0)
  for _ in 0..3 { swipe(tab, 30.0, low, high) }
  expect middle(tab, css("#scorecard")).1 < F64(height)
  for _ in 0..5 { swipe(tab, 30.0, high, low) }
  expect tab.bounding_box("Undo").y >= 0.0
  expect tab.is_disabled("Undo") and is_at(tab, "Rail A bend", 144.0, 14.0)
}

// The smallest and the largest, both ways up, and with the browser's bars taking some of the
// height.
const phones = [
  (320, 480), (390, 800), (480, 320), (568, 270), (667, 320), (844, 340), (896, 414), (932, 430),
  (882, 590),
]

test "on any phone, wherever the page is, a touch doesn't move it and a knob follows the finger" {
  set_time_limit(240s)
  (width, height) = each(phones)
  tab = open_phone(width, height)
  (x, y) = middle(tab, "Rail C bend")

  // The knob is at the bottom of the screen, in the middle, at the top, and then far above it,
  // where only a plan that stays in sight can be touched.
  for depth in [y - F64(height) + 50.0, y - F64(height) / 2.0, y - 20.0, 700.0] {
    scroll_to(tab, max(depth, 0.0))
    (plan, from) = (tab.bounding_box(css("#plan")), middle(tab, "Rail C bend").1)
    if from < 0.0 { continue }
    touch(tab, x, from)
    slide(tab, x, from + 15.0)
    wait(1s)
    expect middle(tab, "Rail C bend").1.is_near(from + 15.0, 1.0)
    slide(tab, x, from)
    tab.finger_up()
    expect tab.bounding_box(css("#plan")) == plan and is_at(tab, "Rail C bend", 144.0, 74.0)
  }
}

// The middle of the widest part of the screen that's above, below or beside the plan, and its
// width.
fn clear_place(tab: BrowserTab, width: F64, height: F64) -> (F64, F64, F64) {
  plan = tab.bounding_box(css("#plan-frame"))
  (above, below) = (plan.y.clamp(0.0, height), (height - plan.y - plan.height).clamp(0.0, height))
  places = [
    (width / 2.0, above / 2.0, above),
    (width / 2.0, height - below / 2.0, below),
    (plan.x / 2.0, height / 2.0, plan.x),
  ]
  places.max_by(place => Int(place.2)) else panic("there are three")
}

test "on any phone, wherever the page is, there's room for a thumb to swipe it up or down" {
  set_time_limit(240s)
  (width, height) = each(phones)
  tab = open_phone(width, height)
  tab.click("Zoom in")
  wait(1s)
  scroll_to(tab, 0.0)
  plan = tab.bounding_box(css("#plan-frame"))
  centered = plan.y + (plan.height - F64(height)) / 2.0
  for depth in [plan.y, max(centered, 10.0), 700.0] {
    for distance in [-40.0, 40.0] {
      scroll_to(tab, depth)
      (x, y, room) = clear_place(tab, F64(width), F64(height))
      expect room >= 44.0
      swipe(tab, x, y + distance / 2.0, y - distance / 2.0)
      expect (scrolled(tab) - depth.round()) * distance > 0.0
    }
  }

  // The plan leaves room to read the rating, too.
  scroll_to(tab, scrolled(tab) + middle(tab, css("#scorecard")).1 - F64(height) + 120.0)
  rating = tab.bounding_box(css("#scorecard h2"))
  expect rating.y >= 0.0 and not rating.overlaps(tab.bounding_box(css("#plan-frame")))
  expect tab.is_disabled("Undo")
}
