// The arrows, Delete and Backspace change only what the volunteer can see.
import test_tabs { BrowserTab, css, open_tab, wait }
import ./page_helpers { drag, score, scroll_to, scrolled }

with test_tabs

const editing_keys = ["left", "right", "up", "down", "delete", "backspace"]

fn rail_a_length(tab: BrowserTab) -> Text { tab.texts(css(".cuts tbody strong"))[0] }

test "Backspace and Delete in the lumber order remove no rail" {
  set_time_limit(120s)
  tab = open_tab("/")
  tab.click("Rail A bend")
  tab.click("Lumber order")
  tab.press("backspace")
  tab.press_in("Hole 3, Keyhole", "delete")
  expect tab.count(css("#plan .rail")) == 4 and tab.is_disabled("Undo")
  expect tab.is_visible("Total: 16 boards, for 23 pieces")
}

test "Down scrolls the page while the plan is off the screen, and bends the rail once it's back" {
  set_time_limit(120s)
  tab = open_tab("/")
  tab.click("Rail A bend")
  scroll_to(tab, 700.0)
  for _ in 0..10 { tab.press("down") }
  tab.press("delete")
  expect scrolled(tab) > 700.0
  expect score(tab)[..3] == ["Friendly", "9.75°", "336 of 36,000"]
  expect rail_a_length(tab) == `23' 5⅝"`

  scroll_to(tab, 0.0)
  tab.click("Rail A bend")
  for _ in 0..10 { tab.press("down") }
  expect tab.value("Bow") == "50" and rail_a_length(tab) == `22' 6½"`
  expect score(tab)[0] == "Tough" and score(tab)[2] == "81 of 36,000"
}

// Every kind of place where one of those keys can change a hole.
type Place = tee | cup | stake | bend | board | button | bow | from_top | material | stock

// Puts the focus there. Returns the keys that change the hole, and what has to be in sight.
fn go_to(tab: BrowserTab, place: Place) -> (List<Text>, List<Text>) {
  (keys, parts): (List<Text>, List<Text>) = match place {
    :tee => (["left", "down"], ["Tee"])
    :cup => (["right", "shift+up"], ["Cup"])
    :stake => (["down"], ["Stake 3"])
    :bend => (["down", "delete", "backspace"], ["Rail A bend"])
    :board => (["down", "delete"], [css(".grip.selected")])
    :button => (["backspace"], ["Rail B bend"])
    :bow => (["up", "down"], ["Rail A bend", "Bow"])
    :from_top => (["down"], ["Tee", "From top"])
    :material => (["up", "down"], ["Carpet roll"])
    :stock => (["down", "left"], ["Rail stock"])
  }

  if place is :board {
    scroll_to(tab, 0.0)
    drag(tab, (110.0, 80.5), (110.0, 80.5))
  } else {
    for part in parts { tab.focus(part) }
  }

  if place is :button { tab.focus("Add a rail") }
  (keys, parts)
}

fn is_on_screen(tab: BrowserTab, part: Str, height: Int) -> Bool {
  box = tab.bounding_box(part)
  box.y + box.height > 0.0 and box.y < F64(height)
}

test "wherever the page is scrolled to, a key changes a part if it's in sight, and not otherwise" {
  set_time_limit(240s)
  (place, height) = (each(Place.all), 500)
  tab = open_tab("/")
  tab.resize(1280, height)
  (keys, parts) = go_to(tab, place)

  // These are just before and just after it goes off the top of the screen.
  box = tab.bounding_box(parts[0])
  top = scrolled(tab) + box.y
  for key in keys {
    for depth in [0.0, top - 2.0, top + box.height + 2.0, 2000.0] {
      _ = go_to(tab, place)
      scroll_to(tab, depth)
      is_in_sight = parts.all(part => is_on_screen(tab, part, height))
      from = scrolled(tab)
      tab.press(key)
      expect tab.is_enabled("Undo") == is_in_sight
      if is_in_sight {
        tab.click("Undo")
      } else {
        expect key != "down" or scrolled(tab) > from
        expect key != "up" or from == 0.0 or scrolled(tab) < from
      }
    }
  }
}

test "with the focus in the sheet or the order, no key changes a hole that's in plain sight" {
  set_time_limit(240s)
  tab = open_tab("/")
  tab.resize(1280, 4000)
  tab.click("Rail A bend")
  for text in ["#sheet h2", ".cuts tbody tr:first-child strong", "#order h2", "#order .total"] {
    tab.click(css(text))
    for key in editing_keys { tab.press(key) }
    expect tab.is_disabled("Undo")
  }

  for control in ["Print this sheet", "Print the order", "Hole 3, Keyhole"] {
    for key in editing_keys { tab.press_in(control, key) }
    expect tab.is_disabled("Undo")
  }

  // The rail was there to be removed all along, and Undo and Redo still work from the order.
  tab.press_in("Add a rail", "delete")
  tab.press_in("Print the order", "ctrl+z")
  expect tab.count(css("#plan .rail")) == 4
  tab.press("ctrl+shift+z")
  expect tab.count(css("#plan .rail")) == 3
}

test "a knob that's zoomed out of the plan's frame is out of sight too" {
  set_time_limit(120s)
  tab = open_tab("/")
  tab.click("Zoom in")
  wait(1s)

  // The frame cuts this knob off, though its place is still in the window.
  tab.focus("Cup")
  expect 0.0 < tab.bounding_box("Cup").x < 1280.0 and is_on_screen(tab, "Cup", 800)
  for key in editing_keys { tab.press(key) }
  expect tab.is_disabled("Undo")
  tab.press_in("Rail C bend", "down")
  expect tab.is_enabled("Undo")

  // The arrows then scroll the page, and don't pan the plan.
  scroll_to(tab, 700.0)
  tab.press("down")
  expect scrolled(tab) > 700.0
}

test "so is a field that has gone under the plan on a narrow screen" {
  set_time_limit(120s)
  tab = open_tab("/")
  tab.resize(390, 800)
  tab.focus("Carpet roll")
  top = scrolled(tab) + tab.bounding_box("Carpet roll").y
  scroll_to(tab, top - 100.0)
  tab.press("down")
  expect tab.is_disabled("Undo")
  scroll_to(tab, top - 400.0)
  tab.press("down")
  expect tab.value("Carpet roll") == "9.9"
}

test "Backspace and Delete edit a figure only while its field is in sight" {
  set_time_limit(120s)
  (caret, key, edited) = each(("end", "backspace", "6"), ("home", "delete", "0"))
  tab = open_tab("/")
  tab.focus("Rail A bend")
  tab.press_in("Bow", caret)
  scroll_to(tab, 900.0)
  for pressed in [key, "enter"] { tab.press(pressed) }
  expect tab.value("Bow") == "60" and tab.is_disabled("Undo")

  // A figure can still be typed when there's no room on the screen for its rail too.
  scroll_to(tab, 500.0)
  for pressed in [caret, key, "enter"] { tab.press(pressed) }
  expect tab.value("Bow") == edited and tab.is_enabled("Undo")
}
