// The arrows, Delete and Backspace change only what the volunteer can see.
import test_tabs { BrowserTab, css, open_tab }
import ./page_helpers { score, scroll_to, scrolled }

with test_tabs

fn rail_a_length(tab: BrowserTab) -> Text { tab.texts(css(".cuts tbody strong"))[0] }

test "Backspace and Delete in the lumber order remove no rail" {
  set_time_limit(120s)
  tab = open_tab("/")
  tab.click("Rail A bend")
  tab.click("Lumber order")
  tab.press("backspace")
  tab.press_in("Hole 3, Keyhole", "delete")
  expect tab.count(css("#plan .rail")) == 4 and tab.is_disabled("Undo")
  expect tab.is_visible("Total: 16 boards, for 23 pieces")
}

test "Down scrolls the page while the plan is off the screen, and bends the rail once it's back" {
  set_time_limit(120s)
  tab = open_tab("/")
  tab.click("Rail A bend")
  scroll_to(tab, 700.0)
  for _ in 0..10 { tab.press("down") }
  tab.press("delete")
  expect scrolled(tab) > 700.0
  expect score(tab)[..3] == ["Friendly", "9.75°", "336 of 36,000"]
  expect rail_a_length(tab) == `23' 5⅝"`

  scroll_to(tab, 0.0)
  tab.click("Rail A bend")
  for _ in 0..10 { tab.press("down") }
  expect tab.value("Bow") == "50" and rail_a_length(tab) == `22' 6½"`
  expect score(tab)[0] == "Tough" and score(tab)[2] == "81 of 36,000"
}
