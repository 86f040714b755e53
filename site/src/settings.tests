import test_tabs { BrowserTab, css, open_tab, wait }
import ./page_helpers { enter, is_at, saved_course, score }
import ./rules/layout { Layout }
import ./rules/materials { Materials }
import ./rules/patterns { Pattern }
import ./rules/survey { Survey }

with test_tabs

test "each figure that's entered reaches the fan" {
  tab = open_tab("/")
  enter(tab, "Carpet roll", "7.5")
  enter(tab, "Rail rebound", "55")
  enter(tab, "Rail drag", "20")
  materials = Materials { carpet_roll: 7.5, rebound: 55, curve_loss: 20 }
  expected = try Survey.of(Layout { ..Pattern.rainbow.layout(), materials })
  expect expected.drop_count != 336 and score(tab)[2] == "{expected.drop_count} of 36,000"
}

test "a figure that's out of range or missing changes nothing" {
  tab = open_tab("/")
  for field in ["Carpet roll", "Rail rebound", "Rail drag", "Tightest bend"] {
    for text in ["-1", "999", ""] { enter(tab, field, text) }
  }

  expect score(tab)[2] == "336 of 36,000" and tab.is_disabled("Undo")
}

test "a stiffer material marks the tight rails, until they're eased" {
  // The radii are about 154, 30.3, 92.5 and 30.3 inches.
  tab = open_tab("/")
  marked = css("#plan .unbuildable text")
  enter(tab, "Tightest bend", "30")
  expect tab.count(marked) == 0
  tab.type("Rail stock", "composite")
  expect tab.value("Tightest bend") == "144" and tab.texts(marked) == ["B", "C", "D"]
  expect tab.is_visible("Unbuildable. Rails B, C, D are bent tighter than a 144-inch radius.")

  // C's bow can be 144 - √(144² - 74²), or 20.47 inches.
  tab.click("Ease to fit")
  expect tab.count(marked) == 0 and not tab.is_visible("Ease to fit")
  expect is_at(tab, "Rail C bend", 144.0, 111.0 - 20.25) and is_at(tab, "Rail A bend", 144.0, 14.0)
}

test "a refused figure says what's allowed" {
  tab = open_tab("/")
  tab.focus("Cup")
  for (field, text, allowed) in [
    ("Carpet roll", "25", "Enter from 3 to 20 feet, to one decimal place."),
    ("Rail rebound", "999", "Enter a whole number from 10 to 95."),
    ("Rail drag", "61", "Enter a whole number from 0 to 60."),
    ("Tightest bend", "0", "Enter a whole number from 1 to 600."),
    ("From left", "999", "Enter from 0 to 288 inches."),
  ] {
    enter(tab, field, text)
    expect tab.is_visible("{field}: {allowed}") and score(tab)[2] == "336 of 36,000"
  }
}

fn refusals(tab: BrowserTab, field: Str) -> List<Text> {
  tab.texts(css("[data-kind]")).filter(notice => notice.starts_with("{field}: "))
}

test "every field takes both ends of its range, and gives them for any figure beyond" {
  set_time_limit(120s)
  (knob, field, least, most) = each(
    ("Tee", "Carpet roll", 3, 20),
    ("Tee", "Rail rebound", 10, 95),
    ("Tee", "Rail drag", 0, 60),
    ("Tee", "Tightest bend", 1, 600),
    ("Tee", "From left", 0, 288),
    ("Cup", "From top", 0, 144),
    ("Stake 5", "From left", 0, 288),
    ("Rail E bend", "Bow", -288, 288),
  )

  // The new rail is short and joins no other, so nothing but its range refuses a figure.
  tab = open_tab("/")
  tab.click("Add a rail")
  tab.focus(knob)
  before = saved_course(tab)
  for text in ["{least - 1}", "{most + 1}", "{F64(least) - 0.01}", "{most}.01", "9".repeat(30)] {
    for key in ["enter", "tab"] {
      tab.type(field, text)
      tab.press(key)
      expect refusals(tab, field).count(it => it.contains("from {least} to {most}")) == 1
      expect saved_course(tab) == before
      wait(10s)
    }
  }

  for end in [least, most] {
    earlier = saved_course(tab)
    enter(tab, field, "{end}")
    expect saved_course(tab) != earlier and refusals(tab, field).is_empty()
  }
}
