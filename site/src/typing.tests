// A figure is taken as the number that was typed, or else it's refused.
import test_tabs { css, open_tab, wait }
import ./page_helpers { enter, purchases, score }

with test_tabs

test "feet and inches, fractions and commas are refused with the field's range" {
  set_time_limit(120s)
  tab = open_tab("/")
  for (knob, field, text, kept, allowed) in [
    ("Tee", "From left", "5'6", "52", "Enter from 0 to 288 inches."),
    ("Rail A bend", "Bow", "1/2", "60", "Enter from -288 to 288 inches."),
    ("Rail A bend", "Bow", "2 1/2", "60", "Enter from -288 to 288 inches."),
    ("Tee", "Tightest bend", "4'", "24", "Enter a whole number from 1 to 600."),
    ("Tee", "Tightest bend", "2'6", "24", "Enter a whole number from 1 to 600."),
    ("Tee", "Carpet roll", "1,5", "10.0", "Enter from 3 to 20 feet, to one decimal place."),
    ("Tee", "Price per board", "9,50", "0.00", "Enter from $0 to $999.99, in whole cents."),
  ] {
    tab.focus(knob)
    enter(tab, field, text)
    expect tab.value(field) == kept and tab.is_disabled("Undo")
    expect tab.is_visible("{field}: {allowed}")
    wait(10s)
  }

  expect purchases(tab).last() == "$0.00"
}

test "a figure may have its own mark, and Up still steps one" {
  set_time_limit(120s)
  tab = open_tab("/")
  enter(tab, "Price per board", "$9.50")
  expect purchases(tab).last() == "$152.00"
  tab.focus("Tee")
  enter(tab, "From left", `66"`)
  expect score(tab)[..3] == ["Friendly", "7°", "299 of 36,000"]
  tab.press_in("Board length", "up")
  expect tab.value("Board length") == "13"
  enter(tab, "Tightest bend", "48")
  expect tab.texts(css("#plan .unbuildable text")) == ["B", "D"]
}
