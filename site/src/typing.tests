// A figure is taken as the number that was typed, or else it's refused.
import test_tabs { css, open_tab, wait }
import ./page_helpers { enter, purchases, score }

with test_tabs

test "feet and inches, fractions and commas are refused with the field's range" {
  set_time_limit(120s)
  tab = open_tab("/")
  for (knob, field, text, kept, allowed) in [
    ("Tee", "From left", "5'6", "52", "Enter from 0 to 288 inches."),
    ("Rail A bend", "Bow", "1/2", "60", "Enter from -288 to 288 inches."),
    ("Rail A bend", "Bow", "2 1/2", "60", "Enter from -288 to 288 inches."),
    ("Tee", "Tightest bend", "4'", "24", "Enter a whole number from 1 to 600."),
    ("Tee", "Tightest bend", "2'6", "24", "Enter a whole number from 1 to 600."),
    ("Tee", "Carpet roll", "1,5", "10.0", "Enter from 3 to 20 feet, to one decimal place."),
    ("Tee", "Price per board", "9,50", "0.00", "Enter from $0 to $999.99, in whole cents."),
  ] {
    tab.focus(knob)
    enter(tab, field, text)
    expect tab.value(field) == kept and tab.is_disabled("Undo")
    expect tab.is_visible("{field}: {allowed}")
    wait(10s)
  }

  expect purchases(tab).last() == "$0.00"
}

test "a figure may have its own mark, and Up still steps one" {
  set_time_limit(120s)
  tab = open_tab("/")
  enter(tab, "Price per board", "$9.50")
  expect purchases(tab).last() == "$152.00"
  tab.focus("Tee")
  enter(tab, "From left", `66"`)
  expect score(tab)[..3] == ["Friendly", "7°", "299 of 36,000"]
  tab.press_in("Board length", "up")
  expect tab.value("Board length") == "13"
  enter(tab, "Tightest bend", "48")
  expect tab.texts(css("#plan .unbuildable text")) == ["B", "D"]
}

test "every field takes its own mark and no other, whether it's typed or pasted" {
  set_time_limit(240s)
  (knob, field, number, marked) = each(
    ("Tee", "Carpet roll", "12.0", "12'"),
    ("Tee", "Rail rebound", "55", "55%"),
    ("Tee", "Rail drag", "12", "12%"),
    ("Tee", "Tightest bend", "12", `12"`),
    ("Tee", "From left", "60", `60"`),
    ("Tee", "From top", "100", `100"`),
    ("Rail A bend", "Bow", "55", `55"`),
    ("Tee", "Board length", "16", "16'"),
    ("Tee", "Price per board", "12.50", "$12.50"),
    ("Tee", "End trim", "3", `3"`),
    ("Tee", "Saw kerf", "0.25", `.25"`),
    ("Tee", "Spare", "3", `3"`),
  )

  tab = open_tab("/")
  tab.focus(knob)
  kept = tab.value(field)
  digits = marked.trim_chars(ascii_set(`$%'"`))
  entries: List<Text> = [
    "${digits}", "{digits}%", "{digits}'", "{digits}\"", "{digits} in", "{digits}½", "{digits}e0",
    "0,{digits}", "0 {digits}", "0/{digits}",
  ]
  for is_pasted in [false, true] {
    for text in entries.filter(it => it != marked) + [" {marked} "] {
      tab.type(field, if is_pasted { "" } else { text })
      if is_pasted { tab.paste(field, text) }
      tab.press("enter")
      is_taken = text.trim() == marked
      expect tab.value(field) == if is_taken { number } else { kept }
      expect tab.is_enabled("Undo") == is_taken
    }

    tab.click("Undo")
  }
}

test "Up and Down step a figure from what its field shows, and no further than its range" {
  set_time_limit(120s)
  tab = open_tab("/")
  tab.focus("Tee")
  for (field, typed, key, expected) in [
    ("Carpet roll", "10.2", "up", "10.3"),
    ("Rail rebound", "70", "down", "69"),
    ("From left", "52.25", "up", "53.25"),
    ("Price per board", "0.56", "up", "0.57"),
    ("Saw kerf", "0.125", "up", "0.25"),
    ("Board length", "11", "up", "12"),
    ("Spare", "6", "up", "2"),
    ("End trim", "0", "down", "0"),
    ("Rail drag", "20%", "up", "21"),
    ("From top", "5'6", "up", "90"),
  ] {
    tab.type(field, typed)
    tab.press(key)
    expect tab.value(field) == expected
    tab.press("tab")
    expect tab.value(field) == expected
  }

  expect tab.is_visible("From top: Enter from 0 to 144 inches.")
}
