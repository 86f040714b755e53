// What a figure's field shows, and how it takes what's typed or stepped.
import test_tabs { BrowserTab, css, open_tab }
import ./page_helpers { enter, purchases, score }

with test_tabs

test "a figure may have its own mark, and Up still steps one" {
  set_time_limit(120s)
  tab = open_tab("/")
  enter(tab, "Price per board", "$9.50")
  expect purchases(tab).last() == "$152.00"
  tab.focus("Tee")
  enter(tab, "From left", `66"`)
  expect score(tab)[..3] == ["Friendly", "7°", "299 of 36,000"]
  tab.press_in("Board length", "up")
  expect tab.value("Board length") == "13"
  enter(tab, "Tightest bend", "48")
  expect tab.texts(css("#plan .unbuildable text")) == ["B", "D"]
}

test "every field takes its own mark and no other, whether it's typed or pasted" {
  set_time_limit(240s)
  (knob, field, number, marked) = each(
    ("Tee", "Carpet roll", "12.0", "12'"),
    ("Tee", "Rail rebound", "55", "55%"),
    ("Tee", "Rail drag", "12", "12%"),
    ("Tee", "Tightest bend", "12", `12"`),
    ("Tee", "From left", "60", `60"`),
    ("Tee", "From top", "100", `100"`),
    ("Rail A bend", "Bow", "55", `55"`),
    ("Tee", "Board length", "16", "16'"),
    ("Tee", "Price per board", "12.50", "$12.50"),
    ("Tee", "End trim", "3", `3"`),
    ("Tee", "Saw kerf", "0.25", `.25"`),
    ("Tee", "Spare", "3", `3"`),
  )

  tab = open_tab("/")
  tab.focus(knob)
  kept = tab.value(field)
  digits = marked.trim_chars(ascii_set(`$%'"`))
  entries: List<Text> = [
    "${digits}", "{digits}%", "{digits}'", "{digits}\"", "{digits} in", "{digits}½", "{digits}e0",
    "0,{digits}", "0 {digits}", "0/{digits}",
  ]
  for is_pasted in [false, true] {
    for text in entries.filter(it => it != marked) + [" {marked} "] {
      tab.type(field, if is_pasted { "" } else { text })
      if is_pasted { tab.paste(field, text) }
      tab.press("enter")
      is_taken = text.trim() == marked
      expect tab.value(field) == if is_taken { number } else { kept }
      expect tab.is_enabled("Undo") == is_taken
    }

    tab.click("Undo")
  }
}

test "Up and Down step a figure from what its field shows, and no further than its range" {
  set_time_limit(120s)
  tab = open_tab("/")
  tab.focus("Tee")
  for (field, typed, key, expected) in [
    ("Carpet roll", "10.2", "up", "10.3"),
    ("Rail rebound", "70", "down", "69"),
    ("From left", "52.25", "up", "53.25"),
    ("Price per board", "0.56", "up", "0.57"),
    ("Saw kerf", "0.125", "up", "0.25"),
    ("Board length", "11", "up", "12"),
    ("Spare", "6", "up", "2"),
    ("End trim", "0", "down", "0"),
    ("Rail drag", "20%", "up", "21"),
    ("From top", "5'6", "up", "90"),
  ] {
    tab.type(field, typed)
    tab.press(key)
    expect tab.value(field) == expected
    tab.press("tab")
    expect tab.value(field) == expected
  }

  expect tab.is_visible("From top: Enter from 0 to 144 inches.")
}

test "Ctrl+Up leaves a figure as it is, and Shift+Up steps it" {
  tab = open_tab("/")
  tab.press_in("Board length", "ctrl+up")
  expect tab.value("Board length") == "12" and tab.is_disabled("Undo")
  tab.press("shift+up")
  expect tab.value("Board length") == "13"
}

// The words that are shown round a field.
fn caption(tab: BrowserTab, field: Str) -> Text {
  tab.texts(css("label:has(input[aria-label='{field}'])")).join("").words().list().join(" ")
}

test "each field shows its label, any hint, and its unit" {
  set_time_limit(120s)
  tab = open_tab("/")
  for (knob, field, rest) in [
    ("Tee", "Carpet roll", "How far a ball runs off a ramp that's 10 inches high ft"),
    ("Tee", "Rail rebound", "The speed that it keeps after a head-on hit %"),
    ("Tee", "Rail drag", "The speed that it loses riding round a quarter turn %"),
    ("Tee", "Tightest bend", "The smallest radius. Try an offcut before you buy. in"),
    ("Tee", "From left", "in"),
    ("Tee", "From top", "in"),
    ("Rail A bend", "Bow", "in"),
    ("Tee", "Board length", "ft"),
    ("Tee", "Price per board", "$"),
    ("Tee", "End trim", "Off each end, with its saw cut in"),
    ("Tee", "Saw kerf", "What a cut takes away. ⅛ is 0.125. in"),
    ("Tee", "Spare", "Left on each rail for fitting its joints in"),
  ] {
    tab.focus(knob)
    expect caption(tab, field) == "{field} {rest}"
  }
}

test "a place or a bow goes to the nearest quarter inch, and a bow to a half circle, unremarked" {
  tab = open_tab("/")
  tab.focus("Tee")
  for (typed, shown) in [("52.1", "52"), ("52.125", "52.25")] {
    enter(tab, "From left", typed)
    expect tab.value("From left") == shown
  }

  tab.focus("Rail C bend")
  enter(tab, "Bow", "-100")
  expect tab.value("Bow") == "-74"
  expect tab.texts(css("#inspector .facts span")) == [`19' 4½" long`, `6' 2" radius`]
  expect tab.texts(css(".cuts tbody :is(th, td)"))[14..20]
    == ["C", "3 to 4", `19' 4½"`, `12' 4"`, `74"`, `6' 2"`]
  expect tab.count(css("[data-kind]")) == 0
}
