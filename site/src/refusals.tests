// An entry that a field doesn't allow is refused with the field's range, and changes nothing.
import test_tabs { BrowserTab, css, open_tab, wait }
import ./page_helpers { board_count, enter, open_with_trims, purchases, saved_course, score }

with test_tabs

// These are written out, and not taken from the code.
table advice(field: Str) -> Str {
  "Carpet roll"         => "Enter from 3 to 20 feet, to one decimal place."
  "Rail rebound"        => "Enter a whole number from 10 to 95."
  "Rail drag"           => "Enter a whole number from 0 to 60."
  "Tightest bend"       => "Enter a whole number from 1 to 600."
  "From left"           => "Enter from 0 to 288 inches."
  "From top"            => "Enter from 0 to 144 inches."
  "Bow"                 => "Enter from -288 to 288 inches."
  "Board length"        => "Enter from 4 to 24 whole feet."
  "Price per board"     => "Enter from $0 to $999.99, in whole cents."
  "End trim" or "Spare" => "Enter from 0 to 6 whole inches."
  "Saw kerf"            => "Enter from 0 to ½ inch in eighths: 0, 0.125, 0.25, 0.375 or 0.5."
  else                  => panic("there's no such field")
}

fn refusals(tab: BrowserTab, field: Str) -> List<Text> {
  tab.texts(css("[data-kind]")).filter(notice => notice.starts_with("{field}: "))
}

// Ends the entry with `key`, and then waits for the notice to go.
fn expect_refused(tab: BrowserTab, field: Str, text: Str, key: Str = "enter") {
  (shown, saved) = (tab.value(field), saved_course(tab))
  expect refusals(tab, field).is_empty()
  tab.type(field, text)
  tab.press(key)
  expect refusals(tab, field).size == 1 and tab.is_visible("{field}: {advice(field)}")
  expect tab.value(field) == shown and saved_course(tab) == saved
  wait(10s)
}

test "an entry that's missing, out of range, too fine, or not a plain decimal changes nothing" {
  set_time_limit(120s)
  (knob, field, kept, entries): (Text, Text, Text, List<Text>) = each(
    ("Tee", "Carpet roll", "10.0", ["", "-1", "25", "999", "1,5"]),
    ("Tee", "Rail rebound", "70", ["", "-1", "999"]),
    ("Tee", "Rail drag", "10", ["", "-1", "61", "999"]),
    ("Tee", "Tightest bend", "24", ["", "-1", "0", "999", "4'", "2'6"]),
    ("Tee", "From left", "52", ["5'6"]),
    ("Cup", "From left", "236", ["999"]),
    ("Rail A bend", "Bow", "60", ["1/2", "2 1/2"]),
    ("Tee", "Board length", "12", ["25", "10.5"]),
    ("Tee", "Price per board", "0.00", ["1000", "9,50"]),
    ("Tee", "Saw kerf", "0.125", ["0.1"]),
    ("Tee", "Spare", "2", ["", "7"]),
  )

  tab = open_tab("/")
  tab.focus(knob)
  for text in entries {
    expect_refused(tab, field, text)
    expect tab.value(field) == kept and tab.is_disabled("Undo")
    expect score(tab)[2] == "336 of 36,000"
    expect board_count(tab) == 16 and purchases(tab).last() == "$0.00"
  }
}

test "every field takes both ends of its range, and gives them for any figure beyond" {
  set_time_limit(120s)
  (knob, field, least, most) = each(
    ("Tee", "Carpet roll", 3, 20),
    ("Tee", "Rail rebound", 10, 95),
    ("Tee", "Rail drag", 0, 60),
    ("Tee", "Tightest bend", 1, 600),
    ("Tee", "From left", 0, 288),
    ("Cup", "From top", 0, 144),
    ("Stake 5", "From left", 0, 288),
    ("Rail E bend", "Bow", -288, 288),
  )

  // The new rail is short and joins no other, so nothing but its range refuses a figure.
  tab = open_tab("/")
  tab.click("Add a rail")
  tab.focus(knob)
  for text in ["{least - 1}", "{most + 1}", "{F64(least) - 0.01}", "{most}.01", "9".repeat(30)] {
    for key in ["enter", "tab"] { expect_refused(tab, field, text, key) }
  }

  for end in [least, most] {
    earlier = saved_course(tab)
    enter(tab, field, "{end}")
    expect saved_course(tab) != earlier and refusals(tab, field).is_empty()
  }
}

test "a trim that isn't allowed is refused with its range, and one that is can be undone" {
  set_time_limit(120s)
  tab = open_with_trims(["1", "2"])
  for text in ["7", "-1", "1.5"] {
    expect_refused(tab, "End trim", text)
    expect tab.value("End trim") == "2" and board_count(tab) == 10
  }

  tab.click("Undo")
  expect tab.value("End trim") == "1" and board_count(tab) == 9
  expect tab.is_visible("Build sheet for hole 2, Horseshoe")
  tab.click("Redo")
  tab.reload()
  expect tab.value("End trim") == "2" and board_count(tab) == 10
}
