import test_tabs { css, open_tab }
import ./page_helpers { drag, enter, is_at, make_ten_footer, place, score }
import ./rules/handles { knobs }
import ./rules/patterns { Pattern }

with test_tabs

const gap_warning = "There's a gap in the rails. A ball that leaves the plot is a miss."

test "with the rails gone, a ten-foot putt gets the score that's expected" {
  tab = open_tab("/")
  expect not tab.is_visible(gap_warning)
  make_ten_footer(tab)
  expect score(tab) == ["Tough", "2.25°", "22 of 36,000", "straight at the cup", "6 ft/s"]
  expect tab.is_visible(gap_warning)
}

test "a hole that can't be played says why, and shows no putts" {
  tab = open_tab("/")
  place(tab, "Tee", 144, 15)
  expect score(tab) == ["Not playable"] and tab.count(css("#plan .trails")) == 0
  expect tab.is_visible("The ball doesn't fit on the tee. Move the tee away from the rail.")
}

test "a rail is added, bent by its figure, split and removed" {
  tab = open_tab("/")
  tab.click("Add a rail")
  facts = css("#inspector :is(h2, .facts span)")
  expect tab.texts(facts) == ["Rail E", `2' 0" long`, "straight"]

  // That's a radius of 15 inches, and a length of 30 × asin(0.8).
  enter(tab, "Bow", "6")
  expect tab.texts(facts) == ["Rail E", `2' 3⅞" long`, `1' 3" radius`]
  expect tab.is_visible("Unbuildable. Rail E is bent tighter than a 24-inch radius.")
  tab.click("Split")
  expect tab.texts(css("#plan .unbuildable text")) == ["E", "F"]
  tab.focus("Rail F bend")
  tab.click("Remove")
  tab.press("delete")
  expect tab.texts(css("#plan .rail text")) == ["A", "B", "C", "D", "E"]
}

test "undoing a new rail lets go of it" {
  tab = open_tab("/")
  tab.click("Add a rail")
  tab.click("Undo")
  expect tab.count(css("#inspector h2")) == 0 and tab.count(css("#plan .rail")) == 4
}

test "a bow that would leave the plot is refused, and Backspace in its field removes no rail" {
  tab = open_tab("/")
  tab.focus("Rail A bend")
  enter(tab, "Bow", "75")
  expect tab.is_visible("That would take a rail off the plot, or make one too short.")
  expect tab.value("Bow") == "60"
  tab.press_in("Bow", "backspace")
  expect is_at(tab, "Rail A bend", 144.0, 14.0)
}

test "a rail can be split with only a keyboard" {
  tab = open_tab("/")
  tab.focus("Rail B bend")
  for key in ["enter", "tab", "enter"] { tab.press(key) }
  expect tab.texts(css("#plan .rail text")) == ["A", "B", "C", "D", "E"]
}

test "Tab gets to every knob, and Enter or Space goes from each to its own figures" {
  key = each("enter", "space")
  tab = open_tab("/")
  tab.focus("Stake 1")
  for handle in knobs(Pattern.rainbow.layout()) {
    knob = tab.name_of(css(":focus"))
    tab.press(key)
    expect tab.count(css("#inspector input:focus")) == 1
    expect tab.texts(css("#inspector h2")) == [handle.title()]
    tab.press_in(css(".knob[aria-label='{knob}']"), "tab")
  }

  expect tab.is_disabled("Undo")
}

test "a typed figure is kept when a finger taps the plan" {
  tab = open_tab("/")
  tab.focus("Tee")
  tab.type("From left", "60")
  tab.finger_down(css("#plan"), 144.0, 130.0)
  tab.finger_up()
  expect is_at(tab, "Tee", 60.0, 90.0) and tab.count(css("#inspector h2")) == 0
}

test "any typed figure is kept when a finger or a mouse goes on to drag, and so is the drag" {
  set_time_limit(120s)
  (knob, field, x, y) = each(
    ("Tee", "From left", 50.0, 90.0),
    ("Stake 2", "From top", 266.0, 50.0),
    ("Rail A bend", "Bow", 144.0, 24.0),
  )

  tab = open_tab("/")
  tab.focus(knob)
  tab.type(field, "50")
  if each(true, false) {
    tab.finger_down(css("#plan"), 236.0, 88.0)
    tab.finger_move(css("#plan"), 200.0, 60.0)
    tab.finger_up()
  } else {
    drag(tab, (236.0, 88.0), (200.0, 60.0))
  }

  expect is_at(tab, knob, x, y) and is_at(tab, "Cup", 200.0, 60.0)
  expect tab.texts(css("#inspector h2")) == ["Cup"]
}
