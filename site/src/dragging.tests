import test_tabs { css, open_tab, wait }
import ./page_helpers { drag, hold, is_at, score }

with test_tabs

test "the rating follows a drag, which is one step to undo" {
  tab = open_tab("/")
  before = score(tab)
  hold(tab, (236.0, 88.0), (230.0, 70.0))
  tab.point_at(css("#plan"), 200.0, 60.0)
  during = score(tab)
  expect during != before
  tab.pointer_up()
  expect is_at(tab, "Cup", 200.0, 60.0) and score(tab) == during

  tab.click("Undo")
  expect is_at(tab, "Cup", 236.0, 88.0) and score(tab) == before and tab.is_disabled("Undo")
  tab.press("ctrl+shift+z")
  expect score(tab) == during

  drag(tab, (200.0, 60.0), (236.0, 88.0))
  expect score(tab) == before
}

test "a click changes nothing, and Escape or Undo cancels a drag" {
  tab = open_tab("/")
  drag(tab, (144.0, 14.0), (144.0, 14.4))
  for key in ["escape", "ctrl+z"] {
    hold(tab, (52.0, 90.0), (80.0, 60.0))
    expect is_at(tab, "Tee", 80.0, 60.0)
    tab.press(key)
    tab.point_at(css("#plan"), 90.0, 60.0)
    tab.pointer_up()
    expect is_at(tab, "Tee", 52.0, 90.0) and tab.is_disabled("Undo")
  }
}

test "a second finger doesn't disturb a drag, and a canceled touch puts things back" {
  tab = open_tab("/")
  tab.finger_down(css("#plan"), 52.0, 90.0)
  tab.finger_down(css("#plan"), 236.0, 88.0, finger: 2)
  tab.finger_move(css("#plan"), 200.0, 60.0, finger: 2)
  tab.finger_up(finger: 2)
  tab.finger_move(css("#plan"), 80.0, 60.0)
  expect is_at(tab, "Tee", 80.0, 60.0) and is_at(tab, "Cup", 236.0, 88.0)
  tab.cancel_touch()
  expect is_at(tab, "Tee", 52.0, 90.0)
}

test "a stake can be dragged over another and on, or be left there to join it" {
  tab = open_tab("/")
  hold(tab, (70.0, 111.0), (265.0, 75.0))
  expect tab.count(css("#plan .stake")) == 3
  tab.point_at(css("#plan"), 80.0, 120.0)
  expect is_at(tab, "Stake 4", 80.0, 120.0)
  tab.point_at(css("#plan"), 264.0, 76.0)
  tab.pointer_up()
  expect tab.count(css("#plan .stake")) == 3
}

test "a drag keeps up with the pointer when the plan is zoomed in" {
  tab = open_tab("/")
  tab.click("Zoom in")
  wait(1s)
  drag(tab, (144.0, 74.0), (144.0, 94.0))
  expect is_at(tab, "Rail C bend", 144.0, 94.0)
}

test "the arrow keys move a knob by an inch, or a quarter with Shift" {
  tab = open_tab("/")
  tab.press_in("Tee", "right")
  tab.press("shift+up")
  expect is_at(tab, "Tee", 53.0, 89.75)
  tab.press_in("Rail A bend", "down")
  expect is_at(tab, "Rail A bend", 144.0, 15.0)
}

test "a rail that's dragged by its board slides, with both of its stakes" {
  tab = open_tab("/")
  drag(tab, (110.0, 80.5), (115.0, 90.5))
  expect is_at(tab, "Stake 3", 223.0, 121.0) and is_at(tab, "Stake 4", 75.0, 121.0)
  expect tab.value("Bow") == "-37"
}

test "a tap on a rail's board selects it" {
  tab = open_tab("/")
  tab.finger_down(css("#plan"), 110.0, 80.5)
  tab.finger_up()
  expect tab.texts(css("#inspector h2")) == ["Rail C"] and tab.is_disabled("Undo")
}
