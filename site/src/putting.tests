import test_tabs { BrowserTab, css, open_tab, wait }
import ./page_helpers { enter, make_ten_footer }

with test_tabs

test "the map has a bar for each run that drops, with the softest putts at the bottom" {
  tab = open_tab("/")
  make_ten_footer(tab)
  wait(1s)
  drops = "M716 20.5h9" + "M718 19.5h5" + "M718 18.5h5" + "M719 17.5h3"
  expect tab.attribute(css("#putt-map path.drops"), "d") == drops
  expect tab.attribute(css("#putt-map path.widest"), "d") == "M716 20.5h9"
  expect (try tab.attribute(css("#putt-map path.rolls-over"), "d")).ends_with("M716 0.5h9")

  tab.click("30°")
  expect tab.attribute(css("#putt-map svg"), "viewBox") == "660 0 120 25"
  expect tab.texts(css(".aims span")) == ["15°L", "10°L", "5°L", "at cup", "5°R", "10°R", "15°R"]
  expect tab.texts(css(".strengths span")) == ["16 ft/s", "10 ft/s", "4 ft/s"]
}

test "a putt is described as it's made harder, and turned away" {
  tab = open_tab("/")
  make_ten_footer(tab)
  wait(1s)
  expect tab.is_visible("It goes straight in at 0.8 ft/s.")

  // From 4 ft/s, it rolls 53⅓ of the 120 inches.
  tab.type("Strength", "0")
  expect tab.is_visible(`It stops 5' 7" from the cup.`)
  tab.type("Strength", "12")
  expect tab.is_visible("Too fast: it rolls over the cup at 8 ft/s. It leaves the plot.")
  tab.type("Aim", "360")
  expect tab.is_visible("90° left") and tab.attribute(css(".chosen"), "d") == "M52 90L52 -6"
  tab.click("Back to the best")
  expect tab.is_visible("It goes straight in at 0.8 ft/s.")
}

test "pointing at the map previews a putt, and a click keeps it" {
  tab = open_tab("/")
  tab.click("30°")
  (map, readings) = (css("#putt-map svg"), css("#try-putt label span"))

  // This is the middle of aim 600, in the second row from the top.
  tab.point_at(map, 600.5, 1.5)
  expect tab.texts(readings) == ["30° left", "15.5 ft/s"]
  tab.hover("Putt")
  expect tab.texts(readings) == ["22.25° left", "9.5 ft/s"]
  tab.point_at(map, 600.5, 1.5)
  tab.pointer_down()
  tab.pointer_up()
  tab.hover("Putt")
  expect tab.texts(readings) == ["30° left", "15.5 ft/s"]
}

fn ball_count(tab: BrowserTab) -> Int {
  (tab.attribute(css(".balls"), "d") else "").bytes.count(letter => letter == 'M')
}

test "the best putt rolls and drops, even if Putt is pressed twice" {
  set_time_limit(120s)
  tab = open_tab("/")
  tab.set_frame_rate(4)
  tab.click("Putt")
  wait(500ms)
  tab.click("Putt")
  expect ball_count(tab) == 1 and tab.count(css(".ripple")) == 0

  // The roll takes just under three seconds, from the next frame.
  wait(3500ms)
  expect ball_count(tab) == 0 and tab.count(css(".ripple")) == 1
}

test "the ball is drawn where it is, and then where it stops" {
  tab = open_tab("/")
  make_ten_footer(tab)
  wait(1s)
  tab.set_frame_rate(10)
  tab.type("Strength", "0")
  tab.click("Putt")

  // From 52 inches along, it goes 48 - 10.8 in the first second, and 53⅓ in all.
  wait(1s)
  expect tab.attribute(css(".balls"), "d") == "M89.2 90h0"
  wait(1500ms)
  expect tab.attribute(css(".balls"), "d") == "M105.33 90h0"
  expect tab.attribute(css(".resting"), "transform") == "translate(105.33 90)"
}

test "the fan's balls are picked up when the layout changes" {
  tab = open_tab("/")
  tab.click("Fire the fan")
  wait(200ms)
  expect ball_count(tab) == 360
  enter(tab, "Rail rebound", "50")
  expect ball_count(tab) == 0
}

test "another hole starts with its own best putt" {
  tab = open_tab("/")
  tab.type("Strength", "0")
  tab.click("3 Keyhole")
  wait(1s)
  expect tab.texts(css("#try-putt label span")) == ["14.25° left", "13 ft/s"]
}
