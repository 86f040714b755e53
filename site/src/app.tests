import test_tabs { css, open_tab }
import ./page_helpers { score }

with test_tabs

test "the plan draws the rails, the tee and the cup where they are" {
  tab = open_tab("/")
  expect tab.texts(css("#plan .rail text")) == ["A", "B", "C", "D"]
  expect tab.attribute(css("#plan .tee"), "transform") == "translate(52 90)"
  expect tab.attribute(css("#plan .cup"), "transform") == "translate(236 88)"

  // The first radius is (122² + 60²) / 120, and the third is (74² + 37²) / 74, bent the other way.
  rails = try tab.attribute(css("#plan .rail-edges"), "d")
  expect rails.starts_with("M22 74A154.0333 154.0333 0 0 1 266 74")
  expect rails.contains("M218 111A92.5 92.5 0 0 0 70 111")
}

// patterns.tests pins the same count in native code, and this runs as JavaScript.
test "the first hole is rated, and its widest run is drawn" {
  tab = open_tab("/")
  expect score(tab) == ["Friendly", "9.75°", "336 of 36,000", "22.25° left of the cup", "9.5 ft/s"]
  expect tab.count(css("#plan .widest")) == 39

  // Another 55 aims drop, which is more than the plan draws.
  expect tab.count(css("#plan .other")) == 48
}

test "the page fits a phone" {
  set_time_limit(120s)
  tab = open_tab("/")
  tab.resize(360, 740)
  tab.click("3 Keyhole")
  tab.focus("Rail F bend")
  expect not tab.overflows_horizontally(css("html"))
}

test "nothing that's clicked or typed at random breaks the page" {
  set_time_limit(240s)
  tab = open_tab("/")
  tab.set_frame_rate(2)
  tab.run_random_steps(80)
}
