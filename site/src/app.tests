import test_tabs { css, open_tab }
import ./page_helpers { enter, link_to, purchases, score }
import ./rules/course { Hole }
import ./rules/helpers { Clutter }
import ./rules/materials { Materials }
import ./rules/survey { Survey }

with test_tabs

test "the plan draws the rails, the tee and the cup where they are" {
  tab = open_tab("/")
  expect tab.texts(css("#plan .rail text")) == ["A", "B", "C", "D"]
  expect tab.attribute(css("#plan .tee"), "transform") == "translate(52 90)"
  expect tab.attribute(css("#plan .cup"), "transform") == "translate(236 88)"

  // The first radius is (122² + 60²) / 120, and the third is (74² + 37²) / 74, bent the other way.
  rails = try tab.attribute(css("#plan .rail-edges"), "d")
  expect rails.starts_with("M22 74A154.0333 154.0333 0 0 1 266 74")
  expect rails.contains("M218 111A92.5 92.5 0 0 0 70 111")
}

// patterns.tests pins the same count in native code, and this runs as JavaScript.
test "the first hole is rated, and its widest run is drawn" {
  tab = open_tab("/")
  expect score(tab) == ["Friendly", "9.75°", "336 of 36,000", "22.25° left of the cup", "9.5 ft/s"]
  expect tab.count(css("#plan .widest")) == 39

  // Another 55 aims drop, which is more than the plan draws.
  expect tab.count(css("#plan .other")) == 48
}

test "the example in README.md runs as it's shown" {
  set_time_limit(120s)
  tab = open_tab("/")
  expect score(tab)[..3] == ["Friendly", "9.75°", "336 of 36,000"]
  tab.click("Rail A bend")
  expect tab.value("Bow") == "60"
  enter(tab, "Bow", "50")
  expect tab.is_visible(`22' 6½" long`)
  expect score(tab) == ["Tough", "1.5°", "81 of 36,000", "75.5° left of the cup", "10.5 ft/s"]

  expect tab.texts(css(".cuts p strong")) == [`52' 7¼"`]
  expect tab.texts(css(".pieces tbody tr:first-child td"))
    == ["A", `1A-1 12' 0" 1A-2 10' 8½"`, `12' 0" from stake 1`]
  tab.click("Print this sheet")

  tab.click("Lumber order")
  enter(tab, "Price per board", "9.50")
  expect purchases(tab)[1..] == ["16", "12 ft", "$152.00", "$152.00"]
  expect tab.is_visible("Total: 16 boards, for 23 pieces")
  expect tab.has_text(css("#order .fault"), "Hole 3, Keyhole. Unbuildable. Rail F")
  tab.click("Print the order")
}

test "the page fits a phone" {
  set_time_limit(120s)
  tab = open_tab("/")
  tab.resize(360, 740)
  tab.click("3 Keyhole")
  tab.focus("Rail F bend")
  expect not tab.overflows_horizontally(css("html"))
}

test "nothing that's clicked or typed at random breaks the page" {
  set_time_limit(240s)
  tab = open_tab("/")
  tab.set_frame_rate(2)
  tab.run_random_steps(80)
}

// These rails are so lively that a putt banks many times, which magnifies any difference.
test "the page counts a pinball machine of a hole just as native code does" {
  set_time_limit(120s)
  materials = Materials { carpet_roll: 20.0, rebound: 95, curve_loss: 1 }
  rails: List<(u8, u8, i8)> = [(3, 10, 12), (21, 33, -20), (40, 52, 9), (77, 84, 30)]
  layout = Clutter { rails, tee: 1, cup: 2, materials }.layout()
  count = (try Survey.of(layout)).drop_count

  tab = open_tab(link_to(Hole { name: "Pinball", layout }))
  expect count > 1000 and score(tab)[2] == "{count.with_commas()} of 36,000"
}
