import test_tabs { css, open_tab }
import ./page_helpers { enter, is_at, score }
import ./rules/layout { Layout }
import ./rules/materials { Materials }
import ./rules/patterns { Pattern }
import ./rules/survey { Survey }

with test_tabs

test "each figure that's entered reaches the fan" {
  tab = open_tab("/")
  enter(tab, "Carpet roll", "7.5")
  enter(tab, "Rail rebound", "55")
  enter(tab, "Rail drag", "20")
  materials = Materials { carpet_roll: 7.5, rebound: 55, curve_loss: 20 }
  expected = try Survey.of(Layout { ..Pattern.rainbow.layout(), materials })
  expect expected.drop_count != 336 and score(tab)[2] == "{expected.drop_count} of 36,000"
}

test "a stiffer material marks the tight rails, until they're eased" {
  // The radii are about 154, 30.3, 92.5 and 30.3 inches.
  tab = open_tab("/")
  marked = css("#plan .unbuildable text")
  enter(tab, "Tightest bend", "30")
  expect tab.count(marked) == 0
  tab.type("Rail stock", "composite")
  expect tab.value("Tightest bend") == "144" and tab.texts(marked) == ["B", "C", "D"]
  expect tab.is_visible("Unbuildable. Rails B, C, D are bent tighter than a 144-inch radius.")

  // C's bow can be 144 - √(144² - 74²), or 20.47 inches.
  tab.click("Ease to fit")
  expect tab.count(marked) == 0 and not tab.is_visible("Ease to fit")
  expect is_at(tab, "Rail C bend", 144.0, 111.0 - 20.25) and is_at(tab, "Rail A bend", 144.0, 14.0)
}
