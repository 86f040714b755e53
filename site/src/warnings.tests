import test_tabs { BrowserTab, css, open_tab }
import ./page_helpers { enter, from_menu, link_to, place, score }
import ./rules/course { Hole }
import ./rules/layout { Layout }
import ./rules/patterns { Pattern }
import ./rules/plot { Spot }
import ./rules/rail { Rail }

with test_tabs

const shut_off = "The cup is shut off. No ball can get to it from the tee."
const gap = "There's a gap in the rails. A ball that leaves the plot is a miss."
const make_a_way = "Move the cup or the tee, or open a way between them."
const try_faster = "No putt in the fan drops. Open a line to the cup, or try a faster carpet."

fn warnings(tab: BrowserTab) -> List<Text> { tab.texts(css("aside .notice p")) }

test "a cup that easing leaves outside the rails is warned of, on the page and on paper" {
  set_time_limit(120s)
  tab = open_tab("/")
  from_menu(tab, "New hole", "Dogleg")
  place(tab, "Cup", 228, 22)
  tab.type("Rail stock", "composite")
  expect score(tab)[..3] == ["Tough", "2.25°", "186 of 36,000"] and not tab.is_visible(shut_off)

  tab.click(css("aside button", text: "Ease to fit"))
  expect score(tab)[0] == "No ace" and warnings(tab) == [shut_off]
  expect tab.is_visible(make_a_way) and not tab.is_visible(try_faster)
  tab.set_printing(true)
  expect tab.is_visible(css("#sheet .notice p", text: shut_off))

  tab.set_printing(false)
  tab.click("Undo")
  expect score(tab)[0] == "Tough" and not tab.is_visible(shut_off)
}

// Opens Plain lane with a wall across it, which has a door between these quarter inches.
fn open_lane_with_door(top: Int, bottom: Int) -> BrowserTab {
  lane = Pattern.lane.layout()
  wall = [
    Rail { start: Spot.at_inches(144, 42), end: Spot { x: 576, y: top } },
    Rail { start: Spot { x: 576, y: bottom }, end: Spot.at_inches(144, 102) },
  ]
  hole = Hole { name: "Door", layout: Layout { ..lane, rails: lane.rails + wall } }
  open_tab(link_to(hole))
}

test "a three-inch door shuts the cup off, and a four-inch one doesn't" {
  narrow = open_lane_with_door(282, 294)
  expect score(narrow)[0] == "No ace" and warnings(narrow) == [shut_off]
  wide = open_lane_with_door(280, 296)
  expect score(wide)[..3] == ["Fluke", "0.75°", "30 of 36,000"] and warnings(wide).is_empty()
}

test "a hole that only takes more than one stroke isn't said to be shut off" {
  tab = open_tab("/")
  tab.click("3 Keyhole")
  enter(tab, "Tightest bend", "36")
  tab.click("Ease to fit")
  expect score(tab)[0] == "No ace" and tab.is_visible(try_faster) and warnings(tab).is_empty()
}

test "nor is one that's not playable" {
  tab = open_tab("/")
  from_menu(tab, "New hole", "Dogleg")
  enter(tab, "Tightest bend", "144")
  tab.click("Ease to fit")
  expect score(tab) == ["Not playable"] and warnings(tab).is_empty()
}

test "a tee outside the rails gets both warnings" {
  tab = open_tab("/")
  from_menu(tab, "New hole", "Plain lane")
  place(tab, "Tee", 60, 120)
  expect score(tab)[0] == "No ace" and warnings(tab) == [shut_off, gap]
}

test "the scorecard, the order and the printed sheet give one reason that a hole isn't playable" {
  set_time_limit(120s)
  (knob, x, y, reason) = each(
    ("Tee", 236, 88, "The tee is in the cup. Move them apart."),
    ("Cup", 144, 17, "The cup is too close to a rail. Leave room for a ball between them."),
  )

  tab = open_tab("/")
  place(tab, knob, x, y)
  expect tab.texts(css("#scorecard :is(h2, p)")) == ["Not playable", reason]
  expect tab.texts(css("#order .fault"))[0]
    == "Hole 1, Rainbow. Not playable. {reason} It's still counted."
  tab.set_printing(true)
  expect tab.texts(css(".summary"))[0].starts_with("Not playable. {reason} Carpet roll")
}
