// A link sends a copy of one hole, and nothing else.
import codec
import json
import test_tabs { css, open_tab }
import ./page_helpers {
  board_count, copy_link, enter, from_menu, holes, is_at, link_to, open_with, purchases,
  saved_course, score,
}
import ./rules/course { Course, Hole }
import ./rules/helpers { board, ten_footer }

with test_tabs

test "a link gives a friend the same hole and score, once, beside their own" {
  set_time_limit(120s)
  (tab, friend) = (open_tab("/"), open_tab("/", browser: "friend"))
  tab.press_in("Cup", "up")
  link = try copy_link(tab)
  for _ in 0..2 { friend.visit(link) }
  expect score(friend) == score(tab) and is_at(friend, "Cup", 236.0, 87.0)
  friend.press_in("Cup", "up")
  friend.reload()
  expect holes(friend) == ["1 Rainbow", "2 Horseshoe", "3 Keyhole", "4 Rainbow"]

  friend.visit(link.first_bytes(200))
  expect friend.is_visible("That link is damaged. Ask for it again.") and holes(friend).size == 4
}

test "a link carries no tick, and changes none" {
  set_time_limit(120s)
  draft = Course { ..Course.sample().with_tick(2, false), open: 2 }
  tab = open_with(draft)
  link = try copy_link(tab)
  code = try link.strip_prefix("/#hole=")
  expect json.parse(try codec.from_base64(code)).root().entries().map(it => "{it.name}")
    == ["name", "layout"]
  tab.click("1 Rainbow")
  tab.visit(link)
  expect saved_course(tab) == draft

  // Nor is one taken from a link that's been written by hand.
  tab.visit(link_to(Hole { ..Hole(:lane), is_ticked: false }))
  expect (try saved_course(tab)).holes.last() == Hole(:lane)
}

test "a link carries none of the order's figures" {
  set_time_limit(120s)
  tab = open_tab("/")
  tab.click("Hole 3, Keyhole")
  enter(tab, "Board length", "16")
  enter(tab, "End trim", "2")
  tab.click("3 Keyhole")
  link = try copy_link(tab)
  tab.visit(link)
  expect holes(tab).size == 3 and not tab.is_checked("Hole 3, Keyhole")
  expect tab.count(css(".ticks :checked")) == 2

  fresh = open_tab(link, browser: "fresh")
  expect fresh.is_visible("Build sheet for hole 3, Keyhole")
  expect purchases(fresh)[1..3] == ["16", "12 ft"]
  expect fresh.value("End trim") == "0" and board_count(fresh) == 16
}

test "a full course takes no new hole, but a link to one that it has opens that" {
  set_time_limit(120s)
  tab = open_tab("/")
  for _ in 3..18 { from_menu(tab, "New hole", "Dogleg") }
  expect holes(tab).size == 18 and tab.is_disabled("New hole")

  full = saved_course(tab)
  tab.visit(link_to(Hole(:lane)))
  expect tab.is_visible("Your course is full. Delete a hole, and open the link again.")
  expect holes(tab).size == 18 and saved_course(tab) == full
  tab.visit(link_to(Hole(:horseshoe)))
  expect holes(tab).size == 18 and tab.is_visible("Build sheet for hole 2, Horseshoe")
}

// Its only rail is along the top of the plot, and a positive bow is outward.
fn edge_hole(bow: Int) -> Hole {
  Hole { name: "Edge", layout: ten_footer([board(0, 0, 288, 0, bow)]) }
}

test "a link with a rail that's far off the plot is damaged, but an inch off is allowed" {
  set_time_limit(120s)
  tab = open_tab(link_to(edge_hole(144)))
  expect tab.is_visible("That link is damaged. Ask for it again.")
  expect holes(tab).size == 3 and tab.is_disabled("Undo")
  tab.visit(link_to(edge_hole(-144)))
  expect holes(tab).size == 4 and tab.texts(css(".cuts tbody strong")) == [`37' 8⅜"`]
  tab.visit(link_to(edge_hole(1)))
  expect holes(tab).size == 5
}

test "a saved course that has such a rail still opens, and can be put right" {
  set_time_limit(120s)
  tab = open_with(Course { holes: [edge_hole(144)], open: 0 })
  expect holes(tab) == ["1 Edge"] and tab.texts(css(".cuts tbody strong")) == [`37' 8⅜"`]
  tab.visit(link_to(edge_hole(-144)))
  expect holes(tab) == ["1 Edge", "2 Edge"]
  tab.click("1 Edge")
  tab.focus("Rail A bend")
  enter(tab, "Bow", "0")
  expect tab.texts(css(".cuts tbody strong")) == [`24' 0"`]
}
