// The row of holes, where the open hole's tab is the only thing near the plan that names it.
import test_tabs { BrowserTab, css, open_tab, wait }
import ./page_helpers { from_menu, link_to, open_with, save_elsewhere, scroll_to, scrolled }
import ./rules/course { Course, Hole }

with test_tabs

const open_hole = "[role='tab'][aria-selected='true']"

// Whether this hole is open, and all of its tab is within the row. A browser rounds a scroll.
fn shows_tab(tab: BrowserTab, title: Str) -> Bool {
  (box, row) = (tab.bounding_box(css(open_hole)), tab.bounding_box(css("[role='tablist']")))
  tab.texts(css(open_hole)) == [title]
    and box.x > row.x - 0.5
    and box.x + box.width < row.x + row.width + 0.5
}

test "each new hole's whole tab is in view, and the last one's is after a reload" {
  set_time_limit(120s)
  (width, height, count) = each((1366, 768, 18), (390, 800, 4))
  tab = open_tab("/")
  tab.resize(width, height)
  for number in 4..=count {
    from_menu(tab, "New hole", "Dogleg")
    expect shows_tab(tab, "{number} Dogleg")
  }

  tab.reload()
  expect shows_tab(tab, "{count} Dogleg")
}

fn long_course(open: Size) -> Course {
  Course { holes: List.filled_by(17, i => Hole { ..Hole(:lane), name: "Lane {i + 1}" }), open }
}

test "however a hole comes to be open, its whole tab is in view, and the page stays where it is" {
  set_time_limit(240s)
  (width, height) = each((1366, 768), (900, 700), (844, 390), (320, 568))
  tab = open_with(long_course(15))
  tab.resize(width, height)
  wait(1s)
  expect shows_tab(tab, "16 Lane 16")

  // By the keys, and by deleting the one that was open.
  tab.press_in(css(open_hole), "home")
  expect shows_tab(tab, "1 Lane 1")
  tab.press_in("Tee", "right")
  tab.press_in(css(open_hole), "end")
  expect shows_tab(tab, "17 Lane 17")
  from_menu(tab, "This hole", "Delete this hole")
  expect shows_tab(tab, "16 Lane 16")

  // By Undo and Redo, with the page scrolled past the row.
  tab.focus("Print this sheet")
  scroll_to(tab, 120.0)
  for (key, title) in [
    ("ctrl+z", "17 Lane 17"),
    ("ctrl+z", "1 Lane 1"),
    ("ctrl+shift+z", "1 Lane 1"),
    ("ctrl+shift+z", "16 Lane 16"),
  ] {
    tab.press(key)
    expect shows_tab(tab, title) and scrolled(tab) == 120.0
  }

  // By a link, to a hole that's there already and then to a new one.
  for (name, title) in [("Lane 2", "2 Lane 2"), ("Gift", "17 Gift")] {
    tab.visit(link_to(Hole { ..Hole(:lane), name }))
    expect shows_tab(tab, title)
  }

  // Its tab can grow, up to the widest name.
  from_menu(tab, "This hole", "Rename…")
  tab.type("Name", "W".repeat(40))
  tab.click("Rename")
  expect shows_tab(tab, "17 {"W".repeat(40)}")

  // By another tab's deleting it.
  scroll_to(tab, 120.0)
  save_elsewhere(tab, Course { holes: long_course(0).holes[..9], open: 0 })
  wait(1s)
  expect shows_tab(tab, "9 Lane 9") and scrolled(tab) == 120.0
}
