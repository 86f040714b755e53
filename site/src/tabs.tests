// The open hole's tab is the only thing near the plan that names it.
import test_tabs { BrowserTab, css, open_tab }
import ./page_helpers { from_menu }

with test_tabs

const open_hole = "[role='tab'][aria-selected='true']"

// Whether this hole is open, and all of its tab is within the row. A browser rounds a scroll.
fn shows_tab(tab: BrowserTab, title: Str) -> Bool {
  (box, row) = (tab.bounding_box(css(open_hole)), tab.bounding_box(css("[role='tablist']")))
  tab.texts(css(open_hole)) == [title]
    and box.x > row.x - 0.5
    and box.x + box.width < row.x + row.width + 0.5
}

test "each new hole's whole tab is in view, and the last one's is after a reload" {
  set_time_limit(120s)
  (width, height, count) = each((1366, 768, 18), (390, 800, 4))
  tab = open_tab("/")
  tab.resize(width, height)
  for number in 4..=count {
    from_menu(tab, "New hole", "Dogleg")
    expect shows_tab(tab, "{number} Dogleg")
  }

  tab.reload()
  expect shows_tab(tab, "{count} Dogleg")
}
