// What goes on paper, and what stays off it.
import test_tabs { css, open_tab, wait }
import ./rules/course { Hole }

with test_tabs

test "a printout has the rating and the warnings, and none of the controls" {
  tab = open_tab("/")
  tab.click("3 Keyhole")
  tab.click("Print this sheet")
  wait(1s)
  tab.set_printing(true)
  expect tab.texts(css(".summary")) == [
    "Tough, with a widest run of 2°. Putts that drop: 110 of 36,000."
      + " Carpet roll 10.0 ft, rail rebound 70%, rail drag 10%, tightest bend 24 in.",
  ]
  expect tab.is_visible(
    css("#sheet .notice p", text: "Unbuildable. Rail F is bent tighter than a 24-inch radius.")
  )
  expect not tab.is_visible(css("#plan")) and not tab.is_visible("Print this sheet")
}

test "the largest hole is printed with every rail and stake" {
  set_time_limit(120s)
  tab = open_tab("/")
  for _ in 4..26 { tab.click("Add a rail") }
  expect tab.is_disabled("Add a rail")
  tab.set_printing(true)
  expect tab.is_visible(css(".pieces .piece", text: `1Z 2' 2"`))
  expect tab.count(css(".cuts tbody strong")) == 26
    and tab.is_visible(css(".places td", text: "Stake 48"))
}

test "the order is printed alone, and the build sheet without it" {
  set_time_limit(120s)
  tab = open_tab("/")
  tab.click("Hole 2, Horseshoe")
  (sheet, order) = (css("#sheet"), css("#order"))
  for (button, shown, hidden) in [
    ("Print the order", order, sheet), ("Print this sheet", sheet, order),
    ("Print the order", order, sheet), ("Print the build sheet", sheet, order),
  ] {
    tab.click(button)
    wait(1s)
    tab.set_printing(true)
    expect tab.is_visible(shown) and not tab.is_visible(hidden)
    tab.set_printing(false)
  }
}

test "a printed order has its holes, its warnings and its boards, and none of the controls" {
  set_time_limit(120s)
  tab = open_tab("/")
  controls: List<Text> = ["Print the order", "Hole 1, Rainbow", "Saw kerf", "Undo", css("#plan")]
  expect controls.all(control => tab.is_visible(control))
  tab.click("Hole 2, Horseshoe")
  tab.click("Print the order")
  wait(1s)
  tab.set_printing(true)
  expect tab.is_visible(
    `Holes: 1 Rainbow, 3 Keyhole. Spare: 2" on each rail, as far as its board allows.`
  )
  expect tab.is_visible("Hole 3, Keyhole.") and tab.is_visible("Board 10")
  expect controls.all(control => not tab.is_visible(control))
}

test "once the volunteer is back on the page, the browser's own Print gives the build sheet" {
  set_time_limit(120s)
  tab = open_tab("/")
  tab.click("Print the order")
  wait(1s)
  tab.press("ctrl+p")
  tab.set_printing(true)
  expect tab.is_visible(css("#sheet")) and not tab.is_visible(css("#order"))
}
