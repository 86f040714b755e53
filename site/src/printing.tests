import test_tabs { css, open_tab, wait }
import ./page_helpers { enter }

with test_tabs

// Rail A spans 244 inches with a bow of 60, so its radius is 154.033. Its length is twice that
// times asin(122 / 154.033), or 281.6 inches. C's is 185 × asin(0.8), or 171.55, and B's and D's
// are 94.59.
test "the build sheet has the first hole's figures" {
  tab = open_tab("/")
  enter(tab, "Tightest bend", "31")
  cuts = tab.texts(css(".cuts tbody :is(th, td)"))
  expect cuts[..7] == ["A", "1 to 2", `23' 5⅝"`, `20' 4"`, `60"`, `12' 10"`, "OK"]
  expect cuts[7..14] == ["B", "2 to 3", `7' 10⅝"`, `5' ⅝"`, `30"`, `2' 6¼"`, "Unbuildable"]
  expect cuts[14..21] == ["C", "3 to 4", `14' 3½"`, `12' 4"`, `37"`, `7' 8½"`, "OK"]
  expect tab.texts(css(".cuts p strong")) == [`53' 6⅜"`]

  places = tab.texts(css(".places tbody :is(th, td)"))
  expect places[..9]
    == ["Tee", `4' 4"`, `7' 6"`, "Cup", `19' 8"`, `7' 4"`, "Stake 1", `1' 10"`, `6' 2"`]

  expect tab.texts(css(".marker[transform='translate(218 111)']")) == ["3"]

  // A foot along A's string, that's √(154.033² - 110²) - 94.033, or 13.79.
  expect tab.texts(css(".curve dt"))[0] == `1' 0"` and tab.texts(css(".curve dd"))[0] == `13¾"`
  expect tab.is_visible("Walk from stake 1 to stake 2, and measure to your left.")
  expect tab.is_visible("Walk from stake 3 to stake 4, and measure to your right.")
}

test "the build sheet has each rail's pieces, and gives and marks its splices" {
  tab = open_tab("/")
  expect tab.texts(css(".pieces .piece"))
    == [`1A-1 12' 0"`, `1A-2 11' 7⅝"`, `1B 8' ⅝"`, `1C-1 12' 0"`, `1C-2 2' 5½"`, `1D 8' ⅝"`]
  expect tab.texts(css(".pieces tbody td:last-child"))
    == [`12' 0" from stake 1`, "None", `12' 0" from stake 3`, "None"]
  expect tab.count(css("#sheet .splice")) == 2

  // Horseshoe's rail A goes right from (56, 16), and is 12' 4" long.
  tab.click("2 Horseshoe")
  expect tab.texts(css(".pieces .piece"))[..2] == [`2A-1 10' 6"`, `2A-2 2' 0"`]
  expect tab.texts(css(".pieces tbody td:last-child"))[0] == `10' 6" from stake 1`
  expect tab.count(css("#sheet .splice[d='M182 19L182 13']")) == 1
}

test "the build sheet gives every splice of short boards, and names the boards and the spare" {
  tab = open_tab("/")
  enter(tab, "Board length", "4")
  expect tab.texts(css(".pieces tbody td:last-child")) == [
    `4' 0", 8' 0", 12' 0", 16' 0", 20' 0" from stake 1`,
    `4' 0" from stake 2`,
    `4' 0", 8' 0", 12' 0" from stake 3`,
    `4' 0" from stake 4`,
  ]
  expect tab.count(css("#sheet .splice")) == 10

  boards = "These are from 4-foot boards."
  spare = `Each rail's last piece has 2" to spare, as far as its board allows.`
  measure = "Measure to a splice along the rail. The drawing has a bar across each one."
  expect tab.texts(css(".pieces > p")) == ["{boards} {spare} {measure}"]
  enter(tab, "Spare", "0")
  expect tab.texts(css(".pieces > p")) == ["{boards} {measure}"]
}

test "the build sheet says that a hole has no rails, and the order has none of its pieces" {
  tab = open_tab("/")
  for _ in 0..4 { tab.press_in("Rail A bend", "delete") }
  expect tab.has_text(css(".cuts"), "This hole has no rails yet.")
  expect tab.has_text(css(".pieces"), "There's nothing to cut.")
  expect tab.texts(css(".offsets > p")) == ["There are none on this hole."]
  expect tab.is_visible("Total: 11 boards, for 17 pieces")
}

test "a printout has the rating and the warnings, and none of the controls" {
  tab = open_tab("/")
  tab.click("3 Keyhole")
  tab.click("Print this sheet")
  wait(1s)
  tab.set_printing(true)
  expect tab.texts(css(".summary")) == [
    "Tough, with a widest run of 2°. Putts that drop: 110 of 36,000."
      + " Carpet roll 10.0 ft, rail rebound 70%, rail drag 10%, tightest bend 24 in.",
  ]
  expect tab.is_visible(
    css("#sheet .notice p", text: "Unbuildable. Rail F is bent tighter than a 24-inch radius.")
  )
  expect not tab.is_visible(css("#plan")) and not tab.is_visible("Print this sheet")
}

test "the largest hole is printed with every rail and stake" {
  set_time_limit(120s)
  tab = open_tab("/")
  for _ in 4..26 { tab.click("Add a rail") }
  expect tab.is_disabled("Add a rail")
  tab.set_printing(true)
  expect tab.is_visible(css(".pieces .piece", text: `1Z 2' 2"`))
  expect tab.count(css(".cuts tbody strong")) == 26
    and tab.is_visible(css(".places td", text: "Stake 48"))
}

test "the order is printed alone, and the build sheet without it" {
  set_time_limit(120s)
  tab = open_tab("/")
  tab.click("Hole 2, Horseshoe")
  (sheet, order) = (css("#sheet"), css("#order"))
  for (button, shown, hidden) in [
    ("Print the order", order, sheet), ("Print this sheet", sheet, order),
    ("Print the order", order, sheet), ("Print the build sheet", sheet, order),
  ] {
    tab.click(button)
    wait(1s)
    tab.set_printing(true)
    expect tab.is_visible(shown) and not tab.is_visible(hidden)
    tab.set_printing(false)
  }
}

test "a printed order has its holes, its warnings and its boards, and none of the controls" {
  set_time_limit(120s)
  tab = open_tab("/")
  controls: List<Text> = ["Print the order", "Hole 1, Rainbow", "Saw kerf", "Undo", css("#plan")]
  expect controls.all(control => tab.is_visible(control))
  tab.click("Hole 2, Horseshoe")
  tab.click("Print the order")
  wait(1s)
  tab.set_printing(true)
  expect tab.is_visible(
    `Holes: 1 Rainbow, 3 Keyhole. Spare: 2" on each rail, as far as its board allows.`
  )
  expect tab.is_visible("Hole 3, Keyhole.") and tab.is_visible("Board 10")
  expect controls.all(control => not tab.is_visible(control))
}

test "once the volunteer is back on the page, the browser's own Print gives the build sheet" {
  set_time_limit(120s)
  tab = open_tab("/")
  tab.click("Print the order")
  wait(1s)
  tab.press("ctrl+p")
  tab.set_printing(true)
  expect tab.is_visible(css("#sheet")) and not tab.is_visible(css("#order"))
}

test "on a phone, a rail's many pieces stay in its own row of the sheet" {
  set_time_limit(120s)
  tab = open_tab("/")
  enter(tab, "Board length", "4")
  tab.resize(360, 740)
  row = tab.bounding_box(css(".pieces tbody tr:first-of-type"))
  last = tab.bounding_box(css(".pieces .piece", text: `1A-6 3' 7⅝"`))
  expect last.y + last.height <= row.y + row.height
  expect not tab.overflows_horizontally(css("html"))
}
