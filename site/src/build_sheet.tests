// The build sheet's figures, read back from the page.
import test_tabs { css, open_tab }
import ./page_helpers { enter }
import ./rules/course { Hole }

with test_tabs

// Rail A spans 244 inches with a bow of 60, so its radius is 154.033. Its length is twice that
// times asin(122 / 154.033), or 281.6 inches. C's is 185 × asin(0.8), or 171.55, and B's and D's
// are 94.59.
test "the build sheet has the first hole's figures" {
  tab = open_tab("/")
  enter(tab, "Tightest bend", "31")
  cuts = tab.texts(css(".cuts tbody :is(th, td)"))
  expect cuts[..7] == ["A", "1 to 2", `23' 5⅝"`, `20' 4"`, `60"`, `12' 10"`, "OK"]
  expect cuts[7..14] == ["B", "2 to 3", `7' 10⅝"`, `5' ⅝"`, `30"`, `2' 6¼"`, "Unbuildable"]
  expect cuts[14..21] == ["C", "3 to 4", `14' 3½"`, `12' 4"`, `37"`, `7' 8½"`, "OK"]
  expect tab.texts(css(".cuts p strong")) == [`53' 6⅜"`]

  places = tab.texts(css(".places tbody :is(th, td)"))
  expect places[..9]
    == ["Tee", `4' 4"`, `7' 6"`, "Cup", `19' 8"`, `7' 4"`, "Stake 1", `1' 10"`, `6' 2"`]

  expect tab.texts(css(".marker[transform='translate(218 111)']")) == ["3"]

  // A foot along A's string, that's √(154.033² - 110²) - 94.033, or 13.79.
  expect tab.texts(css(".curve dt"))[0] == `1' 0"` and tab.texts(css(".curve dd"))[0] == `13¾"`
  expect tab.is_visible("Walk from stake 1 to stake 2, and measure to your left.")
  expect tab.is_visible("Walk from stake 3 to stake 4, and measure to your right.")
}

test "the build sheet has each rail's pieces, and gives and marks its splices" {
  tab = open_tab("/")
  expect tab.texts(css(".pieces .piece"))
    == [`1A-1 12' 0"`, `1A-2 11' 7⅝"`, `1B 8' ⅝"`, `1C-1 12' 0"`, `1C-2 2' 5½"`, `1D 8' ⅝"`]
  expect tab.texts(css(".pieces tbody td:last-child"))
    == [`12' 0" from stake 1`, "None", `12' 0" from stake 3`, "None"]
  expect tab.count(css("#sheet .splice")) == 2

  // Horseshoe's rail A goes right from (56, 16), and is 12' 4" long.
  tab.click("2 Horseshoe")
  expect tab.texts(css(".pieces .piece"))[..2] == [`2A-1 10' 6"`, `2A-2 2' 0"`]
  expect tab.texts(css(".pieces tbody td:last-child"))[0] == `10' 6" from stake 1`
  expect tab.count(css("#sheet .splice[d='M182 19L182 13']")) == 1
}

test "the build sheet follows the board length" {
  tab = open_tab("/")
  enter(tab, "Board length", "8")
  expect tab.texts(css(".pieces .piece"))[..4]
    == [`1A-1 8' 0"`, `1A-2 8' 0"`, `1A-3 7' 7⅝"`, `1B 8' 0"`]
  expect tab.texts(css(".pieces tbody td:last-child"))[..2]
    == [`8' 0", 16' 0" from stake 1`, "None"]
  expect tab.texts(css(".cuts tbody strong"))[..2] == [`23' 5⅝"`, `7' 10⅝"`]
}

test "the build sheet gives every splice of short boards, and names the boards and the spare" {
  tab = open_tab("/")
  enter(tab, "Board length", "4")
  expect tab.texts(css(".pieces tbody td:last-child")) == [
    `4' 0", 8' 0", 12' 0", 16' 0", 20' 0" from stake 1`,
    `4' 0" from stake 2`,
    `4' 0", 8' 0", 12' 0" from stake 3`,
    `4' 0" from stake 4`,
  ]
  expect tab.count(css("#sheet .splice")) == 10

  boards = "These are from 4-foot boards."
  spare = `Each rail's last piece has 2" to spare, as far as its board allows.`
  measure = "Measure to a splice along the rail. The drawing has a bar across each one."
  expect tab.texts(css(".pieces > p")) == ["{boards} {spare} {measure}"]
  enter(tab, "Spare", "0")
  expect tab.texts(css(".pieces > p")) == ["{boards} {measure}"]
}

test "the build sheet's pieces and splices follow the trim, even for a hole that's unticked" {
  set_time_limit(120s)
  tab = open_tab("/")
  for hole in ["Hole 1, Rainbow", "Hole 2, Horseshoe", "Hole 3, Keyhole"] { tab.click(hole) }
  cuts = tab.texts(css(".cuts tbody :is(th, td)"))
  enter(tab, "End trim", "3")
  expect tab.texts(css(".pieces .piece"))[..3] == [`1A-1 11' 6"`, `1A-2 10' 1⅝"`, `1A-3 2' 0"`]
  expect tab.texts(css(".pieces tbody td:last-child"))[0] == `11' 6", 21' 7⅝" from stake 1`
  expect tab.count(css("#sheet .splice")) == 3
  expect tab.texts(css(".cuts tbody :is(th, td)")) == cuts
}

test "the build sheet says that a hole has no rails, and the order has none of its pieces" {
  tab = open_tab("/")
  for _ in 0..4 { tab.press_in("Rail A bend", "delete") }
  expect tab.has_text(css(".cuts"), "This hole has no rails yet.")
  expect tab.has_text(css(".pieces"), "There's nothing to cut.")
  expect tab.texts(css(".offsets > p")) == ["There are none on this hole."]
  expect tab.is_visible("Total: 11 boards, for 17 pieces")
}

test "on a phone, a rail's many pieces stay in its own row of the sheet" {
  set_time_limit(120s)
  tab = open_tab("/")
  enter(tab, "Board length", "4")
  tab.resize(360, 740)
  row = tab.bounding_box(css(".pieces tbody tr:first-of-type"))
  last = tab.bounding_box(css(".pieces .piece", text: `1A-6 3' 7⅝"`))
  expect last.y + last.height <= row.y + row.height
  expect not tab.overflows_horizontally(css("html"))
}
