import test_tabs { BrowserTab, css, open_tab, wait }
import ./page_helpers {
  board_count, board_with, enter, from_menu, open_with, open_with_trims, purchases, score,
}
import ./rules/course { Course, Hole }
import ./rules/lumber { Lumber, Supply }

with test_tabs

fn trim_lines(tab: BrowserTab) -> List<Text> { tab.texts(css("#order .trimming")) }

// Horseshoe is of a stock of its own, which comes first.
fn open_with_stocks(supple: Supply, stiff: Supply, kerf_eighths: Int = 1) -> BrowserTab {
  var course = Course.sample()
  course.holes[1].layout.materials.bend_limit = 12
  course.lumber = Lumber { kerf_eighths }.with_supply(12, supple).with_supply(24, stiff)
  open_with(course)
}

test "only a stock that has a trim says so above its boards, and has it drawn" {
  tab = open_with_stocks(Supply { board_feet: 16, trim_inches: 6 }, Supply {})
  expect tab.texts(css(".cutting :is(h4, .trimming, .cut-board:first-of-type .caption b)")) == [
    "Tightest bend 12 in, 16-foot boards",
    `Trim 6" off each end first.`,
    "Board 1",
    "Tightest bend 24 in, 12-foot boards",
    "Board 7",
  ]
  expect tab.count(css(".trim")) == 2 * 6
}

test "every board is drawn at its full length, with all that's cut from it between its trims" {
  set_time_limit(120s)
  (supple, stiff) = (Supply { board_feet: 16, trim_inches: 6 }, Supply { trim_inches: 1 })
  tab = open_with_stocks(supple, stiff, kerf_eighths: 4)
  (planks, trims) = (tab.bounding_boxes(css(".plank")), tab.bounding_boxes(css(".trim")))
  firsts = tab.bounding_boxes(css(".between-trims > :first-child"))
  lasts = tab.bounding_boxes(css(".between-trims > :last-child"))
  expect planks.size == 16 and trims.size == 32

  inch = planks[0].width / 192.0
  for i, plank in planks {
    (length, trim) = if i < 6 { (192.0, 6.0) } else { (144.0, 1.0) }
    (near, far) = (trims[2 * i], trims[2 * i + 1])
    for (pixels, inches) in [
      (plank.width, length), (near.x - plank.x, 0.0), (near.width, trim),
      (firsts[i].x - plank.x, trim), (far.x - plank.x, length - trim), (far.width, trim),
    ] {
      expect (pixels / inch).is_near(inches, 0.05)
    }

    expect lasts[i].x + lasts[i].width <= far.x + 0.05 * inch
  }

  expect (tab.bounding_box(css("[data-label='2B']")).width / inch).is_near(177.875, 0.05)
}

test "a printed order says to trim, and its trims stand out from the board" {
  set_time_limit(120s)
  tab = open_with_stocks(Supply { board_feet: 16, trim_inches: 6 }, Supply { trim_inches: 2 })
  tab.click("Print the order")
  wait(1s)
  tab.set_printing(true)
  expect trim_lines(tab) == [`Trim 6" off each end first.`, `Trim 2" off each end first.`]

  (trims, planks) = (tab.bounding_boxes(css(".trim")), tab.bounding_boxes(css(".plank")))
  expect trims.size == 2 * planks.size and trims[0].height > planks[0].height + 4.0
}

test "there's no trim at first, and the order says nothing of one" {
  tab = open_tab("/")
  expect tab.value("End trim") == "0" and purchases(tab)[1..3] == ["16", "12 ft"]
  expect not tab.texts(css(".cutting"))[0].lower_ascii().contains("trim")
  expect tab.count(css(".trim")) == 0
}

test "a trim comes out of the offcut, and costs no kerf" {
  set_time_limit(120s)
  tab = open_tab("/")
  from_menu(tab, "New hole", "Plain lane")
  for hole in ["Hole 1, Rainbow", "Hole 2, Horseshoe", "Hole 3, Keyhole"] { tab.click(hole) }
  enter(tab, "Board length", "24")
  expect_two_alike(tab, `Offcut 7¾"`)
  enter(tab, "End trim", "3")
  expect_two_alike(tab, `Offcut 1¾"`)

  enter(tab, "End trim", "4")
  expect board_count(tab) == 3 and board_with(tab, "4A") == [`Offcut 5' 1⅞"`, `4A 18' 2"`]
  expect board_with(tab, "4B") == [`Offcut 12' 11¾"`, `4B 5' 2"`, `4D 5' 2"`]
  enter(tab, "Saw kerf", "0")
  expect_two_alike(tab, "No offcut")
}

fn expect_two_alike(tab: BrowserTab, offcut: Text) {
  expect tab.texts(css(".cut-board :is(.caption span, .piece)"))
    == [offcut, `4A 18' 2"`, `4B 5' 2"`, offcut, `4C 18' 2"`, `4D 5' 2"`]
}

test "trimmed boards are bought at their full length, and change no count of putts" {
  set_time_limit(120s)
  tab = open_with_trims([])
  untrimmed = score(tab)
  expect untrimmed[2] == "48 of 36,000"
  for (trim, count, cost, offcut) in [
    ("0", "9", "$193.50", `1' 2"`),
    ("1", "9", "$193.50", `1' 0"`),
    ("2", "10", "$215.00", `10"`),
  ] {
    enter(tab, "End trim", trim)
    expect purchases(tab)[1..] == [count, "16 ft", cost, cost] and score(tab) == untrimmed
    expect board_with(tab, "2B") == ["Offcut {offcut}", `2B 14' 9⅞"`]
  }

  expect tab.is_visible(`Trim 2" off each end first.`)
  plank = tab.bounding_box(css(".plank:has([data-label='2B'])"))
  piece = tab.bounding_box(css("[data-label='2B']"))
  expect (192.0 * (piece.x - plank.x) / plank.width).is_near(2.0, 0.05)

  tab.click("Print the order")
  wait(1s)
  tab.set_printing(true)
  expect tab.is_visible(`Trim 2" off each end first.`)
}

fn board_counts(tab: BrowserTab) -> List<Text> {
  purchases(tab).chunks(4).filter_map(row => row.get(1))
}

test "each stock has its own trim, which is remembered while no hole uses it" {
  set_time_limit(120s)
  tab = open_with_trims(["2"])
  trim = css("[data-stock='12'] [aria-label='End trim']")
  enter(tab, "Tightest bend", "12")
  expect tab.value(trim) == "0"
  enter(tab, css("[data-stock='12'] [aria-label='Board length']"), "16")
  expect board_counts(tab) == ["5", "5"]
  enter(tab, trim, "6")
  expect board_counts(tab) == ["6", "5"] and board_with(tab, "2B")[0] == `Offcut 2"`

  enter(tab, "Tightest bend", "24")
  expect board_counts(tab) == ["10"] and trim_lines(tab) == [`Trim 2" off each end first.`]
  enter(tab, "Tightest bend", "12")
  expect tab.value(trim) == "6" and board_count(tab) == 11
}
