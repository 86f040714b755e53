import test_tabs { BrowserTab, css, wait }
import ./page_helpers { open_with }
import ./rules/course { Course }
import ./rules/lumber { Lumber, Supply }

with test_tabs

fn trim_lines(tab: BrowserTab) -> List<Text> { tab.texts(css("#order .trimming")) }

// Horseshoe is of a stock of its own, which comes first.
fn open_with_stocks(supple: Supply, stiff: Supply, kerf_eighths: Int = 1) -> BrowserTab {
  var course = Course.sample()
  course.holes[1].layout.materials.bend_limit = 12
  course.lumber = Lumber { kerf_eighths }.with_supply(12, supple).with_supply(24, stiff)
  open_with(course)
}

test "only a stock that has a trim says so above its boards, and has it drawn" {
  tab = open_with_stocks(Supply { board_feet: 16, trim_inches: 6 }, Supply {})
  expect tab.texts(css(".cutting :is(h4, .trimming, .cut-board:first-of-type .caption b)")) == [
    "Tightest bend 12 in, 16-foot boards",
    `Trim 6" off each end first.`,
    "Board 1",
    "Tightest bend 24 in, 12-foot boards",
    "Board 7",
  ]
  expect tab.count(css(".trim")) == 2 * 6
}

test "every board is drawn at its full length, with all that's cut from it between its trims" {
  set_time_limit(120s)
  (supple, stiff) = (Supply { board_feet: 16, trim_inches: 6 }, Supply { trim_inches: 1 })
  tab = open_with_stocks(supple, stiff, kerf_eighths: 4)
  (planks, trims) = (tab.bounding_boxes(css(".plank")), tab.bounding_boxes(css(".trim")))
  firsts = tab.bounding_boxes(css(".between-trims > :first-child"))
  lasts = tab.bounding_boxes(css(".between-trims > :last-child"))
  expect planks.size == 16 and trims.size == 32

  inch = planks[0].width / 192.0
  for i, plank in planks {
    (length, trim) = if i < 6 { (192.0, 6.0) } else { (144.0, 1.0) }
    (near, far) = (trims[2 * i], trims[2 * i + 1])
    for (pixels, inches) in [
      (plank.width, length), (near.x - plank.x, 0.0), (near.width, trim),
      (firsts[i].x - plank.x, trim), (far.x - plank.x, length - trim), (far.width, trim),
    ] {
      expect (pixels / inch).is_near(inches, 0.05)
    }

    expect lasts[i].x + lasts[i].width <= far.x + 0.05 * inch
  }

  expect (tab.bounding_box(css("[data-label='2B']")).width / inch).is_near(177.875, 0.05)
}

test "a printed order says to trim, and its trims stand out from the board" {
  set_time_limit(120s)
  tab = open_with_stocks(Supply { board_feet: 16, trim_inches: 6 }, Supply { trim_inches: 2 })
  tab.click("Print the order")
  wait(1s)
  tab.set_printing(true)
  expect trim_lines(tab) == [`Trim 6" off each end first.`, `Trim 2" off each end first.`]

  (trims, planks) = (tab.bounding_boxes(css(".trim")), tab.bounding_boxes(css(".plank")))
  expect trims.size == 2 * planks.size and trims[0].height > planks[0].height + 4.0
}
