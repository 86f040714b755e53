import test_tabs { BrowserTab, css, open_tab }
import ./page_helpers { drag, open_with, purchases }
import ./rules/course { Course, Hole }
import ./rules/helpers { board, ten_footer }
import ./rules/lumber { Lumber, Supply }

with test_tabs

fn faults(tab: BrowserTab) -> List<Text> { tab.texts(css("#order .fault")) }

// The caption and then the pieces, for the board that has this piece.
fn board_with(tab: BrowserTab, label: Str) -> List<Text> {
  tab.texts(css(".cut-board:has([data-label='{label}']) :is(.caption span, .piece)"))
}

const keyhole = "Hole 3, Keyhole. Unbuildable. Rail F is bent tighter than a 24-inch radius."
  + " It's still counted."

test "the sample course is 16 boards of 12 feet, for 23 pieces" {
  tab = open_tab("/")
  expect purchases(tab) == ["Tightest bend 24 in", "16", "12 ft", "$0.00", "$0.00"]
  expect tab.is_visible("Total: 16 boards, for 23 pieces") and faults(tab) == [keyhole]
  expect tab.texts(css(".cut-board .caption b")) == List.filled_by(16, i => "Board {i + 1}")

  pieces = tab.texts(css("#order .piece")).sorted()
  expect pieces.size == 23
    and pieces[..7] == [
      `1A-1 12' 0"`,
      `1A-2 11' 7⅝"`,
      `1B 8' ⅝"`,
      `1C-1 12' 0"`,
      `1C-2 2' 5½"`,
      `1D 8' ⅝"`,
      `2A-1 10' 6"`,
    ]
  expect board_with(tab, "1A-2") == [`Offcut 4¼"`, `1A-2 11' 7⅝"`]
  expect board_with(tab, "1A-1") == ["No offcut", `1A-1 12' 0"`]
}

test "a ticked hole is named with all that's wrong with it, and is still counted" {
  tight = board(20, 20, 40, 20, bow: 10)
  blocked = ten_footer([tight, board(60, 60, 60, 84)])
  fenced = ten_footer([board(150, 72, 210, 72, bow: 30), board(210, 72, 150, 72, bow: 30)])
  tab = open_with(Course {
    holes: [
      Hole { name: "Draft", layout: blocked, is_ticked: false },
      Hole { name: "Blocked", layout: blocked },
      Hole { name: "Gappy", layout: ten_footer([]) },
      Hole { name: "Fenced", layout: fenced },
    ],
    open: 0,
  })

  expect faults(tab) == [
    "Hole 2, Blocked. Unbuildable. Rail A is bent tighter than a 24-inch radius. Not playable."
      + " The ball doesn't fit on the tee. Move the tee away from the rail. It's still counted.",
    "Hole 4, Fenced. The cup is shut off. It's still counted.",
  ]
  expect tab.texts(css("#order .piece b")).sorted() == ["2A", "2B", "4A", "4B"]
}

test "the order follows a drag once it's let go, and every other change at once" {
  set_time_limit(120s)
  tab = open_tab("/")
  tab.click("3 Keyhole")
  tab.click("Ease to fit")
  expect faults(tab).is_empty()
  tab.click("Add a rail")
  expect tab.texts(css("#order .piece")).has(`3G 2' 2"`)

  // Rail A is 11' 4" long, and goes right from this stake.
  expect tab.texts(css("#order .piece")).has(`3A 11' 6"`)
  drag(tab, (24.0, 48.0), (36.0, 48.0))
  expect tab.texts(css("#order .piece")).has(`3A 10' 6"`)
}

test "boards are numbered through the whole order, and drawn to one scale" {
  set_time_limit(120s)
  var course = Course.sample()
  course.holes[1].layout.materials.bend_limit = 12
  course.lumber = Lumber {}.with_supply(12, Supply { board_feet: 16 })
  tab = open_with(course)
  expect tab.texts(css(".cut-board .caption b")) == List.filled_by(15, i => "Board {i + 1}")

  planks = tab.bounding_boxes(css(".plank"))
  inch = planks[0].width / 192.0
  expect (planks[14].width / inch).is_near(144.0, 0.05)
  for (label, length) in [("1A-2", 139.625), ("1C-2", 29.5), ("2A", 150.0)] {
    expect (tab.bounding_box(css("[data-label='{label}']")).width / inch).is_near(length, 0.05)
  }
}

test "a button at the top of a phone's screen goes to the order" {
  set_time_limit(120s)
  tab = open_tab("/")
  tab.resize(360, 740)
  expect tab.bounding_box(css(".to-order")).y < 150.0
  tab.click("Lumber order")
  expect tab.bounding_box(css("#order")).y.abs() < 20.0 and tab.is_focused(css("#order"))
}
