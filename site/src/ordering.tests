import test_tabs { BrowserTab, css, open_tab }
import ./page_helpers {
  board_count, board_with, drag, enter, from_menu, open_with, purchases, score,
}
import ./rules/course { Course, Hole }
import ./rules/helpers { board, ten_footer }
import ./rules/lumber { Lumber, Supply, TrimInches }

with test_tabs

fn faults(tab: BrowserTab) -> List<Text> { tab.texts(css("#order .fault")) }

const keyhole = "Hole 3, Keyhole. Unbuildable. Rail F is bent tighter than a 24-inch radius."
  + " It's still counted."

test "the sample course is 16 boards of 12 feet, for 23 pieces" {
  tab = open_tab("/")
  expect purchases(tab) == ["Tightest bend 24 in", "16", "12 ft", "$0.00", "$0.00"]
  expect tab.is_visible("Total: 16 boards, for 23 pieces") and faults(tab) == [keyhole]
  expect tab.texts(css(".cut-board .caption b")) == List.filled_by(16, i => "Board {i + 1}")

  pieces = tab.texts(css("#order .piece")).sorted()
  expect pieces.size == 23
    and pieces[..7] == [
      `1A-1 12' 0"`,
      `1A-2 11' 7⅝"`,
      `1B 8' ⅝"`,
      `1C-1 12' 0"`,
      `1C-2 2' 5½"`,
      `1D 8' ⅝"`,
      `2A-1 10' 6"`,
    ]
  expect board_with(tab, "1A-2") == [`Offcut 4¼"`, `1A-2 11' 7⅝"`]
  expect board_with(tab, "1A-1") == ["No offcut", `1A-1 12' 0"`]
}

test "a ticked hole is named with all that's wrong with it, and is still counted" {
  tight = board(20, 20, 40, 20, bow: 10)
  blocked = ten_footer([tight, board(60, 60, 60, 84)])
  fenced = ten_footer([board(150, 72, 210, 72, bow: 30), board(210, 72, 150, 72, bow: 30)])
  tab = open_with(Course {
    holes: [
      Hole { name: "Draft", layout: blocked, is_ticked: false },
      Hole { name: "Blocked", layout: blocked },
      Hole { name: "Gappy", layout: ten_footer([]) },
      Hole { name: "Fenced", layout: fenced },
    ],
    open: 0,
  })

  expect faults(tab) == [
    "Hole 2, Blocked. Unbuildable. Rail A is bent tighter than a 24-inch radius. Not playable."
      + " The ball doesn't fit on the tee. Move the tee away from the rail. It's still counted.",
    "Hole 4, Fenced. The cup is shut off. It's still counted.",
  ]
  expect tab.texts(css("#order .piece b")).sorted() == ["2A", "2B", "4A", "4B"]
}

test "the order follows a drag once it's let go, and every other change at once" {
  set_time_limit(120s)
  tab = open_tab("/")
  tab.click("3 Keyhole")
  tab.click("Ease to fit")
  expect faults(tab).is_empty()
  tab.click("Add a rail")
  expect tab.texts(css("#order .piece")).has(`3G 2' 2"`)

  // Rail A is 11' 4" long, and goes right from this stake.
  expect tab.texts(css("#order .piece")).has(`3A 11' 6"`)
  drag(tab, (24.0, 48.0), (36.0, 48.0))
  expect tab.texts(css("#order .piece")).has(`3A 10' 6"`)
}

test "boards are numbered through the whole order, and drawn to one scale" {
  set_time_limit(120s)
  var course = Course.sample()
  course.holes[1].layout.materials.bend_limit = 12
  course.lumber = Lumber {}.with_supply(12, Supply { board_feet: 16 })
  tab = open_with(course)
  expect tab.texts(css(".cut-board .caption b")) == List.filled_by(15, i => "Board {i + 1}")

  planks = tab.bounding_boxes(css(".plank"))
  inch = planks[0].width / 192.0
  expect (planks[14].width / inch).is_near(144.0, 0.05)
  for (label, length) in [("1A-2", 139.625), ("1C-2", 29.5), ("2A", 150.0)] {
    expect (tab.bounding_box(css("[data-label='{label}']")).width / inch).is_near(length, 0.05)
  }
}

test "a button at the top of a phone's screen goes to the order" {
  set_time_limit(120s)
  tab = open_tab("/")
  tab.resize(360, 740)
  expect tab.bounding_box(css(".to-order")).y < 150.0
  tab.click("Lumber order")
  expect tab.bounding_box(css("#order")).y.abs() < 20.0 and tab.is_focused(css("#order"))
}

test "the board length and the price decide the order, and change no count of putts" {
  set_time_limit(120s)
  tab = open_tab("/")
  enter(tab, "Price per board", "14.99")
  expect purchases(tab) == ["Tightest bend 24 in", "16", "12 ft", "$239.84", "$239.84"]
  for (feet, count) in [("8", "24"), ("16", "13"), ("20", "11")] {
    enter(tab, "Board length", feet)
    expect purchases(tab)[1..3] == [count, "{feet} ft"] and score(tab)[2] == "336 of 36,000"
  }
}

test "two pieces fill a board exactly, unless there's a kerf" {
  set_time_limit(120s)
  tab = open_tab("/")
  from_menu(tab, "New hole", "Plain lane")
  for hole in ["Hole 1, Rainbow", "Hole 2, Horseshoe", "Hole 3, Keyhole"] { tab.click(hole) }
  for (field, text) in [("Board length", "10"), ("Spare", "0"), ("Saw kerf", "0")] {
    enter(tab, field, text)
  }

  expect board_count(tab) == 5 and board_with(tab, "4B") == ["No offcut", `4B 5' 0"`, `4D 5' 0"`]
  enter(tab, "Saw kerf", "0.125")
  expect board_count(tab) == 6
  enter(tab, "Board length", "18")
  enter(tab, "Spare", "2")
  expect board_count(tab) == 3
  expect tab.texts(css("#order .piece")).sorted()[..2] == [`4A 18' 0"`, `4B 5' 2"`]
}

test "each stock has its own figures, which are remembered while no hole uses it" {
  set_time_limit(120s)
  tab = open_tab("/")
  enter(tab, "Price per board", "14.99")
  tab.click("2 Horseshoe")
  enter(tab, "Tightest bend", "12")
  stiff: List<Text> = ["Tightest bend 24 in", "10", "12 ft", "$149.90"]
  expect purchases(tab) == ["Tightest bend 12 in", "6", "12 ft", "$0.00"] + stiff + ["$149.90"]
  enter(tab, css("[data-stock='12'] [aria-label='Board length']"), "16")
  enter(tab, css("[data-stock='12'] [aria-label='Price per board']"), "21.50")
  both = ["Tightest bend 12 in", "5", "16 ft", "$107.50"] + stiff + ["$257.40"]
  expect purchases(tab) == both
  enter(tab, "Tightest bend", "24")
  expect purchases(tab) == ["Tightest bend 24 in", "16", "12 ft", "$239.84", "$239.84"]
  tab.reload()
  enter(tab, "Tightest bend", "12")
  expect purchases(tab) == both

  // A draft's stock isn't bought, but its sheet still goes by its figures.
  tab.click("Hole 2, Horseshoe")
  enter(tab, css("[data-stock='12'] [aria-label='Board length']"), "12")
  expect purchases(tab) == stiff + ["$149.90"]
  expect tab.texts(css(".pieces .piece"))[0] == `2A-1 10' 6"`
}

test "a tick stays with its hole, and Undo brings it back" {
  set_time_limit(120s)
  tab = open_tab("/")
  tab.click("Hole 3, Keyhole")
  expect board_count(tab) == 11 and faults(tab).is_empty()
  tab.click("2 Horseshoe")
  from_menu(tab, "This hole", "Delete this hole")
  expect not tab.is_checked("Hole 2, Keyhole") and board_count(tab) == 5
  expect not tab.is_visible("There's nothing to buy.")
  tab.click("Hole 1, Rainbow")
  tab.click("1 Rainbow")
  expect tab.is_visible("There's nothing to buy.") and purchases(tab).is_empty()
  expect board_count(tab) == 0 and tab.is_visible(`12' 0" from stake 1`)
  for _ in 0..3 { tab.click("Undo") }
  expect board_count(tab) == 16 and faults(tab) == [keyhole] and tab.is_disabled("Undo")
}

test "a copy of an unticked hole is ticked, and Ctrl+Z works from a tick box" {
  tab = open_tab("/")
  tab.click("Hole 1, Rainbow")
  from_menu(tab, "New hole", "A copy of this hole")
  expect tab.is_checked("Hole 4, Rainbow") and not tab.is_checked("Hole 1, Rainbow")
  tab.click("Hole 4, Rainbow")
  tab.press("ctrl+z")
  expect tab.is_checked("Hole 4, Rainbow")
}

test "each figure is one step of Undo, which leaves the same hole open" {
  set_time_limit(120s)
  tab = open_tab("/")
  changes = [
    ("Board length", "12", "4"), ("Price per board", "0.00", "999.99"),
    ("Saw kerf", "0.125", "0.5"), ("Spare", "2", "6"),
  ]
  for (field, _, next) in changes { enter(tab, field, next) }
  tab.click("2 Horseshoe")
  for (field, first, next) in changes.reversed() {
    expect tab.value(field) == next
    tab.click("Undo")
    expect tab.value(field) == first and tab.is_visible("Build sheet for hole 2, Horseshoe")
  }

  expect tab.is_disabled("Undo")
}

// Each hole is of its own stock, and has 26 rails of 33' 2".
fn largest_course(trim_inches: TrimInches) -> Course {
  var course = Course { holes: [Hole(:lane)], open: 0 }
  course.holes = List.filled_by(18, i => {
    var layout = ten_footer(List.filled(26, board(0, 140, 288, 140, bow: 115)))
    layout.materials.bend_limit = 1 + i
    Hole { name: "W".repeat(40), layout }
  })

  supply = Supply { board_feet: 4, price: 999.99, trim_inches }
  for stock in 1..=18 { course.lumber = course.lumber.with_supply(stock, supply) }

  course
}

test "18 full holes in the shortest boards are all ordered, and fit a phone" {
  set_time_limit(240s)

  // With the trim, a rail is ten pieces of 3' 0", one of 2' 0", and one of 1' 4" that shares a
  // board.
  (trim, boards_a_hole, total) =
    each((0, 26 * 9, "$4,211,957.88"), (6, 26 * 11 + 13, "$5,381,946.18"))
  tab = open_with(largest_course(trim))
  tab.resize(360, 740)
  expect board_count(tab) == 18 * boards_a_hole and purchases(tab).size == 18 * 4 + 1
  expect purchases(tab).last() == total
  expect not tab.overflows_horizontally(css("html"))
}
