import codec
import json
import test_tabs { BrowserTab, css, open_blank_tab, open_tab, role, wait }
import ./rules/course { Course, Hole }

// The rating, the widest run, the count, the best aim and the best strength.
pub fn score(tab: BrowserTab) -> List<Text> {
  wait(100ms)
  tab.texts(css("#scorecard :is(h2, strong, dd)"))
}

pub fn holes(tab: BrowserTab) -> List<Text> { tab.texts(role(:tab)) }

// These two take places on the plan, in inches.
pub fn hold(tab: BrowserTab, from: (F64, F64), to: (F64, F64)) {
  tab.point_at(css("#plan"), from.0, from.1)
  tab.pointer_down()
  tab.point_at(css("#plan"), to.0, to.1)
}

pub fn drag(tab: BrowserTab, from: (F64, F64), to: (F64, F64)) {
  hold(tab, from, to)
  tab.pointer_up()
}

pub fn is_at(tab: BrowserTab, knob: Str, x: F64, y: F64) -> Bool {
  tab.attribute(css(".knob[aria-label='{knob}']"), "transform") == "translate({x} {y})"
}

pub fn enter(tab: BrowserTab, field: Str, text: Str) {
  tab.type(field, text)
  tab.press("enter")
}

pub fn place(tab: BrowserTab, knob: Str, x: Int, y: Int) {
  tab.focus(knob)
  enter(tab, "From left", "{x}")
  enter(tab, "From top", "{y}")
}

pub fn from_menu(tab: BrowserTab, menu: Str, item: Str) {
  tab.click(menu)
  tab.click(role(:menuitem, item))
}

// Turns the first hole into the open putt whose figures survey.tests works out by hand.
pub fn make_ten_footer(tab: BrowserTab) {
  for _ in 0..4 { tab.press_in("Rail A bend", "delete") }
  place(tab, "Cup", 172, 90)
}

// Each stock's name, number of boards, their length and their cost, and then the total.
pub fn purchases(tab: BrowserTab) -> List<Text> {
  tab.texts(css(".purchases :is(tbody th, tbody td, .total strong)"))
}

pub fn board_count(tab: BrowserTab) -> Int { tab.count(css("#order .cut-board")) }

// The caption and then the pieces, for the board that has this piece.
pub fn board_with(tab: BrowserTab, label: Str) -> List<Text> {
  tab.texts(css(".cut-board:has([data-label='{label}']) :is(.caption span, .piece)"))
}

// How many pixels down the page has been scrolled.
pub fn scrolled(tab: BrowserTab) -> F64 { -tab.bounding_box(css("html")).y }

// The wheel leaves the focus where it is.
pub fn scroll_to(tab: BrowserTab, top: F64) {
  tab.scroll_by(css("html"), 0.0, top.round() - scrolled(tab))
}

pub fn saved_course(tab: BrowserTab) -> Course? {
  json.try_decode(try tab.stored(:local, "course"))
}

// Saves a course as another browser tab would. A tab that's asleep doesn't hear of it.
pub fn save_elsewhere(tab: BrowserTab, course: Course, is_heard: Bool = true) {
  tab.store(:local, "course", json.encode(course), is_heard: is_heard)
}

// Opens the page in a browser that has this text saved as its course.
pub fn open_with_save(text: Str, address: Str = "/") -> BrowserTab {
  tab = open_blank_tab()
  tab.store(:local, "course", text)
  tab.visit(address)
  tab
}

pub fn open_with(course: Course) -> BrowserTab { open_with_save(json.encode(course)) }

// A link that's written by hand. Unlike the page's own, it has the hole's tick in it.
pub fn link_to(hole: Hole) -> Text { "/#hole={codec.base64_url(json.encode(hole))}" }

// The page's own link to the open hole, as an address to visit.
pub fn copy_link(tab: BrowserTab) -> Text? {
  tab.click("Copy a link to this hole")
  copied = try tab.copied()
  "/#{try copied.cut('#').1}"
}

// Horseshoe is open, and is ordered with Keyhole in 16-foot boards at $21.50.
pub fn open_with_trims(trims: [Text]) -> BrowserTab {
  tab = open_tab("/")
  tab.click("Hole 1, Rainbow")
  tab.click("2 Horseshoe")
  enter(tab, "Board length", "16")
  enter(tab, "Price per board", "21.50")
  for trim in trims { enter(tab, "End trim", trim) }
  tab
}
