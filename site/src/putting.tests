import test_tabs { css, open_tab, wait }
import ./page_helpers { make_ten_footer }

with test_tabs

test "the map has a bar for each run that drops, with the softest putts at the bottom" {
  tab = open_tab("/")
  make_ten_footer(tab)
  wait(1s)
  drops = "M717 20.5h7" + "M718 19.5h5" + "M718 18.5h5" + "M719 17.5h3"
  expect tab.attribute(css("#putt-map path.drops"), "d") == drops
  expect tab.attribute(css("#putt-map path.widest"), "d") == "M717 20.5h7"
  expect (try tab.attribute(css("#putt-map path.rolls-over"), "d")).ends_with("M716 0.5h9")

  tab.click("30°")
  expect tab.attribute(css("#putt-map svg"), "viewBox") == "660 0 120 25"
  expect tab.texts(css(".aims span")) == ["15°L", "10°L", "5°L", "at cup", "5°R", "10°R", "15°R"]
  expect tab.texts(css(".strengths span")) == ["16 ft/s", "10 ft/s", "4 ft/s"]
}
