import test_tabs { BrowserTab, css, wait }

// The rating, the widest run, the count, the best aim and the best strength.
pub fn score(tab: BrowserTab) -> List<Text> {
  wait(100ms)
  tab.texts(css("#scorecard :is(h2, strong, dd)"))
}
