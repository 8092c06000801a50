// Ways to read the page, for the page tests to share.
import test_tabs { BrowserTab, css }

// The total at the foot of each column, from left to right.
pub fn votes_in(tab: BrowserTab) -> Text { tab.texts(css(".column .votes")).join(" ") }

pub fn remark_in(tab: BrowserTab) -> Text { tab.texts(css("#remark")).join("") }
