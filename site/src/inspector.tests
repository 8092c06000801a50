import test_tabs { css, open_tab }
import ./page_helpers { votes_in }

with test_tabs

test "a column's papers can be looked through, which moves nothing" {
  tab = open_tab("/")
  tab.click("Go to the end of round 2")
  before = votes_in(tab)
  tab.click("29 papers with Esme")
  expect tab.texts(css("dialog h2")) == ["Esme: 29 papers, worth 23.876 votes"]
  expect tab.texts(css("dialog tbody td")).chunks(4).map(row => row.join(" | ")) == [
    "Esme › Dev › Bruno › Farid | 18 | 1.000 | 1",
    "Amara › Esme › Greta | 7 | 0.268 | 2",
    "Esme › Farid | 4 | 1.000 | 1",
  ]
  tab.click("Close")
  expect votes_in(tab) == before and tab.is_visible("Round 2 is counted")
}
