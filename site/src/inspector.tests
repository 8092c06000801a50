import test_tabs { css, open_tab, wait }
import ./page_helpers { press_each, table_with, votes_in }

with test_tabs

test "a column's papers can be looked through, which moves nothing" {
  tab = open_tab("/")
  tab.click("Go to the end of round 2")
  before = votes_in(tab)
  tab.click("29 papers with Esme")
  expect tab.texts(css("dialog h2")) == ["Esme: 29 papers, worth 23.876 votes"]
  expect tab.texts(css("dialog tbody td:not(:last-child)")).chunks(4).map(row => row.join(" | "))
    == [
      "Esme › Dev › Bruno › Farid | 18 | 1.000 | 1",
      "Amara › Esme › Greta | 7 | 0.268 | 2",
      "Esme › Farid | 4 | 1.000 | 1",
    ]
  tab.click("Close")
  expect votes_in(tab) == before and tab.is_visible("Round 2 is counted")
}

test "finding a ranking leaves its rows, under the whole column's heading" {
  tab = open_tab("/")
  tab.click("93 papers with Amara")
  tab.type("Find a ranking", "Esme")
  wait(1s)
  expect tab.texts(css("dialog tbody td:not(:last-child)"))
    == ["Amara › Esme › Greta", "7", "0.268", "1"]
  expect tab.texts(css("dialog h2")) == ["Amara: 93 papers, worth 24.924 votes"]
  press_each(tab, ["Close", "Go to the end of round 3"])
  expect tab.texts(css("#warning"))
    == ["Look closely: 1 challenged paper could change the order of elimination here."]
}

test "the rejected papers are listed as they're marked" {
  tab = table_with("Ann,Bob,Cat\n1,2,3\n1,1,2\n,2,3\n0,2,3\n0,0,0\nRejected: 2,,1\nRejected: 1,3,")
  tab.click("6 papers with Rejected")
  expect tab.texts(css("dialog h2")) == ["Rejected: 6 papers, with no value"]
  expect tab.texts(css("dialog tbody td:not(:last-child)")).chunks(2).map(row => row.join(" | "))
    == [
      "Bob (2), Cat (3) | 2",
      "Ann = Bob › Cat | 1",
      "No marks | 1",
      "Cat › Ann | 1",
      "Ann (1), Bob (3) | 1",
    ]
}
