import test_tabs { css, open_tab }

with test_tabs

test "nothing runs off the side of a phone, a tablet or a laptop" {
  tab = open_tab("/")
  tab.resize(each(360, 800, 1280), 800)
  tab.click("Paste ballots")
  tab.click("Riverside Council")
  expect not tab.overflows_horizontally(css("dialog"))
  tab.click("Start the count")
  tab.click("Go to the end of round 6")
  expect not tab.overflows_horizontally(css("html"))
  tab.click("Show me")
  expect not tab.overflows_horizontally(css("html"))
}

test "the whole table is on a laptop's first screen" {
  tab = open_tab("/")
  tab.resize(1280, 800)
  box = tab.bounding_box(css("#table"))
  expect box.y + box.height <= 800.0
}
