import test_tabs { css, open_tab }

with test_tabs

test "each line follows a candidate's totals, and stops when they go out" {
  tab = open_tab("/")
  tab.click("Go to the end of round 4")

  // 93 votes are 196 units high, and rounds are 53.5 apart. Dev has 28, 33.36, 51.36 and 60.36.
  expect tab.attribute(css("#run-3 polyline"), "points")
    == "14.0,147.0 67.5,135.7 121.0,97.8 174.5,78.8"

  // Esme has 22 and 23.876.
  expect tab.attribute(css("#run-4.out polyline"), "points") == "14.0,159.6 67.5,155.7"
  expect tab.texts(css(".race .name")) == ["Amara", "Dev", "Farid", "Greta", "Cleo"]
}
