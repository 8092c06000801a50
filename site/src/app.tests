import test_tabs { css, open_tab }

with test_tabs

test "the table opens on the first choices" {
  tab = open_tab("/")
  expect tab.texts(css("#facts")) == ["Harbour Ward · 3 seats · 270 papers · quota 68"]
  expect tab.texts(css(".column h3"))
    == ["Amara", "Bruno", "Cleo", "Dev", "Esme", "Farid", "Greta", "Exhausted"]
  expect tab.texts(css(".votes"))
    == ["93.000", "27.000", "28.000", "28.000", "22.000", "32.000", "40.000", "0.000"]
}

test "a surplus leaves a quota behind, and the round adds up" {
  tab = open_tab("/")
  tab.click("Finish round")
  expect tab.texts(css(".votes"))
    == ["68.000", "27.000", "28.000", "33.360", "23.876", "38.700", "45.092", "5.896"]
  expect tab.texts(css("#column-0 .pile")) == ["Keeps 68"]
  expect tab.attribute(css("#column-3 .pile:nth-child(2)"), "data-tip")
    == "20 papers at 0.268, from Amara"
  expect tab.texts(css("#ledger")) == ["269.924 in the columns + 0.076 lost to rounding = 270"]
}
