import test_tabs { css, open_tab }

with test_tabs

test "the sheet has a column for each round that's done, and each adds up" {
  tab = open_tab("/")
  expect tab.texts(css("#sheet th")) == ["Round", "1. First choices"]
  tab.click("Go to the end of round 3")
  expect tab.texts(css("#sheet th"))
    == ["Round", "1. First choices", "2. Amara's surplus", "3. Esme out"]
  expect tab.texts(css("#sheet .line-label"))[6..]
    == ["Greta", "Exhausted", "Lost to rounding", "Total"]
  expect tab.texts(css("#sheet td:nth-child(3) .amount")).join(" ")
    == "68.000 27.000 28.000 33.360 23.876 38.700 45.092 5.896 0.076 270.000"
  expect tab.texts(css("#sheet td:nth-child(4) .change"))
    == ["+18.000", "−23.876", "+4.000", "+1.876"]
  expect tab.texts(css("#sheet [data-mark=elected] .amount")) == ["93.000"]
  expect tab.texts(css("#sheet [data-mark=last] .amount")) == ["23.876"]
}

test "a challenge's recount can be read in full, and leaves the table alone" {
  tab = open_tab("/")
  tab.click("See the recount without 2 papers, for round 6")
  expect tab.texts(css("#recount-summary")) == [
    "Without 2 × Bruno › Esme › Dev, the quota is 68, and the count takes another turn after round 6."
      + " Amara, Greta and Farid are elected.",
  ]
  expect tab.texts(css("#recount-changes")) == [
    "The order of elimination changes from Esme then Bruno then Cleo then Farid to Esme then Bruno"
      + " then Cleo then Dev. Farid wins in place of Dev.",
  ]
  expect tab.texts(css("dialog td:nth-child(7) .amount")).join(" ")
    == "68.000 0.000 0.000 58.500 0.000 58.813 68.000 14.589 0.098 268.000"
  tab.click("Close")
  expect tab.count(css("dialog")) == 0 and tab.is_visible("Round 2: Amara's surplus")
}

test "the rules work out this contest's quota" {
  expect open_tab("/").texts(css("#quota-sum")) == ["270 ÷ 4 gives a quota of 68"]
}
