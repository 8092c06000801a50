import test_tabs { css, open_tab, wait }
import ./helpers { mill_ward }
import ./page_helpers {
  fill_form, open_editor, press_each, remark_in, start_ballots, start_offer, table_with, verdict_in,
  votes_in,
}

with test_tabs

test "the table opens with the first surplus ready to carry" {
  tab = open_tab("/")
  expect tab.texts(css("#facts")) == ["Harbour Ward · 3 seats · 270 papers · quota 68"]
  expect tab.texts(css(".column h3"))
    == ["Amara", "Bruno", "Cleo", "Dev", "Esme", "Farid", "Greta", "Exhausted"]
  expect tab.texts(css("#working")) == [
    "Still in Amara's column: 93 papers in 5 parcels. Amara has 93 votes, 25 over the quota."
      + " Each paper moves at its value × 25 ÷ 93, rounded down, which loses 0.076 in all.",
  ]
  expect tab.texts(css(".parcel .slip b"))
    == ["25 papers", "22 papers", "20 papers", "19 papers", "7 papers"]
  expect tab.texts(css(".parcel:first-child .box")) == ["1", "", "4", "5", "", "2", "3"]

  // The parcels count as Amara's until they're carried.
  expect votes_in(tab) == "92.924 27.000 28.000 28.000 22.000 32.000 40.000 0.000"
  expect tab.texts(css("#ledger")) == ["269.924 in the columns + 0.076 lost to rounding = 270"]
}

test "the example in README.md goes as it says" {
  tab = open_tab("/")
  start_ballots(tab, 2, "8 x Ann > Bob\n3 x Ann > Cat\n5 x Bob\n7 x Cat\n3 x Dan > Bob")
  expect tab.texts(css("#facts")) == ["Your contest · 2 seats · 26 papers · quota 9"]
  tab.click(css("#column-0 h3"))
  expect tab.texts(css(".slip")) == ["8 papers at 0.181", "3 papers at 0.181"]
  press_each(tab, ["Carry to Bob", "Carry to Cat", "Eliminate Dan", "Carry to Bob"])
  expect tab.texts(css("#result")) == ["Ann and Bob are elected."]
  expect tab.texts(css("#sheet :is(th, td:first-child, .amount)"))
      .chunks(4)
      .map(it => it.join(" | "))
    == [
      "Round | 1. First choices | 2. Ann's surplus | 3. Dan out",
      "Ann | 11.000 | 9.000 | 9.000",
      "Bob | 5.000 | 6.448 | 9.448",
      "Cat | 7.000 | 7.543 | 7.543",
      "Dan | 3.000 | 3.000 | 0.000",
      "Exhausted | 0.000 | 0.000 | 0.000",
      "Lost to rounding | 0.000 | 0.009 | 0.009",
      "Total | 26.000 | 26.000 | 26.000",
    ]
  expect tab.texts(css(".close-round.seat h3, .challenge > p, .struck-papers li")) == [
    "End of round 3",
    "With 2 papers ruled out: Bob goes out next instead, and Cat wins in place of Bob.",
    "2 × Bob",
  ]
}

test "a parcel is picked and carried, and the round still adds up" {
  tab = open_tab("/")
  tab.click("20 papers at 0.268, marked Amara, Dev, Farid")
  tab.click("Carry to Dev")
  expect remark_in(tab) == "20 papers went to Dev, worth 5.360 votes."
  expect votes_in(tab) == "87.564 27.000 28.000 33.360 22.000 32.000 40.000 0.000"
  expect tab.texts(css(".column .papers")).map(it => it.cut(' ').0.text()).join(" ")
    == "73 27 28 48 22 32 40 0"
  expect tab.attribute(css("#column-3 .pile:nth-child(2)"), "data-tip")
    == "20 papers at 0.268, from Amara"
  expect tab.texts(css("#ledger")) == ["269.924 in the columns + 0.076 lost to rounding = 270"]
}

test "the last parcel ends the round" {
  tab = open_tab("/")
  for column in ["Farid", "Exhausted", "Dev", "Greta", "Esme"] { tab.click("Carry to {column}") }
  expect tab.is_visible("Round 2 is counted") and tab.is_visible("Whose papers move next?")
  expect votes_in(tab) == "68.000 27.000 28.000 33.360 23.876 38.700 45.092 5.896"
  expect tab.texts(css("#column-0 .pile")) == ["Keeps 68"]
}

test "a wrong column is refused with a reason, and nothing moves" {
  tab = open_tab("/")
  tab.click("Finish round")
  tab.click("Finish round")
  tab.click("Eliminate Bruno")
  tab.click("9 papers at 1.000, marked Bruno, Esme, Dev")
  before = votes_in(tab)
  expect tab.count(css(".struck")) == 0
  tab.click("Carry to Amara")
  expect remark_in(tab) == "Amara is already elected, and takes no more papers."
  tab.click("Carry to Esme")
  expect remark_in(tab) == "Esme is eliminated, and takes no more papers."
  tab.click("Carry to Cleo")
  expect remark_in(tab) == "The top paper has no number for Cleo."
  tab.click("Carry to Exhausted")
  expect remark_in(tab) == "The top paper still has a choice who is continuing."
  expect tab.texts(css(".struck .name")) == ["Amara", "Bruno", "Esme"]
  tab.click("14 papers at 1.000, marked Bruno, Farid, Cleo")
  tab.click("Carry to Cleo")
  expect remark_in(tab) == "The top paper ranks another continuing candidate above Cleo."
  expect votes_in(tab) == before
}

test "the wrong candidate can't be eliminated" {
  tab = open_tab("/")
  tab.click("Finish round")
  tab.click("Eliminate Bruno")
  expect remark_in(tab) == "Bruno has 27 votes, and someone else has fewer."
  for _ in 0..3 { tab.click("Finish round") }
  expect tab.texts(css("#outcome")) == ["Greta is elected, having reached the quota."]
  tab.click("Eliminate Farid")
  expect remark_in(tab) == "Nobody is eliminated while a winner still has a surplus to share."
  tab.click("Share Greta's surplus")
  expect tab.is_visible("Round 6: Greta's surplus")
}

test "a candidate with no papers goes out with nothing to carry" {
  tab = open_editor()
  fill_form(tab, 1, "Candidates: Ann, Bob, Cat\n20 x Ann\n20 x Bob")
  tab.click("Start the count")
  tab.click("Eliminate Cat")
  expect remark_in(tab) == "Cat is eliminated, with no papers to carry."
  expect tab.is_visible("Round 2 is counted")
}

test "a double click makes one move" {
  tab = open_tab("/")
  tab.double_click("Carry to Farid")
  expect remark_in(tab) == "25 papers went to Farid, worth 6.700 votes."
}

test "Show me plays the whole count" {
  set_time_limit(120s)
  tab = open_tab("/")
  while tab.is_enabled("Show me") { tab.click("Show me") }
  expect tab.texts(css("#result")) == ["Amara, Greta and Dev are elected."]
  expect votes_in(tab) == "68.000 0.000 0.000 68.333 0.000 0.000 68.000 65.569"
  expect tab.texts(css("#ledger")) == ["269.902 in the columns + 0.098 lost to rounding = 270"]
  tab.click("Count it again")
  expect tab.is_visible("Round 1 is counted")
}

test "the largest contest adds up too" {
  tab = open_editor()
  fill_form(tab, 2, "7000001 x Ann > Bob\n999999 x Bob\n2000000 x Cat")
  tab.click("Start the count")
  tab.click("Finish round")

  // The quota is 3,333,334, so each of Ann's papers moves at 0.523.
  expect votes_in(tab) == "3,333,334.000 4,660,999.523 2,000,000.000 0.000"
  expect tab.texts(css("#ledger"))
    == ["9,994,333.523 in the columns + 5,666.477 lost to rounding = 10,000,000"]
}

test "a later surplus states its own loss, and each parcel has its hardest paper on top" {
  tab = open_tab("/")
  tab.click("Go to the end of round 5")
  tab.click("Share Greta's surplus")
  expect tab.has_text(css("#working"), "× 1.968 ÷ 69.968, rounded down, which loses 0.022 in all.")
  expect tab.is_visible("23 papers at 0.028, marked Cleo, Bruno, Amara, Greta")
}

test "the piles and the quota line are drawn to one scale" {
  tab = open_tab("/")
  tab.click("Finish round")
  wait(1s)
  stack = tab.bounding_box(css("#column-3 .stack-of-piles"))
  pixels_a_vote = (stack.height - 1.0) / 93.0
  heights = tab.bounding_boxes(css("#column-3 .pile")).map(box => box.height / pixels_a_vote)
  expect heights.map(votes => votes.round()) == [28.0, 5.0]
  line = tab.bounding_box(css("#column-3 .quota"))
  expect ((stack.y + stack.height - 1.0 - line.y - line.height) / pixels_a_vote).round() == 68.0
}

test "whoever is still standing at the end is not elected" {
  tab = open_tab("/")
  start_offer(tab, "Book club")
  expect tab.texts(css(".standing"))
    == ["Elected", "Continuing", "Continuing", "Continuing", "No choices left"]
  tab.click("Go to the end of round 3")
  expect tab.texts(css(".standing"))
    == ["Elected", "Not elected", "Elected", "Eliminated", "No choices left"]
}

test "a winner with a quota is said to have reached it, even beside one who hasn't" {
  tab = open_editor()
  fill_form(tab, 2, "6 x Ann\n5 x Bob\n4 x Cat > Ann\n3 x Dan")
  tab.click("Start the count")
  tab.click("Go to the end of round 3")
  expect tab.texts(css("#facts")) == ["Your contest · 2 seats · 18 papers · quota 7"]
  expect votes_in(tab) == "10.000 5.000 0.000 0.000 3.000"
  expect tab.texts(css("#outcome")) == [
    "Ann is elected, having reached the quota."
      + " Bob is elected, as there are only as many candidates left as seats.",
  ]
}

test "semicolons part the names in a sentence if one of them holds a comma" {
  tab = open_editor()
  fill_form(tab, 4, "9 x Ann > Bob > Dan\n8 x Bob > \"LEE, Cat\"\n7 x \"LEE, Cat\"\nDan\nEve")
  expect verdict_in(tab) == ["26 papers for 5 candidates: Ann; Bob; Dan; LEE, Cat; Eve."]
  tab.click("Start the count")
  expect tab.texts(css("#outcome"))
    == ["Ann; Bob and LEE, Cat are elected, having reached the quota."]
  tab.click("Show me")
  expect tab.is_visible("9 papers at 0.333, marked Ann, Bob, Dan")
  for _ in 0..2 { tab.click("Show me") }
  expect tab.is_visible("8 papers at 0.250, marked Bob; LEE, Cat")
  while tab.is_enabled("Finish round") { tab.click("Finish round") }
  expect tab.texts(css("#result")) == ["Ann; Bob; LEE, Cat and Dan are elected."]
}

test "rejected papers have a column, but no value, no part in the quota and no parcels" {
  tab = table_with(mill_ward)
  expect tab.texts(css("#facts")) == ["Mine · 1 seat · 22 valid papers · 4 rejected · quota 12"]
  expect tab.texts(css(".column h3")) == ["Ann", "Bob", "Cat", "Exhausted", "Rejected"]
  expect tab.has_text(css("#rules"), "Divide the valid papers")
    and tab.has_text(css("#rules"), "adds up to the number of valid papers")
  expect tab.texts(css("#quota-sum")) == ["22 ÷ 2 gives a quota of 12"]
  tab.click("Eliminate Cat")
  tab.click(css("#column-4 h3"))
  expect remark_in(tab) == "These papers are valid. No parcel goes to Rejected."
  expect votes_in(tab) == "9.000 8.000 5.000 0.000"
  expect tab.is_visible("Carry to Exhausted") and not tab.is_visible("Carry to Rejected")
  tab.click("Carry to Bob")
  expect tab.texts(css(".column .papers"))
    == ["9 papers", "13 papers", "0 papers", "0 papers", "4 papers"]
  expect tab.texts(css("#ledger")) == ["22.000 in the columns + 0.000 lost to rounding = 22"]
  expect tab.texts(css("#sheet tbody tr:last-child .amount")) == ["22.000", "22.000"]
  expect tab.texts(css("#result")) == ["Bob is elected."]
}
