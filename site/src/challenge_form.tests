import test_tabs { BrowserTab, css, open_tab, wait }
import ./entry { book_club }
import ./helpers { mill_ward }
import ./page_helpers { press_each, start_offer, store_ballots, table_with, votes_in }

with test_tabs

fn pick(tab: BrowserTab, column: Str, marks: Str, papers: Int) {
  tab.click(css(".column[aria-label={column}] .papers button"))
  tab.click("Challenge {marks}")
  tab.type("Number of papers", "{papers}")
}

fn refusal_in(tab: BrowserTab) -> Text { tab.texts(css("p.danger[role=alert]")).join("") }

fn first_round_of_recount(tab: BrowserTab) -> Text {
  tab.texts(css(".recount td:nth-child(2) .amount")).join(" ")
}

test "my own challenge shows its recount, and closing that leaves the table as it was" {
  tab = table_with(mill_ward)
  tab.click("Eliminate Cat")
  (before, saved) = (tab.texts(css("#table")), tab.stored(:local, "count"))
  pick(tab, "Bob", "Bob › Cat", 1)
  press_each(tab, ["Reread", "Remove Bob", "Add Bob", "Show the recount"])
  expect first_round_of_recount(tab) == "9.000 7.000 6.000 0.000 0.000 22.000"
  expect tab.texts(css(".recount > p")) == [
    "With 1 × Bob › Cat read as Cat › Bob, the quota is 12. Bob is elected.",
    "Neither the order of elimination nor the seat changes.",
  ]
  press_each(tab, ["Close", "Back to the list", "Close"])
  expect tab.texts(css("#table")) == before and tab.stored(:local, "count") == saved
}

test "a rereading can end the count at its first round" {
  tab = table_with(book_club.ballots, seats: 2)
  pick(tab, "Emma", "Emma › Beloved", 2)
  press_each(tab, ["Reread", "Remove Emma", "Remove Beloved", "Add Dracula", "Show the recount"])
  expect tab.texts(css(".recount th")) == ["Round", "1. First choices"]
  expect first_round_of_recount(tab) == "7.000 7.000 4.000 2.000 0.000 0.000 20.000"
  expect tab.texts(css("#recount-changes")) == [
    "Dracula wins in place of Beloved. The order of elimination doesn't change."
      + " The count ends without eliminating Ulysses.",
  ]
}

test "two rulings are upheld, saved, withdrawn and brought back" {
  set_time_limit(120s)
  tab = table_with(mill_ward)
  pick(tab, "Bob", "Bob › Cat", 2)
  press_each(tab, ["Reread", "Remove Bob", "Add Bob", "Show the recount", "Uphold"])
  expect votes_in(tab) == "9.000 6.000 7.000 0.000" and tab.count(css("dialog")) == 0
  tab.click("Finish round")
  expect votes_in(tab) == "9.000 0.000 13.000 0.000"
    and tab.texts(css("#result")) == ["Cat is elected."]

  pick(tab, "Cat", "Cat › Bob", 6)
  expect tab.texts(css("#free")) == ["Of 7 papers, 5 have no ruling."]
  tab.click("Show the recount")
  expect refusal_in(tab) == "Only 5 of these papers have no ruling, so no more can be challenged."
  tab.type("Number of papers", "5")
  tab.click("Show the recount")
  expect tab.has_text(css("#recount-changes"), "Ann wins in place of Cat.")
  tab.click("Uphold")
  tab.reload()
  expect tab.texts(css("#facts")) == ["Mine · 1 seat · 17 valid papers · 9 rejected · quota 9"]
  expect votes_in(tab) == "9.000 6.000 2.000 0.000"
    and tab.texts(css("#result")) == ["Ann is elected."]
  expect tab.texts(css("#rulings p")) == [
    "Compared with no rulings, Ann wins in place of Bob.",
    "2 papers reread: 2 × Bob › Cat read as Cat › Bob",
    "5 papers ruled out: 5 × Cat › Bob",
  ]
  tab.click("Paste ballots")
  expect tab.value("Ballots") == mill_ward
  tab.click("Cancel")

  tab.click("Withdraw ruling 1")
  expect votes_in(tab) == "9.000 8.000 0.000 0.000"
  tab.click("Withdraw ruling 1")
  expect tab.texts(css("#facts")) == ["Mine · 1 seat · 22 valid papers · 4 rejected · quota 12"]
  expect votes_in(tab) == "9.000 8.000 5.000 0.000"
  tab.click("Undo")
  start_offer(tab, "Book club")
  expect tab.count(css(".ruling")) == 0 and tab.texts(css(".column h3")).last() == "Exhausted"
  tab.click("Undo")
  expect tab.texts(css(".ruling")) == ["5 papers ruled out: 5 × Cat › Bob"]
  expect votes_in(tab) == "9.000 8.000 0.000 0.000"
}

test "no ruling or withdrawal leaves the count without a valid paper" {
  tab = table_with("Candidates: Ann, Bob\nAnn\nRejected: Bob")
  pick(tab, "Ann", "Ann", 1)
  tab.click("Show the recount")
  expect refusal_in(tab) == "That would leave no valid paper to count."
  tab.press("escape")
  for (column, marks) in [("Rejected", "Bob"), ("Ann", "Ann")] {
    pick(tab, column, marks, 1)
    press_each(tab, ["Show the recount", "Uphold"])
  }

  tab.click("Withdraw ruling 1")
  expect refusal_in(tab) == "That would leave no valid paper to count."
  expect tab.texts(css("#result")) == ["Bob is elected."] and tab.count(css(".ruling")) == 2
  tab.click("Withdraw ruling 2")
  expect refusal_in(tab) == ""
  tab.click("Withdraw ruling 1")
  expect votes_in(tab) == "1.000 0.000 0.000"
}

test "an admission starts from the marks up to the break, and needs a choice" {
  tab = table_with("Ann > Bob > Cat\nRejected: 2 x Cat > Ann = Bob\nAnn = Bob")
  pick(tab, "Rejected", "Cat › Ann = Bob", 2)
  expect tab.texts(css(".choice")) == ["1. Cat"] and not tab.is_visible("Add Cat")
  press_each(tab, ["Back to the list", "Challenge Ann = Bob", "Show the recount"])
  expect refusal_in(tab) == "A ranking needs one or more of the candidates, with none twice."
  press_each(tab, ["Add Cat", "Add Ann", "Show the recount", "Uphold"])
  expect tab.texts(css(".ruling")) == ["1 paper admitted: 1 × Ann = Bob admitted as Cat › Ann"]
}

test "any number of exhausted papers can be ruled out, and then can't be admitted" {
  tab = table_with("4000000 x Ann\n3500000 x Bob\n2500000 x Cat")
  tab.click("Finish round")
  pick(tab, "Exhausted", "Cat", 2_500_000)
  press_each(tab, ["Show the recount", "Uphold"])
  expect tab.has_text(css("#facts"), "7,500,000 valid papers · 2,500,000 rejected")
  pick(tab, "Rejected", "Cat", 1)
  tab.click("Show the recount")
  expect refusal_in(tab) == "All of these papers have a ruling, and a paper can have only one."
}

test "a challenge needs a number of papers, and a rereading needs another ranking" {
  tab = table_with(mill_ward)
  pick(tab, "Bob", "Bob › Cat", 1)
  press_each(tab, ["Reread", "Show the recount"])
  expect refusal_in(tab) == "That's how these papers are read already. Give another ranking."
  tab.click("Rule out")
  for number in ["", "0", "-1", "1.5", "9", "10000001"] {
    tab.type("Number of papers", number)
    tab.click("Show the recount")
    expect tab.count(css(".recount")) == 0
  }

  expect refusal_in(tab) == "Only 8 of these papers have no ruling, so no more can be challenged."
}

test "a single paper that has no ruling is spoken of as one" {
  tab = table_with("5 x Ann\n2 x Bob")
  pick(tab, "Bob", "Bob", 1)
  press_each(tab, ["Show the recount", "Uphold"])
  pick(tab, "Bob", "Bob", 2)
  expect tab.texts(css("#free")) == ["Of 1 paper, 1 has no ruling."]
  tab.click("Show the recount")
  expect refusal_in(tab) == "Only 1 of these papers has no ruling, so no more can be challenged."
}

test "my challenge closes when another tab rules on the papers first" {
  (first, second) = (table_with(mill_ward), open_tab("/"))
  for tab in [first, second] {
    pick(tab, "Cat", "Cat › Bob", 5)
    tab.click("Show the recount")
  }

  second.click("Uphold")
  expect first.count(css("dialog")) == 0 and first.count(css(".ruling")) == 1
}

test "choices can be put in another order, on a phone too" {
  tab = table_with(mill_ward)
  tab.resize(360, 800)
  pick(tab, "Bob", "Bob › Cat", 1)
  tab.click("Reread")
  tab.press_in(css(".ranking li:first-child button:first-child"), "space")
  tab.press("down")
  tab.press("space")
  expect tab.texts(css(".choice")) == ["1. Cat", "2. Bob"] and tab.count(css(".recount")) == 0
  expect not tab.overflows_horizontally(css("dialog"))
}

test "a choice can be dragged, and leaving the recount goes back to my challenge as it was" {
  set_time_limit(120s)
  tab = table_with(mill_ward)
  tab.resize(1280, 800)
  pick(tab, "Bob", "Bob › Cat", 2)
  tab.click("Reread")
  wait(1s)
  tab.point_at(css(".ranking"), 150.0, 20.0)
  tab.pointer_down()
  for down in [40.0, 85.0] {
    tab.point_at(css(".ranking"), 150.0, down)
    wait(100ms)
  }

  tab.pointer_up()
  wait(1s)
  press_each(tab, ["Show the recount", "Close", "Show the recount"])
  tab.press("escape")
  expect tab.count(css(".recount")) == 0 and tab.value("Number of papers") == "2"
  expect tab.texts(css(".choice")) == ["1. Cat", "2. Bob"]
}

test "nothing that I do at random with a challenge breaks the page" {
  set_time_limit(120s)
  tab = table_with(mill_ward)
  pick(tab, "Bob", "Bob › Cat", 2)
  press_each(tab, ["Show the recount", "Uphold"])
  pick(tab, "Rejected", "Cat › Ann", 2)
  tab.run_random_steps(60)
}

test "an open challenge doesn't outlive its contest, when another tab replaces that" {
  tab = table_with(mill_ward)
  pick(tab, "Rejected", "Cat › Ann", 2)
  tab.click("Show the recount")
  store_ballots(tab, 1, "2 x Dan\nEve")
  expect tab.count(css("dialog")) == 0 and votes_in(tab) == "2.000 1.000 0.000"
}
