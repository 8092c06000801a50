import test_tabs { BrowserTab, css, open_tab }
import ./changes { Change, ruled_out }
import ./contest { Ballot }
import ./earlier_saves
import ./entry { harbour }
import ./helpers { mill_ward }
import ./page_helpers { open_saved, store_ballots, table_with, votes_in }

with test_tabs

const as_cast = "93.000 27.000 28.000 28.000 22.000 32.000 40.000 0.000"
const without_two = "93.000 25.000 28.000 28.000 22.000 32.000 40.000 0.000"

fn uphold_listed(tab: BrowserTab) {
  tab.click("See the recount without 2 papers, for round 6")
  tab.click("Uphold")
}

test "a listed challenge is upheld, and the count restarts as the recount that was shown" {
  tab = open_tab("/")
  expect tab.count(css("#rulings")) == 0
  tab.click("See the recount without 2 papers, for round 6")
  shown = tab.texts(css("dialog td"))
  tab.click("Uphold")
  expect tab.count(css("dialog")) == 0 and tab.is_visible("Round 1 is counted")
  expect tab.texts(css("#facts"))
    == ["Harbour Ward · 3 seats · 268 valid papers · 2 rejected · quota 68"]
  expect tab.texts(css(".ruling")) == ["2 papers ruled out: 2 × Bruno › Esme › Dev"]
  expect tab.texts(css("#rulings-effect"))
    == ["Compared with no rulings, Farid wins in place of Dev."]
  tab.click("Go to the end of round 7")
  expect tab.texts(css("#sheet td")) == shown
}

test "upholding and withdrawing are one step of Undo each" {
  tab = open_tab("/")
  uphold_listed(tab)
  tab.click("Finish round")
  tab.click("Withdraw ruling 1")
  expect votes_in(tab) == as_cast and tab.count(css("#rulings, #column-8")) == 0
  tab.click("Undo")
  expect tab.is_visible("Round 2 is counted") and tab.count(css("#rulings, #column-8")) == 2
  for _ in 0..2 { tab.click("Undo") }
  expect tab.is_visible("Round 2: Amara's surplus") and tab.count(css(".ruling")) == 0
  tab.click("Redo")
  expect votes_in(tab) == without_two
}

test "tabs share rulings, and a recount closes when another tab's ruling makes it stale" {
  (first, second) = (open_tab("/"), open_tab("/"))
  first.click("See the recount without 1 paper, for round 3")
  uphold_listed(second)
  expect first.count(css("dialog")) == 0 and votes_in(first) == without_two
  first.click("Withdraw ruling 1")
  expect votes_in(second) == as_cast and second.is_disabled("Undo")
}

test "a ruling isn't put on a contest that another tab has only just started" {
  tab = open_tab("/")
  store_ballots(tab, 1, "4 x Ann\n3 x Bob", is_heard: false)
  uphold_listed(tab)
  tab.reload()
  expect votes_in(tab) == without_two
}

test "saved rulings that don't fit the ballots are left out, and the page says so" {
  tab = open_tab("/")
  store_ballots(tab, 1, mill_ward, upheld: [
    [ruled_out(Ballot { ranking: [each(0, 7)], papers: 10 })],
  ])
  expect tab.count(css("#unruled")) == 1 and votes_in(tab) == "9.000 8.000 5.000 0.000"
}

test "a double click withdraws one ruling" {
  tab = open_tab("/")
  one = ruled_out(Ballot { ranking: [0], papers: 1 })
  store_ballots(tab, 1, mill_ward, upheld: [[one], [one]])
  tab.double_click("Withdraw ruling 1")
  expect votes_in(tab) == "8.000 8.000 5.000 0.000" and tab.count(css("#unruled")) == 0
  expect tab.texts(css("#rulings-effect"))
    == ["Compared with no rulings, the winners are the same."]
}

test "the form warns that starting a count drops the rulings, even with the same ballots" {
  tab = open_tab("/")
  uphold_listed(tab)
  tab.click("Paste ballots")
  expect tab.texts(css("#dropped")) == ["Starting a count drops your 1 ruling."]
  tab.click("Start the count")
  expect votes_in(tab) == as_cast
  tab.click("Paste ballots")
  expect tab.count(css("#dropped")) == 0
  tab.click("Cancel")
  tab.click("Undo")
  expect votes_in(tab) == without_two
}

const now_refused = "4 x Ann\n3 x Bob\n2 x Cat\nSeats: 2"

test "a refused contest's ruling doesn't touch the sample that stands in for it" {
  tab = open_saved(earlier_saves.refused_count_with_ruling)
  expect tab.texts(css("#facts")) == ["Harbour Ward · 3 seats · 270 papers · quota 68"]
  expect votes_in(tab) == as_cast and tab.count(css("#rulings")) == 0
  expect tab.has_text(css("#unread"), "Mine")
  tab.click("Paste ballots")
  expect tab.value("Ballots") == now_refused and tab.has_text(css("#verdict"), "Line 4: “Seats: 2”")
}

test "whatever rulings a refused contest had, the page is as it would be with none" {
  set_time_limit(120s)
  (seats, ballots) = each((1, now_refused), (1, "1,Ann\n2,Ann\n3,Bob"), (9, harbour.ballots[..]))
  tab = table_with(ballots, seats: seats)
  with_none = tab.screen()

  // Each of these would fit the sample.
  for at, ballot in harbour.contest().ballots {
    reread = Change { ..ruled_out(ballot), to: :valid([(ballot.ranking[0] + 1) % 7]) }
    store_ballots(tab, seats, ballots, upheld: [
      [if at % 2 == 0 { ruled_out(ballot) } else { reread }],
    ])
    expect tab.screen() == with_none
  }
}

test "the sample that stands in takes rulings of its own, and the ballots stay to be mended" {
  tab = open_tab("/")
  store_ballots(tab, 1, now_refused, upheld: [[ruled_out(Ballot { ranking: [2], papers: 1 })]])
  uphold_listed(tab)
  tab.reload()
  expect votes_in(tab) == without_two and tab.count(css(".ruling")) == 1
  tab.click("Withdraw ruling 1")
  expect votes_in(tab) == as_cast and tab.count(css("#rulings, #unruled")) == 0
  tab.click("Undo")
  expect votes_in(tab) == without_two
  tab.click("Paste ballots")
  expect tab.value("Ballots") == now_refused
  tab.type("Ballots", "4 x Ann\n3 x Bob\n2 x Cat")
  tab.click("Start the count")
  expect votes_in(tab) == "4.000 3.000 2.000 0.000" and tab.count(css("#rulings, #unruled")) == 0
  tab.click("Undo")
  expect votes_in(tab) == without_two and tab.has_text(css("#unread"), "Mine")
}

test "a saved stand-in opens with its own ruling, and not the refused contest's" {
  tab = open_saved(earlier_saves.refused_count_with_stand_in)
  expect tab.is_visible("Round 2 is counted")
  expect tab.texts(css("#facts"))
    == ["Harbour Ward · 3 seats · 268 valid papers · 2 rejected · quota 68"]
  expect tab.texts(css(".ruling")) == ["2 papers ruled out: 2 × Bruno › Esme › Dev"]
  tab.click("Paste ballots")
  expect tab.value("Contest") == "Mine" and tab.value("Ballots") == now_refused
}

test "a move and its Undo save both lists of rulings just as they were" {
  tab = open_saved(earlier_saves.refused_count_with_stand_in)
  tab.click("Finish round")
  expect tab.stored(:local, "count") != earlier_saves.refused_count_with_stand_in
  tab.click("Undo")
  expect tab.stored(:local, "count") == earlier_saves.refused_count_with_stand_in
}
