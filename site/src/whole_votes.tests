// The Whole votes switch, as it reads on the page.
import test_tabs { BrowserTab, css, open_tab }
import ./earlier_saves
import ./entry { riverside }
import ./helpers { Drawn, mill_ward }
import ./page_helpers { press_each, store_ballots, store_count, table_with, votes_in }

with test_tabs

fn in_whole_votes(ballots: Str, seats: Int = 1) -> BrowserTab {
  tab = table_with(ballots, seats: seats)
  tab.click("Whole votes")
  tab
}

// A round from top to bottom, with each change before its figure.
fn round_on(tab: BrowserTab, round: Int, sheet: Str = "#sheet") -> Text {
  tab.texts(css("{sheet} td:nth-child({round + 1})")).join(", ")
}

fn sum_in(tab: BrowserTab) -> Text { tab.texts(css("#ledger")).join("") }

test "the switch is remembered, and isn't a step of Undo" {
  tab = table_with(mill_ward)
  expect not tab.is_checked("Whole votes")
  tab.click("Finish round")
  tab.click("Whole votes")
  expect round_on(tab, 1) == "9, 8, 5, 0, 0, 22" and round_on(tab, 2) == "9, +5 13, −5 0, 0, 0, 22"
  expect votes_in(tab) == "9 13 0 0"
  tab.click("Undo")
  expect round_on(tab, 2) == "" and tab.is_checked("Whole votes") and tab.is_disabled("Undo")
  tab.reload()
  expect round_on(tab, 1) == "9, 8, 5, 0, 0, 22" and tab.is_checked("Whole votes")
  tab.click("Whole votes")
  expect round_on(tab, 1) == "9.000, 8.000, 5.000, 0.000, 0.000, 22.000"
  expect votes_in(tab) == "9.000 8.000 5.000 0.000"
}

test "the switch joins the settings that an earlier version saved, and is shared by tabs" {
  (tab, other) = (open_tab("/"), open_tab("/"))
  tab.store(:local, "interests", earlier_saves.interests_without_switch)
  expect not tab.is_checked("Whole votes")
  tab.click("Whole votes")
  other.type("I'm watching for", "Dev")
  expect tab.is_checked("Whole votes") and other.is_checked("Whole votes")
  expect (tab.value("Challenging up to"), tab.value("Kind of challenge")) == ("4", "rereading")
}

test "a paper's value, a reason and a margin keep their places" {
  tab = in_whole_votes("7 x Ann > Bob\n3 x Ann > Cat\n6 x Bob\n5 x Cat", seats: 2)
  tab.click("Share Ann's surplus")
  expect tab.texts(css(".slip")) == ["7 papers at 0.200", "3 papers at 0.200"]
  tab.click("Finish round")
  expect round_on(tab, 2) == "−2 8, +1 7, +1 6, 0, 0, 21" and votes_in(tab) == "8 7 6 0"
  expect tab.texts(css(".margin")).has("Cat goes out, 1.800 votes behind Bob.")
  tab.click("Eliminate Cat")
  expect tab.has_text(css("#working"), "Cat is last, with 5.600 votes.")
  tab.click("Finish round")
  expect round_on(tab, 3) == "8, 7, −6 0, +6 6, 0, 21"
  expect tab.texts(css("#result")) == ["Ann and Bob are elected."]
}

test "a half goes up, but doesn't make a quota" {
  tab = in_whole_votes("2 x Ann > Bob\nAnn > Cat > Bob\nAnn\n2 x Bob\n2 x Cat > Bob", seats: 2)
  tab.click("Finish round")
  expect tab.texts(css(".legend")) == ["Quota 3"] and round_on(tab, 2) == "−1 3, +1 3, 2, 0, 0, 8"
  expect tab.texts(css("#column-1 .standing")) == ["Continuing"]
  tab.click("Eliminate Bob")
  expect tab.texts(css(".refusal")) == ["Bob has 2.500 votes, and someone else has fewer."]
  tab.click("Eliminate Cat")
  tab.click("Finish round")
  expect round_on(tab, 3) == "3, +2 5, −2 0, 0, 0, 8"
  expect tab.texts(css("#result")) == ["Ann and Bob are elected."]
}

test "a recount is in whole votes too, and upholding it leaves the switch on" {
  tab = in_whole_votes(mill_ward)
  tab.click("8 papers with Bob")
  tab.click("Challenge Bob › Cat")
  tab.type("Number of papers", "2")
  press_each(tab, ["Reread", "Remove Bob", "Add Bob", "Show the recount"])
  expect round_on(tab, 1, sheet: ".recount") == "9, 6, 7, 0, 0, 22"
  expect round_on(tab, 2, sheet: ".recount") == "9, −6 0, +6 13, 0, 0, 22"
  tab.click("Uphold")
  expect tab.is_checked("Whole votes") and round_on(tab, 1) == "9, 6, 7, 0, 0, 22"
}

test "thousands keep their commas" {
  tab = in_whole_votes("4000000 x Ann\n3500000 x Bob\n2499999 x Cat > Bob")
  tab.click("Finish round")
  expect round_on(tab, 2) == "4,000,000, +2,499,999 5,999,999, −2,499,999 0, 0, 0, 9,999,999"
  expect votes_in(tab) == "4,000,000 5,999,999 0 0"
  expect sum_in(tab) == "9,999,999 in the columns + 0 lost to rounding = 9,999,999"
}

// Ann's surplus leaves Bob and Cat on 2.500 each.
const two_halves = "2 x Ann > Bob\n2 x Ann > Cat\n2 x Bob\n2 x Cat > Bob"

test "a sheet whose whole votes don't add up has a line for the difference" {
  tab = in_whole_votes(two_halves, seats: 2)
  expect tab.texts(css("#sheet .line-label"))[4..] == ["Lost to rounding", "Total"]
  tab.click("Go to the end of round 3")
  expect tab.texts(css("#sheet .line-label"))[4..]
    == ["Lost to rounding", "Whole-vote rounding", "Total"]
  expect round_on(tab, 1) == "4, 2, 2, 0, 0, 0, 8"
  expect round_on(tab, 2) == "−1 3, +1 3, +1 3, 0, 0, −1 −1, 8"
  expect round_on(tab, 3) == "3, +2 5, −3 0, +1 1, 0, −1, 8"
  expect tab.has_text(css("#rules"), "whole-vote rounding")
  tab.click("Whole votes")
  expect round_on(tab, 2) == "−1.000 3.000, +0.500 2.500, +0.500 2.500, 0.000, 0.000, 8.000"
  expect not tab.has_text(css("#rules"), "whole-vote rounding")
}

test "the sum at the foot of the table adds up the totals as they're shown, even in mid round" {
  tab = in_whole_votes(two_halves, seats: 2)
  tab.click("Finish round")
  expect votes_in(tab) == "3 3 3 0"
  expect sum_in(tab) == "9 in the columns + 0 lost to rounding − 1 from whole-vote rounding = 8"

  // Ann's surplus of one vote is shared three ways, at 0.166 a paper.
  store_ballots(tab, 2, "2 x Ann > Bob\n2 x Ann > Cat\n2 x Ann\n3 x Bob\n3 x Cat")
  tab.click("Share Ann's surplus")
  tab.click("Show me")
  expect votes_in(tab) == "6 3 3 0"
  expect sum_in(tab) == "12 in the columns + 0 lost to rounding (exactly 0.004) = 12"
  tab.click("Show me")
  expect votes_in(tab) == "5 3 3 0"
  expect sum_in(tab)
    == "11 in the columns + 0 lost to rounding (exactly 0.004) + 1 from whole-vote rounding = 12"
  tab.click("Whole votes")
  expect sum_in(tab) == "11.996 in the columns + 0.004 lost to rounding = 12"
}

test "a loss of just half a vote goes up, and the sum still holds" {
  // Ann's 1,500 papers move at 0.333, and have a surplus of 500 to share.
  tab = in_whole_votes("1500 x Ann > Bob\n749 x Bob\n750 x Cat", seats: 2)
  tab.click("Finish round")
  expect round_on(tab, 2) == "−500 1,000, +500 1,249, 750, 0, +1 1 exactly 0.500, −1 −1, 2,999"
  expect sum_in(tab)
    == "2,999 in the columns + 1 lost to rounding (exactly 0.500) − 1 from whole-vote rounding = 2,999"
}

test "the keys still work while the switch has the focus" {
  tab = in_whole_votes(mill_ward)
  tab.press_in("Whole votes", "f")
  expect votes_in(tab) == "9 13 0 0"
  tab.press_in("Whole votes", "ctrl+z")
  expect votes_in(tab) == "9 8 5 0"
}

test "the switch changes nothing that's counted, found or saved of the count" {
  tab = open_tab("/")
  tab.click("Carry to Farid")
  said = css("#facts, #tray, .watch-list, .standing, .papers")
  (before, saved) = (tab.texts(said), tab.stored(:local, "count"))
  tab.click("Whole votes")
  expect tab.texts(said) == before and tab.stored(:local, "count") == saved
}

// A search that started again would close the recount.
test "a recount stays open when another tab turns the switch on" {
  (tab, other) = (open_tab("/"), open_tab("/"))
  tab.click("See the recount without 2 papers, for round 6")
  other.click("Whole votes")
  expect tab.texts(css(".recount td:nth-child(7) .amount")).join(" ")
    == "68 0 0 59 0 59 68 15 0 −1 268"
}

const loses_a_little = "7 x Ann > Bob\n2 x Bob\n3 x Cat"

test "a loss that reads 0 is given exactly too" {
  tab = in_whole_votes(loses_a_little, seats: 2)
  expect sum_in(tab) == "12 in the columns + 0 lost to rounding = 12"
  tab.click("Finish round")
  expect round_on(tab, 1) == "7, 2, 3, 0, 0, 12"
  expect round_on(tab, 2) == "−2 5, +2 4, 3, 0, 0 exactly 0.005, 12"
  expect sum_in(tab) == "12 in the columns + 0 lost to rounding (exactly 0.005) = 12"
  tab.click("Whole votes")
  expect round_on(tab, 2) == "−2.000 5.000, +1.995 3.995, 3.000, 0.000, +0.005 0.005, 12.000"
  expect sum_in(tab) == "11.995 in the columns + 0.005 lost to rounding = 12"
}

test "a recount's loss is given exactly too" {
  tab = in_whole_votes("{loses_a_little}\nCat", seats: 2)
  press_each(tab, ["4 papers with Cat", "Challenge Cat", "Show the recount"])
  expect round_on(tab, 1, sheet: ".recount") == "7, 2, 3, 0, 0, 12"
  expect round_on(tab, 2, sheet: ".recount") == "−2 5, +2 4, 3, 0, 0 exactly 0.005, 12"
}

test "Riverside Council ends with exactly 0.402 lost" {
  tab = in_whole_votes(riverside.ballots, seats: riverside.seats)
  tab.click("Go to the end of round {tab.count(css(".round-track button"))}")
  expect sum_in(tab).contains(" + 0 lost to rounding (exactly 0.402) ")
  expect tab.texts(css("#sheet td:last-child")).has("0 exactly 0.402")
}

// The loss in each round of the sheet, and then at the foot of the table, without any change.
fn losses_in(tab: BrowserTab, candidates: Size) -> List<Text> {
  cells = "#sheet tbody tr:nth-of-type({candidates + 2}) td"
  in_sum = sum_in(tab).cut_text(" lost to rounding")
  note = (in_sum.1 else panic("the sum has a loss")).cut('(').1.map(it => " {it.cut(')').0}")
  tab.texts(css(cells))[1..]
      .map(cell => cell.words().list().filter(word => not word.starts_with("+")).join(" "))
    + ["{in_sum.0.cut_last(' ').1 else ""}{note else ""}"]
}

type Moves = Int where 0 <= it <= 12

table Crowd | times: Int {
  small     | 1
  middling  | 137
  large     | 1000
}

test "whatever loss shows with the switch off can be read with it on, even in mid round" (
  drawn: Drawn,
  crowd: Crowd,
  moves: Moves,
) {
  var contest = drawn.contest()
  if contest.ballots.is_empty() { return }
  for edit ballot in contest.ballots { ballot.papers *= crowd.times }
  tab = open_tab("/")
  store_count(tab, contest)
  for move in 0..moves {
    tab.press(if move % 3 == 2 { "f" } else { "s" })
  }

  exact = losses_in(tab, contest.names.size)
  tab.click("Whole votes")
  expect losses_in(tab, contest.names.size) == exact.map(figure => {
    thousandths = figure.replace(".", "").to_int() else panic("it's a figure")
    whole = (thousandths + 500) / 1000
    if figure.ends_with(".000") { "{whole}" } else { "{whole} exactly {figure}" }
  })
}
