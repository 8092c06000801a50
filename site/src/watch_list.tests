import test_tabs { BrowserTab, becomes_true, css, open_tab, wait }
import ./challenges { lookouts, try_challenge }
import ./contest { Ballot, Contest }
import ./count { Count }
import ./earlier_saves
import ./helpers { City, Ward, contest_of, mill_ward }
import ./page_helpers {
  fill_form, open_editor, start_ballots, start_count, start_offer, store_ballots, store_count,
  table_with, votes_in,
}
import ./trials { trials }

with test_tabs

test "the close rounds are listed with their margins and the papers to challenge" {
  tab = open_tab("/")
  expect tab.texts(css(".close-round h3")) == ["End of round 3", "End of round 5", "End of round 6"]
  expect tab.texts(css(".close-round .badge")) == ["Order at stake", "Narrow", "A seat at stake"]
  expect tab.texts(css(".margin")) == [
    "Bruno goes out, 1 vote behind Cleo.",
    "Greta is over the quota by 1.968 votes.",
    "Farid goes out, 1.687 votes behind Dev.",
  ]
  expect tab.texts(css(".challenge > p:first-child")) == [
    "With 1 paper ruled out: Cleo goes out next instead. The order of elimination changes, but not the winners.",
    "With 2 papers ruled out: Dev goes out next instead, and Farid wins in place of Dev.",
  ]
  expect tab.texts(css(".struck-papers li"))
    == ["1 × Cleo › Greta › Farid", "2 × Bruno › Esme › Dev"]
  expect tab.texts(css(".round-track .close")) == ["3", "5", "6"]
}

test "a tie between surpluses and a tie for last place are listed, with the seat that each decides" {
  tab = open_tab("/")
  start_ballots(tab, 3, "8 x Ann > Cat\n8 x Bob > Dan\n2 x Cat\n2 x Dan")
  expect tab.texts(css("#facts")) == ["Your contest · 3 seats · 20 papers · quota 6"]
  expect tab.texts(css(".close-round :is(h3, .badge, .margin), .challenge > p, .struck-papers li"))
    == [
      "End of round 1",
      "A seat at stake",
      "Ann's surplus moves first, on a tie with Bob's.",
      "With 1 paper ruled out: Bob's surplus moves next instead, and Dan wins in place of Cat.",
      "1 × Ann › Cat",
      "End of round 2",
      "Narrow",
      "Bob is over the quota by 2 votes.",
      "End of round 3",
      "A seat at stake",
      "Dan goes out on a tie with Cat.",
      "With 1 paper ruled out: The count ends here, and Dan wins in place of Cat.",
      "1 × Cat",
    ]
}

test "a smaller challenge has fewer places to look" {
  tab = open_tab("/")
  tab.type("Challenging up to", "1 paper")
  expect tab.texts(css(".close-round h3")) == ["End of round 3"]
}

test "a landslide has nowhere to look" {
  tab = open_editor()
  fill_form(tab, 1, "90 x Ann\n20 x Bob")
  tab.click("Start the count")
  expect tab.count(css(".close-round")) == 0 and tab.is_visible(css(".all-clear"))
}

test "a scrutineer is told what's at stake for their own candidate" {
  tab = open_tab("/")
  for (name, stakes) in [
    ("Dev", "Dev would lose their seat."),
    ("Farid", "Farid would win a seat."),
    ("Bruno", "Bruno would stay in for now."),
    ("Cleo", "Cleo would go out next."),
    ("Amara", ""),
  ] {
    tab.type("I'm watching for", name)
    expect tab.texts(css(".stake")).join(" ") == stakes
    expect tab.texts(css(".watched h3")) == [name]
  }

  tab.type("I'm watching for", "Everyone")
  expect tab.count(css(".watched")) == 0
}

test "a listed round can be put on the table" {
  tab = open_tab("/")
  tab.click("End of round 6")
  expect tab.is_visible("Round 6 is counted")
  expect votes_in(tab) == "68.000 0.000 0.000 60.500 0.000 58.813 68.000 14.589"
  expect tab.texts(css("#warning"))
    == ["Look closely: 2 challenged papers could change a seat here."]
  tab.click("Go to the end of round 1")
  expect votes_in(tab) == "93.000 27.000 28.000 28.000 22.000 32.000 40.000 0.000"
  expect tab.count(css("#warning")) == 0
}

test "a long search says that it's under way, and starts again for a new contest" {
  tab = open_tab("/")
  tab.type("Challenging up to", "10 papers")
  start_offer(tab, "Riverside Council")
  expect tab.count(css("progress")) == 1 and tab.count(css(".harmless, .all-clear")) == 0
  expect tab.has_text(css(".watch-list"), "Still looking.")
  expect becomes_true(5s, () => tab.count(css("progress")) == 0)
  expect not tab.has_text(css(".watch-list"), "Still looking.")
  expect tab.texts(css(".close-round.seat .margin"))
    == ["Lindqvist goes out, 3.397 votes behind Tuiasosopo."]
}

test "a whole ward's list has a round that only the quota makes close" {
  tab = open_tab("/")
  tab.type("Challenging up to", "1 paper")
  start_count(tab, Ward { seed: 254, candidates: 10, seats: 3, rankings: 155 }.contest())
  expect becomes_true(5s, () => tab.count(css("progress")) == 0)
  expect tab.texts(css(".close-round.seat h3")) == ["End of round 3", "End of round 6"]
  expect tab.has_text(css(".small-print"), "It also tries each ranking by itself.")
}

test "a seat that one paper decides through rounding is listed, though its margin is wide" {
  tab = open_tab("/")

  // A's 25,000 papers move at 0.200, and without one of them at 0.199.
  start_count(tab, City { thousands: 25, share: 200, nudge: 0, spare: 0, lead: 21 }.contest())
  expect becomes_true(5s, () => tab.count(css("progress")) == 0)
  expect tab.texts(css(".close-round.seat .margin"))
    == ["B takes the last seat, 21 votes ahead of C."]
  expect tab.texts(css(".struck-papers li")) == ["1 × A › B"]
  expect tab.has_text(css(".small-print"), "There are too many rankings here to try each one.")
}

test "a recount that's open doesn't outlive its contest, when another tab replaces that" {
  (first, second) = (open_tab("/"), open_tab("/"))
  first.click("See the recount without 2 papers, for round 6")
  expect first.count(css("dialog")) == 1

  // This has a challenge in its first round, and far fewer candidates.
  start_count(second, contest_of(3, 1, [(4, "A"), (3, "BC"), (2, "CB")]))
  expect first.count(css("dialog")) == 0
  expect first.texts(css(".struck-papers li")) == second.texts(css(".struck-papers li"))
  expect first.texts(css(".close-round h3")) == ["End of round 1", "End of round 2"]
}

// The search takes two slices here, and one of its last trials is among the best.
test "a search that goes in slices lists what one that didn't pause would" {
  ward = Ward { seed: 6, candidates: 8, seats: 3, rankings: 101 }.contest()
  contest = Contest { ..ward, ballots: ward.ballots[..100].list() }
  official = Count.complete(contest)
  found = trials(contest, contest, :ruling_out, 3)
    .filter_map(changes => try_challenge(contest, official, changes))
  struck = lookouts(official, found).flat_map(it => it.challenges).flat_map(it => it.changes)

  tab = open_tab("/")
  start_count(tab, contest)
  expect tab.count(css("progress")) == 1
  expect becomes_true(5s, () => tab.count(css("progress")) == 0)
  expect tab.texts(css(".struck-papers li")) == struck.map(it => change_in_words(it, contest.names))
}

// Each ranking of three people from A to M has 3 papers. Yan has 3 too, and Zed has 2.
fn yan_and_zed() -> Contest {
  var ballots = List<Ballot>()
  for code in 0..13 * 13 * 13 {
    ranking: List<Size> = [code / 169, code / 13 % 13, code % 13]
    if Set.of(ranking).size == 3 { ballots.push(Ballot { ranking, papers: 3 }) }
  }

  contest = contest_of(15, 3, [(3, "N"), (2, "O")])
  Contest {
    ..contest,
    names: contest.names[..13].list() + ["Yan", "Zed"],
    ballots: ballots + contest.ballots,
  }
}

fn is_searching(tab: BrowserTab) -> Bool { tab.count(css("progress")) == 1 }

test "a challenge is shown as soon as it's found, and goes when I'd challenge fewer papers" {
  tab = open_tab("/")
  store_count(tab, yan_and_zed())
  expect tab.has_text(css("#facts"), "3 seats · 5,153 papers") and is_searching(tab)
  expect tab.texts(css(".close-round h3"))[0] == "End of round 1"
  expect tab.has_text(
    css(".close-round:first-child"),
    "With 2 papers ruled out: Yan goes out next instead",
  )
  tab.type("Challenging up to", "1 paper")
  expect is_searching(tab) and not tab.has_text(css(".watch-list ol"), "With 2 papers")
  expect tab.texts(css(".close-round:first-child .badge")) == ["Narrow"]
}

// Each listed challenge, as its round's number and then its own words and papers.
fn shown_in(tab: BrowserTab) -> List<Text> {
  List
    .filled_by(tab.count(css(".close-round")), at => ".close-round:nth-child({at + 1})")
    .flat_map(card => {
      round = tab.texts(css("{card} h3"))[0]
      tab.texts(css("{card} .challenge")).map(words => "{round}{words}".words().list().join(""))
    })
}

fn as_shown(challenge: Challenge, names: [Text]) -> Text {
  papers = challenge.changes.map(it => change_in_words(it, names))
  words = "End of round {challenge.round} With {papers_in_words(challenge.size())} ruled out:"
    + " {consequence(challenge, names)} {papers.join(" ")} See the recount"
  words.words().list().join("")
}

// Reads the page at each pause, up to a limit. The progress bar says how many have been tried.
fn follow_search(tab: BrowserTab, contest: Contest, few: Few, pauses: Int) {
  official = Count.complete(contest)
  outcomes = trials(contest, contest, :ruling_out, few)
    .map(changes => try_challenge(contest, official, changes))
  found = outcomes.filter_map(it => it)
  allowed = Set.of(found.filter(it => it.size() <= few).map(it => as_shown(it, contest.names)))
  expect is_searching(tab)
  for _ in 0..pauses {
    shown = shown_in(tab)
    if not is_searching(tab) {
      expect shown == lookouts(official, found)
        .flat_map(it => it.challenges)
        .map(it => as_shown(it, contest.names))
      return
    }

    percent = tab.attribute(css("progress"), "value")?.to_int() else panic("it has no value")
    listed = found.filter(it => shown.has(as_shown(it, contest.names)))
    for due in outcomes[..percent * outcomes.size / 100].filter_map(it => it) {
      expect listed.any(
        it => it.round == due.round
          and it.size() <= due.size()
          and (it.changes_seat() or not due.changes_seat())
      )
    }

    expect shown.all(it => allowed.has(it)) and tab.count(css(".harmless, .all-clear")) == 0
    wait(1ms)
  }
}

test "at each pause the list has what's been found, for just this contest and this many papers" {
  set_time_limit(120s)
  seed = u32(each(0..4))
  first = Ward { seed, candidates: 12, seats: 3, rankings: 160 }.contest()
  second = Ward { seed: seed + 100, candidates: 8, seats: 2, rankings: 150 }.contest()
  tab = open_tab("/")
  tab.type("Challenging up to", "5 papers")
  store_count(tab, first)
  follow_search(tab, first, 5, 3)
  tab.type("Challenging up to", "2 papers")
  follow_search(tab, first, 2, 2)
  store_count(tab, second)
  follow_search(tab, second, 2, 100)
  expect not is_searching(tab)
}

test "a recount that's open stays the same when a smaller challenge takes its place" {
  tab = open_tab("/")
  store_count(tab, Ward { seed: 18, candidates: 12, seats: 3, rankings: 160 }.contest())
  opener = "See the recount without 2 papers, for round 4"
  tab.click(opener)
  recount = tab.texts(css("dialog"))
  expect is_searching(tab) and tab.has_text(css("dialog"), "The recount, with 2 papers ruled out")
  expect becomes_true(5s, () => not is_searching(tab))
  expect tab.texts(css("dialog")) == recount
  tab.click("Close")
  expect tab.count(css("dialog")) == 0 and not tab.is_visible(opener)
  expect tab.is_visible("See the recount without 1 paper, for round 4")
}

test "a recount that's open goes when another tab would challenge fewer papers" {
  (first, second) = (open_tab("/"), open_tab("/"))
  first.click("See the recount without 2 papers, for round 6")
  expect first.count(css("dialog")) == 1
  second.type("Challenging up to", "1 paper")
  expect first.count(css("dialog")) == 0
}

test "the search is for the kind of challenge that I choose, which is remembered" {
  tab = table_with(mill_ward)
  expect tab.value("Kind of challenge") == "ruling_out" and tab.count(css(".challenge")) == 0
  tab.type("Kind of challenge", "Admitting rejected papers")
  expect tab.count(css(".challenge")) == 0 and not is_searching(tab)
  tab.type("Kind of challenge", "Rereading, first two choices swapped")
  tab.reload()
  expect tab.texts(css(".close-round.seat h3, .challenge > p, .struck-papers li")) == [
    "End of round 1",
    "With 2 papers reread: Bob goes out next instead, and Cat wins in place of Bob.",
    "2 × Bob › Cat read as Cat › Bob",
  ]
  tab.click("See the recount with 2 papers reread, for round 1")
  tab.click("Uphold")
  expect votes_in(tab) == "9.000 6.000 7.000 0.000"
  expect tab.texts(css(".struck-papers li")) == ["1 × Cat › Bob read as Bob › Cat"]
}

test "admitting four of Mill Ward's papers raises the quota and changes the seat" {
  tab = table_with(mill_ward)
  tab.store(:local, "interests", earlier_saves.interests_without_kind)
  tab.type("Kind of challenge", "Admitting rejected papers")
  expect tab.texts(css(".struck-papers li")) == ["4 × Cat › Ann admitted as Cat › Ann"]
  tab.click("See the recount with 4 papers admitted, for round 1")
  expect tab.texts(css("#recount-summary")) == [
    "With 4 × Cat › Ann admitted as Cat › Ann, the quota is 14, and the count takes another turn"
      + " after round 1. Cat is elected.",
  ]
  expect tab.texts(css("dialog [data-mark=elected] .amount")) == ["17.000"]
}

test "the search leaves out papers that have a ruling" {
  tab = table_with("2 x Ann\n3 x Bob")
  expect tab.texts(css(".struck-papers li")) == ["1 × Bob"]
  store_ballots(tab, 1, "2 x Ann\nRejected: 3 x Bob")
  tab.type("Kind of challenge", "Admitting rejected papers")
  tab.click("See the recount with 3 papers admitted, for round 1")
  tab.click("Uphold")
  tab.type("Kind of challenge", "Ruling papers out")
  expect votes_in(tab) == "2.000 3.000 0.000" and tab.texts(css(".struck-papers li")) == []
}
