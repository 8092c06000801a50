// Puts margins, challenges and rulings into words for a scrutineer.
import ./challenges { Challenge, Lookout }
import ./changes { Change, papers_in }
import ./commentary { in_series, listed, papers_in_words }
import ./contest { Candidate, Paper }
import ./count { Count }
import ./difference { Difference }
import ./margins { Margin }
import ./preferences { Preference }
import ./rulings { Objection }
import ./votes { Thousandths, in_words }

pub fn margin_in_words(margin: Margin, gap: Thousandths, names: [Text]) -> Text {
  votes = in_words(gap)
  match margin {
    :elimination(ahead, behind) if gap == 0 =>
      "{names[behind]} goes out on a tie with {names[ahead]}."
    :elimination(ahead, behind) => "{names[behind]} goes out, {votes} behind {names[ahead]}."
    :quota(ahead) => "{names[ahead]} is over the quota by {votes}."
    :surpluses(ahead, behind) if gap == 0 =>
      "{names[ahead]}'s surplus moves first, on a tie with {names[behind]}'s."
    :surpluses(ahead, behind) =>
      "{names[ahead]}'s surplus moves first, {votes} larger than {names[behind]}'s."
    :last_seat(ahead, behind) =>
      "{names[ahead]} takes the last seat, {votes} ahead of {names[behind]}."
  }
}

pub fn ranking_in_words(ranking: [Candidate], names: [Text]) -> Text {
  ranking.map(choice => names[choice]).join(" › ")
}

// A rejected paper is written as a ranking, unless that would hide a skipped number.
pub fn as_marked(marks: [Preference], names: [Text]) -> Text {
  if marks.is_empty() { return "No marks" }
  var words = "", previous = 0
  for mark in marks {
    if mark.number - 1 > previous {
      return in_series(marks.map(it => "{names[it.candidate]} ({it.number})"))
    }

    if previous > 0 {
      words.add(if mark.number == previous { " = " } else { " › " })
    }

    words.add(names[mark.candidate])
    previous = mark.number
  }

  words
}

pub fn paper_in_words(paper: Paper, names: [Text]) -> Text {
  match paper {
    :valid(ranking) => ranking_in_words(ranking, names)
    :rejected(marks) => as_marked(marks, names)
  }
}

pub fn change_in_words(change: Change, names: [Text]) -> Text {
  papers = "{change.papers.with_commas()} × {paper_in_words(change.from, names)}"
  :valid(ranking) = change.to else return papers
  "{papers} {if change.from is :valid(_) { "read" } else { "admitted" }} as {ranking_in_words(ranking, names)}"
}

// As in "2 papers ruled out". A challenge asks for one kind of change.
pub fn demand(changes: [Change]) -> Text {
  verb = match (changes.first()?.from, changes.first()?.to) {
    (some(:rejected(_)), _) => "admitted"
    (_, some(:valid(_))) => "reread"
    else => "ruled out"
  }

  "{papers_in_words(papers_in(changes))} {verb}"
}

pub fn objection_in_words(objection: Objection) -> Text {
  match objection {
    :not_a_ranking => "A ranking needs one or more of the candidates, with none twice."
    :same_ranking => "That's how these papers are read already. Give another ranking."
    :too_few(0) => "All of these papers have a ruling, and a paper can have only one."
    :too_few(1) => "Only 1 of these papers has no ruling, so no more can be challenged."
    :too_few(free) =>
      "Only {free.with_commas()} of these papers have no ruling, so no more can be challenged."
    :no_valid_paper => "That would leave no valid paper to count."
  }
}

fn in_place_of(seated: [Candidate], unseated: [Candidate], names: [Text]) -> Text {
  verb = if seated.size == 1 { "wins" } else { "win" }
  "{listed(seated, names)} {verb} in place of {listed(unseated, names)}"
}

// It's none if the winners are the same.
pub fn change_of_winners(difference: Difference, names: [Text]) -> Text? {
  if difference.seated.is_empty() { return none }
  in_place_of(difference.seated, difference.unseated, names)
}

// Whether and how a recount changes the order of elimination and the seats.
pub fn comparison(official: Count, recount: Count, names: [Text]) -> Text {
  (before, after) = (official.eliminated(), recount.eliminated())
  difference = Difference(official, recount)
  winners = change_of_winners(difference, names)
  if not difference.keeps_order {
    return "The order of elimination changes from {in_turn(before, names)} to {in_turn(after, names)}."
      + " {winners else "No seat changes"}."
  }

  verdict = match winners {
    some(words) => "{words}. The order of elimination doesn't change."
    none if official.seats == 1 => "Neither the order of elimination nor the seat changes."
    none => "Neither the order of elimination nor any seat changes."
  }

  if after.size < before.size {
    "{verdict} The count ends without eliminating {listed(before[after.size..], names)}."
  } else if after.size > before.size {
    "{verdict} The count goes on to eliminate {in_turn(after[before.size..], names)}."
  } else {
    verdict
  }
}

fn in_turn(candidates: [Candidate], names: [Text]) -> Text {
  candidates.map(candidate => names[candidate]).join(" then ")
}

pub fn consequence(challenge: Challenge, names: [Text]) -> Text {
  turn = match challenge.instead {
    :eliminate(loser) => "{names[loser]} goes out next instead"
    :share(winner) => "{names[winner]}'s surplus moves next instead"
    :declare => "The count ends here"
  }

  if not challenge.changes_seat() {
    return "{turn}. The order of elimination changes, but not the winners."
  }

  "{turn}, and {in_place_of(challenge.seated, challenge.unseated, names)}."
}

// It's shown before the next step is called, so it names nobody.
pub fn warning(lookout: Lookout) -> Text? {
  challenge = try lookout.challenges.last()
  papers = challenge.size().with_noun("challenged paper", "challenged papers")
  prize = if challenge.changes_seat() { "a seat" } else { "the order of elimination" }
  "Look closely: {papers} could change {prize} here."
}

// What a challenge would do for the candidate whom a scrutineer is watching for.
pub table Stake | is_welcome: Bool | words: Str {
  wins_seat     | true             | "would win a seat"
  loses_seat    | false            | "would lose their seat"
  is_spared     | true             | "would stay in for now"
  goes_out      | false            | "would go out next"
}

pub fn stake_of(candidate: Candidate, challenge: Challenge) -> Stake? {
  if challenge.seated.has(candidate) { return :wins_seat }
  if challenge.unseated.has(candidate) { return :loses_seat }
  if challenge.replaces == :eliminate(candidate) and challenge.instead != :declare {
    return :is_spared
  }

  if challenge.instead == :eliminate(candidate) { return :goes_out }
  none
}

expect margin_in_words(:elimination(0, 1), 0, ["A", "B"]) == "B goes out on a tie with A."

expect margin_in_words(:last_seat(0, 1), 1500, ["A", "B"])
  == "A takes the last seat, 1.500 votes ahead of B."

expect margin_in_words(:surpluses(1, 0), 1000, ["A", "B"])
  == "B's surplus moves first, 1 vote larger than A's."
