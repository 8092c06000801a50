// What the table says about the count, and about each move that a person tries.
import ./board { Refusal }
import ./contest { Candidate }
import ./count { Count }
import ./papers { Column }
import ./piles { Waiting }
import ./round { Step }
import ./votes { brief, exact, in_words }

pub fn papers_in_words(papers: Size) -> Text {
  if papers == 1 { "1 paper" } else { "{papers.with_commas()} papers" }
}

// As in "Ann, Bob, Cat", or "SMITH, Ann; JONES, Bob".
pub fn in_series(names: [Text]) -> Text { names.join(mark_between(names)) }

fn mark_between(names: [Text]) -> Str {
  if names.any(name => name.has(',')) { "; " } else { ", " }
}

// As in "Ann, Bob and Cat".
pub fn listed(candidates: [Candidate], names: [Text]) -> Text {
  words = candidates.map(candidate => names[candidate])
  if words.size < 2 { return words.join("") }
  "{words[..words.size - 1].join(mark_between(words))} and {words[words.size - 1]}"
}

pub fn are_elected(candidates: [Candidate], names: [Text]) -> Text {
  "{listed(candidates, names)} {if candidates.size == 1 { "is" } else { "are" }} elected"
}

pub fn heading(count: Count, names: [Text]) -> Text {
  done = count.rounds.size
  match count.step() {
    :share(winner) if count.is_carrying() => "Round {done + 1}: {names[winner]}'s surplus"
    :eliminate(loser) if count.is_carrying() => "Round {done + 1}: {names[loser]} is eliminated"
    :declare => "Round {done} ends the count"
    else => "Round {done} is counted"
  }
}

// Why the papers of the round that's under way are moving, and at what value.
pub fn working(count: Count, names: [Text]) -> Text {
  totals = count.latest().totals
  match count.step() {
    :share(winner) => {
      total = totals.votes(winner)
      surplus = brief(total - count.quota)
      lost = exact(count.board.lost - totals.lost)
      "{names[winner]} has {in_words(total)}, {surplus} over the quota. Each paper moves at its value"
        + " × {surplus} ÷ {brief(total)}, rounded down, which loses {lost} in all."
    }
    :eliminate(loser) => {
      is_tied =
        count.latest().continuing().count(other => totals.votes(other) == totals.votes(loser)) > 1
      reason = if is_tied { "lost a tie for last place" } else { "is last" }
      "{names[loser]} {reason}, with {in_words(totals.votes(loser))}. Each paper keeps its value."
    }
    :declare => ""
  }
}

// Who was elected at the end of the latest round, and why.
pub fn outcome(count: Count, names: [Text]) -> Text {
  round = count.latest()
  if round.elected.is_empty() { return "Nobody new has reached the quota." }
  by_quota = round.elected.filter(winner => round.totals.votes(winner) >= count.quota)
  unopposed = round.elected.filter(winner => not by_quota.has(winner))
  var sentences = List<Text>()
  if not by_quota.is_empty() {
    sentences.push("{are_elected(by_quota, names)}, having reached the quota.")
  }

  if not unopposed.is_empty() {
    sentences.push(
      "{are_elected(unopposed, names)}, as there are only as many candidates left as seats."
    )
  }

  sentences.join(" ")
}

pub fn why_not_called(step: Step, count: Count, names: [Text]) -> Text {
  totals = count.latest().totals
  (some(asked), some(due)) =
    (step.candidate(), count.step().candidate()) else return "The count is over."
  if step is :eliminate(_) and count.step() is :share(_) {
    return "Nobody is eliminated while a winner still has a surplus to share."
  }

  if totals.votes(asked) == totals.votes(due) {
    return "{names[asked]} is tied with {names[due]}, and the rule for ties picks {names[due]}."
  }

  if step is :share(_) {
    return "Another winner has a larger surplus than {names[asked]}."
  }

  "{names[asked]} has {in_words(totals.votes(asked))}, and someone else has fewer."
}

pub fn why_not_carried(refusal: Refusal, waiting: Waiting, to: Column, names: [Text]) -> Text {
  name = to.name(names)
  match refusal {
    :not_waiting => "That parcel has been carried already."
    :already_elected => "{name} is already elected, and takes no more papers."
    :already_eliminated => "{name} is eliminated, and takes no more papers."
    :not_next_choice if to == :rejected => "These papers are valid. No parcel goes to Rejected."
    :not_next_choice if to == :exhausted => "The top paper still has a choice who is continuing."
    :not_next_choice if waiting.top.any(choice => to == :candidate(choice)) =>
      "The top paper ranks another continuing candidate above {name}."
    :not_next_choice => "The top paper has no number for {name}."
  }
}

pub fn delivered(waiting: Waiting, names: [Text]) -> Text {
  parcel = waiting.parcel
  worth = in_words(waiting.papers * parcel.value)
  place = if parcel.next is :candidate(to) { names[to] } else { "the exhausted column" }
  "{papers_in_words(waiting.papers)} went to {place}, worth {worth}."
}

expect listed([2, 0, 1], ["Ann", "Bob", "Cat"]) == "Cat, Ann and Bob"
