import ./helpers { Drawn, contest_of }

const names: List<Text> = ["A", "B", "C", "D"]

test "a tie is explained, both when it's called wrongly and when it's called" {
  var count = Count(contest_of(3, 1, [(3, "A"), (2, "B"), (2, "C")]))
  expect why_not_called(:eliminate(1), count, names)
    == "B is tied with C, and the rule for ties picks C."
  count.call(:eliminate(2))
  expect working(count, names)
    == "C lost a tie for last place, with 2 votes. Each paper keeps its value."
}

test "the larger surplus goes first" {
  count = Count(contest_of(4, 3, [(7, "A"), (9, "B"), (2, "C"), (1, "D")]))
  expect outcome(count, names) == "B and A are elected, having reached the quota."
  expect why_not_called(:share(0), count, names) == "Another winner has a larger surplus than A."
}

test "a seat can be won without a quota" {
  count = Count.complete(contest_of(3, 1, [(3, "A"), (2, "B"), (2, "C")]))
  expect outcome(count, names)
    == "A is elected, as there are only as many candidates left as seats."
}

test "a list in a sentence can be cut back into its names" (surname_first: List<Bool>) {
  people =
    List.filled_by(surname_first.size, at => if surname_first[at] { "LEE, {at}" } else { "{at}" })
  mark = if surname_first.has(true) { "; " } else { ", " }
  (others, some(last)) =
    listed(List.filled_by(people.size, it => Size(it)), people).cut_text(" and ") else return
  expect others.split_text(mark).map(name => name.text()) + [last.text()] == people
}

// The candidates whom the words name for this reason. Each name is one letter.
fn named_for(reason: Str, words: Str) -> List<Candidate> {
  sentences = words.split('.').list().filter(sentence => sentence.ends_with(reason))
  sentences.flat_map(sentence => {
    letters = sentence.replace(",", "").words().list().filter(word => word.size == 1)
    letters.map(letter => Candidate(letter[0] - 'A'))
  })
}

test "each winner is named once, with a reason that's true of them" (drawn: Drawn) {
  contest = drawn.contest()
  for rounds in 1..=contest.names.size {
    count = Count.after(contest, rounds)
    round = count.latest()
    words = outcome(count, contest.names)
    by_quota = named_for("having reached the quota", words)
    unopposed = named_for("only as many candidates left as seats", words)
    expect (by_quota + unopposed).sorted() == round.elected.sorted()
    expect by_quota.all(winner => round.totals.votes(winner) >= count.quota)
    expect unopposed.all(winner => round.totals.votes(winner) < count.quota)
    expect unopposed.is_empty() or contest.names.size - count.eliminated().size == contest.seats
  }
}
