import ./advice { ranking_in_words }
import ./helpers { Drawn }
import ./reading_helpers { expect_to_read_as, problems, summary }

test "papers that are marked alike are put together, whatever their case" {
  expect summary("\u{feff}# A note\r\nAnn > Éva\r\n\r\nÉva\r\n2 x ANN > éva")
    == ["3 Ann>Éva", "1 Éva"]
}

test "a list of candidates sets their order and catches misspellings" {
  expect read_ballots("Candidates: Cat, Bob, Ann\nAnn").names == ["Cat", "Bob", "Ann"]
  expect problems("Candidates: Ann, Bob\nAnn > Bbo") == [(2, :unknown("Bbo"))]
  expect problems("Ann\nCandidates: Ann, Bob") == [(2, :late_list)]
}

test "each line that can't be read is reported, and not guessed at" {
  expect problems("Ann > ann\nAnn => Bob\n0 x Ann\n1,200 x Ann\n1.5 x Ann\n-2 x Ann\n4:") == [
    (1, :repeated("ann")),
    (2, :stray_equals),
    (3, :no_copies),
    (4, :not_a_name("200 x Ann")),
    (5, :not_a_name("1.5 x Ann")),
    (6, :not_a_name("-2 x Ann")),
    (7, :no_names),
  ]
}

test "the limits are kept" {
  expect problems("99999999999999999999 x Ann") == [(1, :too_many_papers)]
  expect problems("10000000 x Ann\nBob") == [(2, :too_many_papers)]
  crowd = List.filled_by(25, n => "Name {n}")
  expect problems(crowd.join("\n")) == [(25, :too_many_candidates)]
}

test "the limit on papers covers the rejected ones" {
  expect problems("9999999 x Ann\nRejected: Bob") == []
  expect problems("Rejected: 9999999 x Ann\nBob\nAnn = Bob") == [(3, :too_many_papers)]
}

test "written ballots read back with every paper" (drawn: Drawn) {
  contest = drawn.contest()
  var text = "Candidates: {contest.names.join(", ")}"
  for ballot in contest.ballots {
    text.add("\n{ballot.papers} x {ballot.ranking.map(it => contest.names[it]).join(" > ")}")
  }

  expect_to_read_as(text, contest)
}

test "papers read back as the page prints them" (drawn: Drawn) {
  contest = drawn.contest()
  papers = contest.ballots.map(it => "{it.papers} × {ranking_in_words(it.ranking, contest.names)}")
  expect_to_read_as("Candidates: {contest.names.join(", ")}\n{papers.join("\n")}", contest)
}

test "any text can be read without a panic" (text: Text) { _ = read_ballots(text) }
