import ./helpers { contest_of }

test "papers that are changed join those that are marked alike, however many there are" {
  contest = contest_of(2, 1, [(9_999_998, "AB"), (2, "B")])
  out = ruled_out(Ballot { ranking: [0, 1], papers: 9_000_000 })
  changed = amended(contest, [out, Change { papers: 999_998, from: out.from, to: :valid([1]) }])
  expect changed.ballots == [Ballot { ranking: [1], papers: 1_000_000 }]
  expect changed.rejected_papers() == 9_000_000 and changed.number_of(out.to) == 9_000_000
  expect amended(changed, [Change { ..out, from: out.to, to: :valid([0]) }])
    == contest_of(2, 1, [(1_000_000, "B"), (9_000_000, "A")])
}
