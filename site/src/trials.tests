import ./helpers { contest_of }

test "a candidate's full-value papers are proposed before those from a surplus" {
  contest = contest_of(4, 2, [(9, "AB"), (1, "B"), (4, "C"), (4, "D")])
  held = weightiest_papers(Count.after(contest, 2), 1)
  expect first_papers(free_among(held, contest, 3), 3)
    == [Ballot { ranking: [1], papers: 1 }, Ballot { ranking: [0, 1], papers: 2 }].map(ruled_out)
}
