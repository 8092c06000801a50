import ./changes { amended, ruled_out }
import ./contest { Ballot }
import ./helpers { City, contest_of }

test "a candidate's full-value papers are proposed before those from a surplus" {
  contest = contest_of(4, 2, [(9, "AB"), (1, "B"), (4, "C"), (4, "D")])
  held = weightiest_papers(Count.after(contest, 2), 1)
  expect first_papers(options_among(held, Kind.ruling_out.options_in(contest)), 3)
    == [Ballot { ranking: [1], papers: 1 }, Ballot { ranking: [0, 1], papers: 2 }].map(ruled_out)
}

test "each ranking is tried if there are 2,000, valid and rejected together, and not above" {
  city = City { thousands: 25, share: 200, nudge: 0, spare: 0, lead: 21 }.contest()
  rankings = each(2000, 2001)

  // One of A's papers is rejected too, which makes no new ranking.
  struck = [Ballot { ..city.ballots[0], papers: 1 }].list() + city.ballots[1900..rankings].list()
  contest =
    amended(Contest { ..city, ballots: city.ballots[..rankings].list() }, struck.map(ruled_out))
  expect different_rankings(contest) == rankings
  singles = trials(contest, contest, :admitting, 1).count(it => it.size == 1)
  expect singles == if rankings == 2000 { 101 } else { 2 }
}
