import sim
import ./challenges { recount_with }
import ./count { Count }
import ./helpers { Drawn, contest_of, with_rejected }
import ./plain { each_paper, plain_amended, plain_count }

test "a ranking has one or more of the candidates, none twice, and differs from the old one" {
  cast = contest_of(3, 1, [(2, "AB")])
  (ranking, objection) = each(
    (List<Candidate>(), Objection.not_a_ranking),
    ([1, 0, 1], :not_a_ranking),
    ([3], :not_a_ranking),
    ([0, 1], :same_ranking),
  )
  expect objection_to(cast, [[Change { papers: 1, from: :valid([0, 1]), to: :valid(ranking) }]])
    == objection
}

// A challenge to some of the papers on the table, which may have rulings already.
fn any_ruling(contest: Contest) -> Ruling {
  papers = each_paper(contest)
  List.filled_by(1 + Sim.below(2), _ => {
    from = papers[Sim.below(papers.size)]
    other = Paper.valid([Sim.below(contest.names.size)])
    to = if from is :valid(ranking) and (from == other or Sim.below(2) == 0) {
      Paper.rejected(numbered(ranking))
    } else {
      other
    }

    Change { papers: 1 + Sim.below(5), from, to }
  })
}

// It's false if the rulings are refused.
fn agrees_with_plain(cast: Contest, rulings: List<Ruling>) -> Bool {
  plain = plain_amended(cast, rulings.flat_map(it => it))
  ruled = Ruled(cast, rulings) catch objection {
    if plain is some(marked) {
      expect marked.ballots == [] and objection == :no_valid_paper
    } else {
      expect objection is :too_few(_)
    }

    return false
  }

  marked = plain else panic("a paper has two rulings")
  (ours, theirs) = (each_paper(ruled.contest), each_paper(marked))
  expect ours.size == each_paper(cast).size and marked.ballots != []
  expect ours.all(paper => ours.count(it => it == paper) == theirs.count(it => it == paper))
  (count, slow) = (Count.complete(ruled.contest), plain_count(marked))
  expect count.rounds.map(round => round.totals.candidates.map(it => Int(it.votes))) == slow.sheet
  expect count.quota == slow.quota and count.winners() == slow.winners
  true
}

test "after any rulings and withdrawals, the count is that of papers marked that way" (
  drawn: Drawn,
) {
  cast = with_rejected(drawn.contest())
  if cast.ballots.is_empty() { return }
  var rulings = List<Ruling>()
  for _ in 0..6 {
    before = Ruled(cast, rulings).contest
    ruling = any_ruling(before)
    if not agrees_with_plain(cast, rulings + [ruling]) { continue }
    rulings.push(ruling)
    expect Count.complete(Ruled(cast, rulings).contest) == recount_with(before, ruling)
  }

  // Some withdrawal is always allowed, so nobody is stuck with a ruling.
  while not rulings.is_empty() {
    allowed = List
      .filled_by(rulings.size, at => withdrawn(rulings, at))
      .filter(rest => agrees_with_plain(cast, rest))
    expect allowed != []
    rulings = allowed[Sim.below(allowed.size)]
  }

  expect Ruled(cast, rulings).contest == cast
}
