import ./helpers { Drawn }
import ./plain { plain_count }

test "the sheet marks each winner and each loser once, in the round that decided it" (
  drawn: Drawn,
) {
  contest = drawn.contest()
  plain = plain_count(contest)
  rows = rows_of(Count.complete(contest), contest.names, each(Precision.exact, Precision.whole))
  for place, row in rows {
    marks = row.figures.map(figure => figure.mark)
    expect marks.count(mark => mark is not none) <= 1
    expect marks.find(some(:last)) == plain.steps.find(:eliminate(place))

    // A winner who never reaches the quota is elected in the last round.
    elected_at = if plain.winners.has(place) {
      some(plain.sheet.find_where(totals => totals[place] >= plain.quota) else plain.sheet.size - 1)
    } else {
      none
    }

    expect marks.find(some(:elected)) == elected_at
  }
}

test "the sheet doesn't mark a loser before their round is counted" (drawn: Drawn) {
  contest = drawn.contest()
  rows = rows_of(Count(contest), contest.names, :exact)
  expect rows.all(row => row.figures[0].mark != :last)
}

fn nearest(thousandths: Int) -> Int {
  thousandths / 1000 + if thousandths % 1000 >= 500 { 1 } else { 0 }
}

test "a sheet of whole votes has the plain count's figures, and each round adds up" (drawn: Drawn) {
  contest = drawn.contest()
  plain = plain_count(contest)
  rounds = List.filled_by(
    plain.sheet.size,
    at => (plain.sheet[at] + [plain.exhausted[at], plain.lost[at]]).map(nearest),
  )
  all_add_up = rounds.all(round => round.sum() == contest.papers())
  rows = rows_of(Count.complete(contest), contest.names, :whole)
  for at, round in rounds {
    var expected = copy round
    if not all_add_up { expected.push(contest.papers() - round.sum()) }
    expected.push(contest.papers())
    expect rows.map(row => row.figures[at].votes) == expected.map(votes => votes * 1000)
  }
}
