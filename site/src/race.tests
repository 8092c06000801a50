import ./helpers { Drawn }
import ./plain { plain_count }

test "the chart has each candidate's totals until they go out" (drawn: Drawn) {
  contest = drawn.contest()
  plain = plain_count(contest)
  runs = runs_of(Count.complete(contest)).sorted_by(run => run.candidate)
  expect runs.size == contest.names.size
  for candidate, run in runs {
    out_at = plain.steps.find(:eliminate(candidate))
    rows = plain.sheet[..=out_at else plain.sheet.size - 1]
    expect run.candidate == candidate and run.is_out == (out_at is not none)
    expect run.totals.map(votes => Int(votes)) == rows.map(row => row[candidate])
  }
}
