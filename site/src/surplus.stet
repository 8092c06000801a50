// Sharing a winner's surplus among their papers. This is the only place where anything is rounded.
import ./contest { Candidate, max_papers }
import ./papers { Bundle }
import ./votes { Thousandths, one_vote }

// Each of the winner's papers is worth `value × surplus ÷ total`, rounded down, and nothing else
// has changed.
pub spec fn is_marked_down(
  before: [Bundle],
  after: [Bundle],
  winner: Candidate,
  surplus: Int,
  total: Int,
) -> Bool {
  after.size == before.size and every i, bundle in before {
    after[i].ranking == bundle.ranking
      and after[i].papers == bundle.papers
      and after[i].column == bundle.column
      and after[i].sender == bundle.sender
      and after[i].value
        == if bundle.is_with(winner) { bundle.value * surplus / total } else { bundle.value }
  }
}

// Returns what the winner's papers are worth afterward.
pub fn mark_down(
  edit bundles: List<Bundle>,
  winner: Candidate,
  surplus: Thousandths,
  total: Thousandths,
) -> Thousandths {
  proved require 0 < total and total == bundles.sum(bundle => bundle.worth_to(winner))
  proved require surplus <= total <= max_papers * one_vote
  claim never panics
  claim is_marked_down(old bundles, bundles, winner, surplus, total)
  claim result == bundles.sum(bundle => bundle.worth_to(winner))
  claim bundles.sum(bundle => bundle.worth())
    == (old bundles).sum(bundle => bundle.worth()) - total + result
  claim 0 <= surplus - result <= bundles.sum(bundle => bundle.papers_with(winner))

  for edit bundle in bundles {
    if bundle.is_with(winner) { bundle.value = bundle.value * surplus / total }
  }

  proof rounding_is_small(old bundles, bundles, winner, surplus, total)
  bundles.sum(bundle => bundle.worth_to(winner))
}

// Exact shares would come to `held × surplus ÷ total`. Each paper falls short of its own share by
// less than a thousandth, and other columns aren't touched.
proof fn rounding_is_small(
  before: [Bundle],
  after: [Bundle],
  winner: Candidate,
  surplus: Thousandths,
  total: Thousandths,
) {
  require total > 0 and is_marked_down(before, after, winner, surplus, total)

  spec held = before.sum(bundle => bundle.worth_to(winner))
  spec passed_on = after.sum(bundle => bundle.worth_to(winner))
  spec papers = after.sum(bundle => bundle.papers_with(winner))
  claim passed_on * total <= held * surplus <= (passed_on + papers) * total
  claim after.sum(bundle => bundle.worth()) - passed_on
    == before.sum(bundle => bundle.worth()) - held

  if before.size > 0 {
    last = before.size - 1
    rounding_is_small(before[..last], after[..last], winner, surplus, total)
    prove held
      == before[..last].sum(bundle => bundle.worth_to(winner)) + before[last].worth_to(winner)
    prove passed_on
      == after[..last].sum(bundle => bundle.worth_to(winner)) + after[last].worth_to(winner)
    prove papers
      == after[..last].sum(bundle => bundle.papers_with(winner)) + after[last].papers_with(winner)
    if before[last].is_with(winner) {
      one_bundle_rounds(before[last].papers, before[last].value, after[last].value, surplus, total)
    }
  }
}

proof fn one_bundle_rounds(papers: Size, value: Size, reduced: Size, surplus: Size, total: Size) {
  require total > 0 and reduced == value * surplus / total
  claim papers * reduced * total <= papers * value * surplus <= (papers * reduced + papers) * total
}
