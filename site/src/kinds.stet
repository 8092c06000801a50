// The kinds of challenge that the search can look for, and the papers that suit each.
import json { Json }
import ./changes { Change, ruled_out }
import ./contest { Ballot, Candidate, Contest }
import ./preferences { up_to_break }

pub type Kind = ruling_out | rereading | admitting
pub Kind is Json

// Every ranking that suits the kind is among the options, with all of its papers.
pub spec fn cover(options: [Change], kind: Kind, contest: Contest) -> Bool {
  match kind {
    :ruling_out => every ballot in contest.ballots { options.has(ruled_out(ballot)) }
    :rereading => every ballot in contest.ballots {
      if ballot.ranking.size >= 2 { options.has(swapped(ballot)) }
    }
    :admitting => every marks, papers in contest.rejected {
      ranking = up_to_break(marks)
      if ranking.size > 0 {
        options.has(Change { papers, from: :rejected(marks), to: :valid(ranking) })
      }
    }
  }
}

pub fn Kind.options_in(self, contest: Contest) -> List<Change> {
  claim cover(result, self, contest)

  match self {
    :ruling_out => contest.ballots.map(ruled_out)
    :rereading => contest.ballots.filter(ballot => ballot.ranking.size >= 2).map(swapped)
    :admitting => contest.rejected
      .map((marks, papers) => Change {
        papers,
        from: :rejected(marks),
        to: :valid(up_to_break(marks)),
      })
      .filter(change => change.to is :valid(ranking) and ranking.size > 0)
  }
}

fn swapped(ballot: Ballot) -> Change {
  proved require ballot.ranking.size >= 2
  spec was = ballot.ranking
  claim result.papers == ballot.papers and result.from == :valid(ballot.ranking)
  claim result.to is :valid(now) and now == [was[1], was[0]] + was[2..]

  var ranking = ballot.ranking
  ranking.swap(0, 1)
  Change { papers: ballot.papers, from: :valid(ballot.ranking), to: :valid(ranking) }
}
