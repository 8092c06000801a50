// An election as it stands before the count: who is standing, for how many seats, on which papers.
import ./preferences { Marks }
import ./votes { Thousandths, one_vote }

pub const max_papers = 10_000_000

pub type Papers = Int where 1 <= it <= max_papers

// A candidate's position in the contest's list of names.
pub type Candidate = Size

// Some papers that are all marked alike. The ranking has the voter's first choice first.
pub data Ballot { ranking: List<Candidate>, papers: Papers }

// The ballots are the valid papers. The rejected ones take no part in the count.
pub data Contest {
  names: List<Text>,
  seats: Size,
  ballots: List<Ballot>,
  rejected: Map<Marks, Papers> = Map(),
} where 1 <= seats < names.size and ballots.all(ballot => is_valid(ballot, names.size))

fn is_valid(ballot: Ballot, candidates: Size) -> Bool {
  ballot.ranking.all(choice => choice < candidates)
}

pub fn Contest.papers(self) -> Size { @ballots.sum(ballot => Int(ballot.papers)) }

pub fn Contest.rejected_papers(self) -> Size { @rejected.values().sum(papers => Int(papers)) }

// How many of these papers are marked with just this ranking.
pub spec fn papers_marked(ballots: [Ballot], ranking: [Candidate]) -> Int {
  ballots.sum(ballot => if ballot.ranking == ranking { ballot.papers } else { 0 })
}

// The same contest with some of its papers ruled out.
pub fn Contest.without(self, struck: [Ballot]) -> Contest {
  claim result.names == @names and result.seats == @seats
  claim every ranking: List<Candidate> {
    papers_marked(result.ballots, ranking)
      == papers_marked(@ballots, ranking) - papers_marked(struck, ranking)
  }

  var ballots = @ballots
  for done, gone in struck {
    for taken in 0..gone.papers {
      invariant every ranking: List<Candidate> {
        papers_marked(ballots, ranking)
          == papers_marked(@ballots, ranking)
            - papers_marked(struck[..done], ranking)
            - if gone.ranking == ranking { taken } else { 0 }
      }

      at = ballots.find_where(it => it.ranking == gone.ranking) else panic("no such paper was cast")
      if ballots[at].papers == 1 { _ = ballots.remove(at) } else { ballots[at].papers -= 1 }
    }
  }

  Contest { ..self, ballots }
}

// The Droop quota: the fewest whole votes that too many candidates can't all reach.
pub fn quota_for(papers: Size, seats: Size) -> Thousandths {
  claim result % one_vote == 0
  claim result * (seats + 1) > papers * one_vote
  claim (result - one_vote) * (seats + 1) <= papers * one_vote

  (papers / (seats + 1) + 1) * one_vote
}

expect quota_for(100, 3) == 26_000
expect quota_for(99, 3) == 25_000
expect quota_for(1, 1) == 1000
