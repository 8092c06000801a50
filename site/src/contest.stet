// An election as it stands before the count: who is standing, for how many seats, on which papers.
import json { Json }
import ./preferences { Marks }
import ./votes { Thousandths, one_vote }

pub const max_papers = 10_000_000

pub type Papers = Int where 1 <= it <= max_papers

// A candidate's position in the contest's list of names.
pub type Candidate = Size

// Some papers that are all marked alike. The ranking has the voter's first choice first.
pub data Ballot { ranking: List<Candidate>, papers: Papers }

// How a paper counts.
pub type Paper = valid(List<Candidate>) | rejected(Marks)
pub Paper is Json

// The ballots are the valid papers. The rejected ones take no part in the count.
pub data Contest {
  names: List<Text>,
  seats: Size,
  ballots: List<Ballot>,
  rejected: Map<Marks, Papers> = Map(),
} where 1 <= seats < names.size and ballots.all(ballot => is_valid(ballot, names.size))

fn is_valid(ballot: Ballot, candidates: Size) -> Bool {
  ballot.ranking.all(choice => choice < candidates)
}

pub fn Contest.papers(self) -> Size { @ballots.sum(ballot => Int(ballot.papers)) }

pub fn Contest.rejected_papers(self) -> Size {
  claim result == @all_papers() - @valid_papers()

  @rejected.values().sum(papers => Int(papers))
}

// How many of these papers are marked with just this ranking.
pub spec fn papers_marked(ballots: [Ballot], ranking: [Candidate]) -> Int {
  ballots.sum(ballot => if ballot.ranking == ranking { ballot.papers } else { 0 })
}

pub spec fn Contest.valid_papers(self) -> Int { @ballots.sum(ballot => ballot.papers) }

pub spec fn Contest.all_papers(self) -> Int {
  @valid_papers() + @rejected.values().sum(papers => papers)
}

pub spec fn Contest.alike(self, paper: Paper) -> Int {
  match paper {
    :valid(ranking) => papers_marked(@ballots, ranking)
    :rejected(marks) => if @rejected.get(marks) is some(papers) { papers } else { 0 }
  }
}

pub fn Contest.number_of(self, paper: Paper) -> Size {
  claim result == @alike(paper)

  match paper {
    :valid(ranking) => @ballots.sum(it => if it.ranking == ranking { Int(it.papers) } else { 0 })
    :rejected(marks) => if @rejected.get(marks) is some(papers) { papers } else { 0 }
  }
}

// There are this many more of these papers, and nothing else has changed.
spec fn only_gains(before: Contest, after: Contest, paper: Paper, papers: Int) -> Bool {
  after.names == before.names
    and after.seats == before.seats
    and after.all_papers() == before.all_papers() + papers
    and after.valid_papers()
      == before.valid_papers() + (if paper is :valid(_) { papers } else { 0 })
    and every other: Paper {
      after.alike(other) == before.alike(other) + if other == paper { papers } else { 0 }
    }
}

pub fn Contest.remove(edit self, paper: Paper, papers: Papers) {
  claim only_gains(old self, self, paper, -papers)

  match paper {
    :valid(ranking) => {
      var wanted = Size(papers)
      while wanted > 0 {
        invariant only_gains(old self, self, paper, wanted - papers)

        at = @ballots.find_where(it => it.ranking == ranking) else panic("no such paper was cast")
        taken = min(wanted, @ballots[at].papers)
        if taken == @ballots[at].papers {
          _ = @ballots.remove(at)
        } else {
          @ballots[at].papers -= taken
        }

        wanted -= taken
      }
    }
    :rejected(marks) => {
      had = @rejected.get(marks) else panic("no such paper was cast")
      if had == papers { _ = @rejected.swap_remove(marks) } else { @rejected[marks] = had - papers }
    }
  }
}

pub fn Contest.add(edit self, paper: Paper, papers: Papers) {
  claim only_gains(old self, self, paper, papers)

  match paper {
    :valid(ranking) => if @ballots.find_where(it => it.ranking == ranking) is some(at) {
      @ballots[at].papers += papers
    } else {
      @ballots.push(Ballot { ranking, papers })
    }
    :rejected(marks) => @rejected[marks] = @number_of(paper) + papers
  }
}

// The Droop quota: the fewest whole votes that too many candidates can't all reach.
pub fn quota_for(papers: Size, seats: Size) -> Thousandths {
  claim result % one_vote == 0
  claim result * (seats + 1) > papers * one_vote
  claim (result - one_vote) * (seats + 1) <= papers * one_vote

  (papers / (seats + 1) + 1) * one_vote
}

expect quota_for(100, 3) == 26_000
expect quota_for(99, 3) == 25_000
expect quota_for(1, 1) == 1000
