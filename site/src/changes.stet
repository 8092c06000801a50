// What a challenge asks for: that some papers count in another way.
import json { Json }
import ./contest { Ballot, Contest, Paper, Papers }
import ./preferences { numbered }

// These papers are all marked alike.
pub data Change { papers: Papers, from: Paper, to: Paper }
pub Change is Json

pub fn ruled_out(ballot: Ballot) -> Change {
  claim result.papers == ballot.papers and result.from == :valid(ballot.ranking)
  claim result.to is :rejected(marks) and marks == numbered(ballot.ranking)

  Change {
    papers: ballot.papers,
    from: :valid(ballot.ranking),
    to: :rejected(numbered(ballot.ranking)),
  }
}

pub fn papers_in(changes: [Change]) -> Size { changes.sum(change => change.papers) }

pub spec fn taken_from(changes: [Change], paper: Paper) -> Int {
  changes.sum(change => if change.from == paper { change.papers } else { 0 })
}

pub spec fn made_into(changes: [Change], paper: Paper) -> Int {
  changes.sum(change => if change.to == paper { change.papers } else { 0 })
}

pub spec fn valid_gained(changes: [Change]) -> Int {
  changes.sum(
    it => (if it.to is :valid(_) { it.papers } else { 0 })
      - if it.from is :valid(_) { it.papers } else { 0 }
  )
}

// Just these papers have changed. None is made or lost, and the candidates keep their order.
pub spec fn is_amended(before: Contest, after: Contest, changes: [Change]) -> Bool {
  after.names == before.names
    and after.seats == before.seats
    and after.all_papers() == before.all_papers()
    and after.valid_papers() == before.valid_papers() + valid_gained(changes)
    and every paper: Paper {
      after.alike(paper)
        == before.alike(paper) - taken_from(changes, paper) + made_into(changes, paper)
    }
}

pub fn amended(contest: Contest, changes: [Change]) -> Contest {
  claim is_amended(contest, result, changes)
  claim if changes.is_empty() { identical(result, contest) }

  var changed = contest
  for change in changes {
    changed.remove(change.from, change.papers)
    changed.add(change.to, change.papers)
  }

  changed
}
