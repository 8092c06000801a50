// The rules as the page prints them, followed one paper at a time. Other tests compare with this,
// so it uses the page's types and none of its functions.
import ./contest { Ballot, Candidate, Contest }
import ./round { Step }

// The sheet has each candidate's votes in each round.
pub data Plain {
  quota: Int,
  sheet: List<List<Int>> = [],
  exhausted: List<Int> = [],
  lost: List<Int> = [],
  steps: List<Step> = [],
  winners: List<Candidate> = [],
  eliminated: List<Candidate> = [],
}

data Paper { marks: List<Candidate>, value: Int, holder: Candidate? }

pub fn plain_count(contest: Contest) -> Plain {
  everyone = List.filled_by(contest.names.size, it => Candidate(it))
  var papers = contest.ballots.flat_map(ballot => List.filled(ballot.papers, Paper {
    marks: ballot.ranking,
    value: 1000,
    holder: ballot.ranking[0],
  }))

  quota = (papers.size / (contest.seats + 1) + 1) * 1000
  var plain = Plain { quota }
  var hopeful = copy everyone
  var shared = List<Candidate>()
  var lost = 0
  loop {
    var totals = everyone.map(who => if shared.has(who) { quota } else { 0 }), exhausted = 0
    for paper in papers {
      if paper.holder is some(who) { totals[who] += paper.value } else { exhausted += paper.value }
    }

    plain.sheet.push(totals)
    plain.exhausted.push(exhausted)
    plain.lost.push(lost)
    ranked = everyone.sorted_by(who => (plain.sheet.reversed().map(row => -row[who]), who))
    is_walkover = hopeful.size + plain.winners.size == contest.seats
    elected = ranked.filter(who => hopeful.has(who) and (is_walkover or totals[who] >= quota))
    plain.winners.extend(elected)
    hopeful.retain(who => not elected.has(who))
    if plain.winners.size == contest.seats {
      plain.steps.push(:declare)
      return plain
    }

    over = ranked.filter(who => totals[who] > quota)
    source = over.first() else ranked.last_where(who => hopeful.has(who)) else panic("no one left")
    if over.is_empty() {
      hopeful.retain(who => who != source)
      plain.eliminated.push(source)
      plain.steps.push(:eliminate(source))
    } else {
      shared.push(source)
      plain.steps.push(:share(source))
      lost += totals[source] - quota
    }

    for edit paper in papers {
      if paper.holder != source { continue }
      if not over.is_empty() {
        paper.value = paper.value * (totals[source] - quota) / totals[source]
        lost -= paper.value
      }

      paper.holder = paper.marks.first_where(who => hopeful.has(who))
    }
  }
}

// Lays out the papers singly, and takes away each one that's struck. It panics if one wasn't cast.
pub fn plain_without(contest: Contest, struck: [Ballot]) -> Contest {
  var left = singly(contest.ballots)
  for paper in singly(struck) {
    _ = left.remove(left.find(paper) else panic("it wasn't cast"))
  }

  Contest { ..contest, ballots: left }
}

fn singly(ballots: [Ballot]) -> List<Ballot> {
  ballots.flat_map(ballot => List.filled(ballot.papers, Ballot { ..ballot, papers: 1 }))
}
