// The rules as the page prints them, followed one paper at a time. Other tests compare with this,
// so it uses the page's types and none of its functions.
import ./changes { Change }
import ./contest { Ballot, Candidate, Contest, Paper }
import ./round { Step }

// The sheet has each candidate's votes in each round.
pub data Plain {
  quota: Int,
  sheet: List<List<Int>> = [],
  exhausted: List<Int> = [],
  lost: List<Int> = [],
  steps: List<Step> = [],
  winners: List<Candidate> = [],
  eliminated: List<Candidate> = [],
}

data Held { marks: List<Candidate>, value: Int, holder: Candidate? }

pub fn plain_count(contest: Contest) -> Plain {
  everyone = List.filled_by(contest.names.size, it => Candidate(it))
  var papers = contest.ballots.flat_map(ballot => List.filled(ballot.papers, Held {
    marks: ballot.ranking,
    value: 1000,
    holder: ballot.ranking[0],
  }))

  quota = (papers.size / (contest.seats + 1) + 1) * 1000
  var plain = Plain { quota }
  var hopeful = copy everyone
  var shared = List<Candidate>()
  var lost = 0
  loop {
    var totals = everyone.map(who => if shared.has(who) { quota } else { 0 }), exhausted = 0
    for paper in papers {
      if paper.holder is some(who) { totals[who] += paper.value } else { exhausted += paper.value }
    }

    plain.sheet.push(totals)
    plain.exhausted.push(exhausted)
    plain.lost.push(lost)
    ranked = everyone.sorted_by(who => (plain.sheet.reversed().map(row => -row[who]), who))
    is_walkover = hopeful.size + plain.winners.size == contest.seats
    elected = ranked.filter(who => hopeful.has(who) and (is_walkover or totals[who] >= quota))
    plain.winners.extend(elected)
    hopeful.retain(who => not elected.has(who))
    if plain.winners.size == contest.seats {
      plain.steps.push(:declare)
      return plain
    }

    over = ranked.filter(who => totals[who] > quota)
    source = over.first() else ranked.last_where(who => hopeful.has(who)) else panic("no one left")
    if over.is_empty() {
      hopeful.retain(who => who != source)
      plain.eliminated.push(source)
      plain.steps.push(:eliminate(source))
    } else {
      shared.push(source)
      plain.steps.push(:share(source))
      lost += totals[source] - quota
    }

    for edit paper in papers {
      if paper.holder != source { continue }
      if not over.is_empty() {
        paper.value = paper.value * (totals[source] - quota) / totals[source]
        lost -= paper.value
      }

      paper.holder = paper.marks.first_where(who => hopeful.has(who))
    }
  }
}

// Lays out the papers singly, and takes away each one that's struck. It panics if one wasn't cast.
pub fn plain_without(contest: Contest, struck: [Ballot]) -> Contest {
  var left = singly(contest.ballots)
  for paper in singly(struck) {
    _ = left.remove(left.find(paper) else panic("it wasn't cast"))
  }

  Contest { ..contest, ballots: left }
}

fn singly(ballots: [Ballot]) -> List<Ballot> {
  ballots.flat_map(ballot => List.filled(ballot.papers, Ballot { ..ballot, papers: 1 }))
}

pub fn each_paper(contest: Contest) -> List<Paper> {
  var papers = singly(contest.ballots).map(ballot => Paper.valid(ballot.ranking))
  for marks, copies in contest.rejected {
    papers.append(List.filled(copies, Paper.rejected(marks)))
  }

  papers
}

// Lays out the papers singly, and marks each challenged one again. It's none if there are too few,
// as no paper is marked again twice.
pub fn plain_amended(contest: Contest, asked: [Change]) -> Contest? {
  var left = each_paper(contest), changed = List<Paper>()
  for change in asked {
    for _ in 0..change.papers {
      _ = left.remove(try left.find(change.from))
      changed.push(change.to)
    }
  }

  var ballots = List<Ballot>()
  var again = Contest { names: contest.names, seats: contest.seats, ballots: [] }
  for paper in left + changed {
    match paper {
      :valid(ranking) => ballots.push(Ballot { ranking, papers: 1 })
      :rejected(marks) => again.rejected[marks] = again.rejected.get(marks).map(it => it + 1) else 1
    }
  }

  Contest { ..again, ballots }
}
