// Contests for the other tests to share.
import random
import ./contest { Ballot, Candidate, Contest }
import ./preferences { numbered }

// Builds a contest from lines such as (3, "AB"), which is three papers for A and then B.
pub fn contest_of(candidates: Size, seats: Size, lines: [(Int, Str)]) -> Contest {
  Contest {
    names: List.filled_by(candidates, at => "{Char(u8('A' + at))}"),
    seats,
    ballots: lines.map(((papers, marks)) => Ballot {
      ranking: marks.bytes.map(mark => Size(mark - 'A')),
      papers,
    }),
  }
}

type Choice = Int where 0 <= it < 6
type Copies = Int where 1 <= it <= 9
pub data Marked { first: Choice, rest: List<Choice>, copies: Copies }

// The numbers are small, so that ties and exact quotas are common.
pub data Drawn { candidates: Choice, seats: Choice, papers: List<Marked> }

pub fn Drawn.contest(self) -> Contest {
  size = max(6 - @candidates, 2)
  ballots = @papers.first_items(14).map(marked => {
    var ranking: List<Candidate> = [marked.first % size]
    for choice in marked.rest {
      if not ranking.has(choice % size) { ranking.push(choice % size) }
    }

    Ballot { ranking, papers: marked.copies }
  })

  Contest { ..contest_of(size, @seats % (size - 1) + 1, []), ballots }
}

// The same papers as they'd be read, but with some rejected. Half of those skip their last number.
pub fn with_rejected(contest: Contest) -> Contest {
  var cast = Contest { ..contest, ballots: [] }
  for at, ballot in contest.ballots {
    var marks = numbered(ballot.ranking)
    if at % 6 == 4 { marks[marks.size - 1].number += 1 }
    cast.add(if at % 3 == 1 { :rejected(marks) } else { :valid(ballot.ranking) }, ballot.papers)
  }

  cast
}

type Field = Int where 6 <= it <= 24
type Seats = Int where 1 <= it <= 23
type Rankings = Int where 101 <= it <= 300

// A contest the size of a council ward. It has few enough rankings for the search to try each one.
pub data Ward { seed: u32, candidates: Field, seats: Seats, rankings: Rankings }

// Some candidates are far more popular than others, so there are surpluses as well as near ties.
pub fn Ward.contest(self) -> Contest {
  var rng = random.new(@seed), cast = Map<List<Candidate>, Int>()
  appeal = List.filled_by(@candidates, _ => if rng.chance(0.2) { 4.0 } else { 1.0 })
  while cast.size < @rankings {
    var ranking: List<Candidate> = [rng.weighted(appeal) else panic("nobody is standing")]
    for _ in 0..rng.below(@candidates + 2) {
      choice = rng.below(@candidates)
      if not ranking.has(choice) { ranking.push(choice) }
    }

    cast[ranking] = if rng.chance(0.7) { 1 } else { 2 + rng.below(5) }
  }

  Contest {
    ..contest_of(@candidates, (@seats - 1) % (@candidates - 1) + 1, []),
    ballots: cast.map((ranking, papers) => Ballot { ranking, papers }),
  }
}

type Thousands = Int where 10 <= it <= 90
type Share = Int where 50 <= it <= 300
type Nudge = Int where -2 <= it <= 2
type Lead = Int where -90 <= it <= 90

// Two seats and tens of thousands of papers. A has about `thousands` thousand of them, and they
// move to B at close to `share` thousandths, after which B leads C by about `lead` votes. One paper
// can tip the rounding of that value, and so move `thousands` votes.
pub data City { thousands: Thousands, share: Share, nudge: Nudge, spare: Nudge, lead: Lead }

pub fn City.contest(self) -> Contest {
  surplus = @thousands * @share
  quota = @thousands * 1000 - surplus
  for_a = @thousands * 1000 + @nudge
  others = 3 * quota - 1 - @spare.abs() - for_a
  for_b = (others - surplus + @lead) / 2

  // Some of C's papers are all marked differently, with four of the nine others after C.
  var rankings: List<List<Candidate>> = [[2]]
  for _ in 0..4 {
    rankings = rankings.flat_map(ranking => {
      List
        .filled_by(9, at => Candidate(3 + at))
        .filter(it => not ranking.has(it))
        .map(it => ranking + [it])
    })
  }

  for_c = others - for_b - rankings.size
  contest = contest_of(12, 2, [(for_a, "AB"), (for_b, "B"), (for_c, "C")])
  Contest {
    ..contest,
    ballots: contest.ballots + rankings.map(ranking => Ballot { ranking, papers: 1 }),
  }
}

// What a name may hold besides letters. Most of these also mean something in a line of ballots.
pub table Oddity | written: Str {
  comma          | ", "
  semicolon      | ";"
  tab            | "\t"
  angle          | " > "
  chevron        | "›"
  dart           | "->"
  quote          | "\""
  colon          | ":"
  accent         | "é"
}

// The same contest, with the oddities dealt out among its names.
pub fn Drawn.oddly_named(self, oddities: [Oddity]) -> Contest {
  contest = @contest()
  var names = contest.names
  for at, oddity in oddities { names[at % names.size].add(oddity.written) }
  Contest { ..contest, names: names.map(name => "{name}z") }
}

pub const mill_ward = """
  Candidates: Ann, Bob, Cat
  9 x Ann
  8 x Bob > Cat
  5 x Cat > Bob
  Rejected: 4 x Cat > Ann
  """
