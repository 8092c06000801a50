// Ways to write ballots and to see how they were read, for the tests of reading to share.
import ./contest { Ballot, Candidate, Contest }
import ./mistakes { Mistake }
import ./reading { Reading, read_ballots }

pub fn summary(text: Str) -> List<Text> {
  reading = read_ballots(text)
  expect reading.problems == []
  reading.ballots.map(
    ballot => "{ballot.papers} {ballot.ranking.map(it => reading.names[it]).join(">")}"
  )
}

pub fn problems(text: Str) -> List<(Size, Mistake)> {
  read_ballots(text).problems.map(problem => (problem.line, problem.mistake))
}

pub fn lines_refused(text: Str) -> List<Size> { read_ballots(text).problems.map(it => it.line) }

pub fn expect_to_read_as(text: Str, contest: Contest) {
  reading = read_ballots(text)
  expect reading.names == contest.names and reading.problems == []
  expect one_by_one(reading.ballots) == one_by_one(contest.ballots)
}

pub fn one_by_one(ballots: [Ballot]) -> List<List<Candidate>> {
  ballots.flat_map(ballot => List.filled(ballot.papers, ballot.ranking)).sorted()
}

// Each paper as the number beside each candidate, with 0 for no mark.
pub fn rejected_rows(reading: Reading) -> List<List<Int>> {
  var rows = List<List<Int>>()
  for marks, papers in reading.rejected {
    var row = List.filled(reading.names.size, 0)
    for mark in marks { row[mark.candidate] = mark.number }
    rows.append(List.filled(papers, row))
  }

  rows.sorted()
}

pub table Parting | written: Str | kind: Str {
  comma           | ","          | "comma"
  semicolon       | ";"          | "semicolon"
  tab             | "\t"         | "tab"
  angle           | ">"          | "arrow"
  chevron         | "›"          | "arrow"
  arrow           | "→"          | "arrow"
  dart            | "->"         | "arrow"
  long_dart       | "-->"        | "arrow"
}

pub fn quoted(name: Str) -> Text { "\"{name.replace("\"", "\"\"")}\"" }
