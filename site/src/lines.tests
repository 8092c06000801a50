import ./advice { ranking_in_words }
import ./helpers { Drawn }
import ./reading { read_ballots }
import ./reading_helpers { lines_refused, problems, summary }

table Ending      | written: Str {
  line_feed       | "\n"
  carriage_return | "\r"
  both            | "\r\n"
}

test "papers and problems are the same however each line ends" (
  drawn: Drawn,
  endings: List<Ending>,
) {
  contest = drawn.contest()
  lines = contest.ballots.map(it => "{it.papers} × {ranking_in_words(it.ranking, contest.names)}")
    + ["# A note", "0 x A", "B"]
  var text = ""
  for at, line in lines { text.add("{line}{endings.get(at)?.written else "\n"}") }
  expect read_ballots(text) == read_ballots(lines.join("\n"))
}

test "notes are passed over, and a name may begin with # if it doesn't begin a line" {
  expect summary("####\n## Box 1\n # 2 x No\n\"#Yes\" > No\n2 x #Yes") == ["1 #Yes>No", "2 #Yes"]
}

test "a paper that begins with # isn't passed over as a note" {
  expect lines_refused("#Yes > No\n# A note\n#Yes\n2 x No > #Yes") == [1, 3]
  expect lines_refused("Ann,Bob\n1,2\n#N/A,1\n2,1") == [3]

  // Without its headings, each row's own number would be taken for a number of papers.
  expect lines_refused("#\tFirst\tSecond\n1\tAnn\tBob\n2\tBob\tAnn") == [1]
}

// Each mark is tried by itself and before a space, in a ranking and in a spreadsheet's row.
test "whatever a name or a row begins with, its paper is counted or the text is refused" {
  start = "{Char(u8(each(33..127)))}{each("", " ")}"
  reading =
    read_ballots(each("{start}Ann > Bob\n1 x Bob > {start}Ann", "Ann,Bob\n1,2\n{start.trim()}x,1"))
  expect not reading.problems.is_empty() or reading.ballots.sum(it => it.papers) == 2
}

test "Rejected: isn't a heading for the lines below it" {
  expect problems("Ann\nRejected:\nBob") == [(2, :nothing_rejected)]
  expect problems("Ann,Bob\n1,2\nRejected:,\n2,1") == [(3, :nothing_rejected)]
  expect problems("Rejected: Candidates: Ann, Bob") == [(1, :nothing_rejected)]
  expect lines_refused("Rejected: Ann,Bob\n1,2") == [2]
}
