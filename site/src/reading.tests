import random
import ./advice { marks_of }
import ./contest { Contest }
import ./helpers { Drawn, Oddity }
import ./mistakes { explain }

fn summary(text: Str) -> List<Text> {
  reading = read_ballots(text)
  expect reading.problems == []
  reading.ballots.map(
    ballot => "{ballot.papers} {ballot.ranking.map(it => reading.names[it]).join(">")}"
  )
}

fn problems(text: Str) -> List<(Size, Mistake)> {
  read_ballots(text).problems.map(problem => (problem.line, problem.mistake))
}

fn lines_refused(text: Str) -> List<Size> { read_ballots(text).problems.map(it => it.line) }

test "a ranking can be written in several ways" {
  line = each(
    "12 x Ann > Bob",
    "12x Ann,Bob",
    "12 × Ann; Bob",
    "12: Ann > Bob >",
    "12\tAnn\tBob",
    "12 Ann > Bob",
    `12,"Ann","Bob"`,
  )
  expect summary(line) == ["12 Ann>Bob"]
}

test "papers that are marked alike are put together, whatever their case" {
  expect summary("\u{feff}# A note\r\nAnn > Éva\r\n\r\nÉva\r\n2 x ANN > éva")
    == ["3 Ann>Éva", "1 Éva"]
}

test "an x can be a name or begin one" {
  expect summary("3 Xena\n2 X > Y\n4 x X") == ["3 Xena", "2 X>Y", "4 X"]
}

test "a hyphen or a curly apostrophe is no arrow" {
  expect summary("2 X → Anne-Marie->O’Neil") == ["2 X>Anne-Marie>O’Neil"]
}

test "a list of candidates sets their order and catches misspellings" {
  expect read_ballots("Candidates: Cat, Bob, Ann\nAnn").names == ["Cat", "Bob", "Ann"]
  expect problems("Candidates: Ann, Bob\nAnn > Bbo") == [(2, :unknown("Bbo"))]
  expect problems("Ann\nCandidates: Ann, Bob") == [(2, :late_list)]
}

test "a spreadsheet's grid has a paper in each row" {
  expect summary("Ann\tBob\tCat\n2\t\t1\n\t1\t\n\t\t\n2\t\t1") == ["2 Cat>Ann", "1 Bob"]
  expect problems("Ann,Bob\n1,1\n1,3\n1,2,3\n1,x\n1,-2\n1=2")
    == [(4, :too_many_cells), (5, :bad_numbers), (6, :bad_numbers), (7, :bad_numbers)]
  expect problems(",Ann,Bob\n1,2,3") == [(1, :blank_heading)]
}

test "each line that can't be read is reported, and not guessed at" {
  expect problems("Ann > ann\nAnn => Bob\n0 x Ann\n1,200 x Ann\n1.5 x Ann\n-2 x Ann\n4:") == [
    (1, :repeated("ann")),
    (2, :stray_equals),
    (3, :no_copies),
    (4, :not_a_name("200 x Ann")),
    (5, :not_a_name("1.5 x Ann")),
    (6, :not_a_name("-2 x Ann")),
    (7, :no_names),
  ]
}

test "a quote that opens a name has to close it" {
  line =
    each(`"SMITH, Ann`, `2 x Cat > "Ann""`, `"SMITH, Ann > "JONES, Bob"`, `Candidates: "Ann`, `"`)
  expect problems("{line}\n# A \"note\nBob") == [(1, :unclosed_quote)]
  expect problems("Ann,\"Bob\n1,2") == [(1, :unclosed_quote)]
  expect problems("Ann,Bob\n1,2\n1,\"2") == [(3, :unclosed_quote)]
}

test "two quotes stand for one inside quotes, and a quote in the middle of a name is a letter" {
  expect summary(`"Ann ""Nan"" Lee" > O"Neil` + "\n" + `Ann "Nan" Lee > " O""Neil "`)
    == [`2 Ann "Nan" Lee>O"Neil`]
}

test "a spreadsheet's rows are parted as its headings are" {
  expect summary("A;a\tB, b\t\n2\t1\t") == ["1 B, b>A;a"]
  expect summary("\"A\ta\";B, b\n;\"1\"") == ["1 B, b"]
  expect summary("\"A;a\",B > C\n3\t2;1") == ["1 C>B>A;a"]
  expect problems("Ann\tBob\tCat\n1,2\t3\n1;2") == [(2, :bad_numbers), (3, :bad_numbers)]
  expect problems("Ann;Bob\n1,2\n\t1\t2") == [(2, :bad_numbers), (3, :bad_numbers)]
}

test "a blank cell can't shift a number to the next candidate" {
  expect problems("Candidates: Ann,,Bob\n,1") == [(1, :blank_heading)]
  expect problems("Candidates:\tAnn\tBob\n\t1\t") == [(1, :blank_heading)]
  expect problems("Ann, Bob, Cat\n1,\t2") == [(2, :uncertain_column)]
  expect summary("Candidates: Ann; Bob;\n2,1\n,1,\t") == ["1 Bob>Ann", "1 Bob"]
}

test "the limits are kept" {
  expect problems("99999999999999999999 x Ann") == [(1, :too_many_papers)]
  expect problems("10000000 x Ann\nBob") == [(2, :too_many_papers)]
  crowd = List.filled_by(25, n => "Name {n}")
  expect problems(crowd.join("\n")) == [(25, :too_many_candidates)]
}

test "written ballots read back with every paper" (drawn: Drawn) {
  contest = drawn.contest()
  var text = "Candidates: {contest.names.join(", ")}"
  for ballot in contest.ballots {
    text.add("\n{ballot.papers} x {ballot.ranking.map(it => contest.names[it]).join(" > ")}")
  }

  expect_to_read_as(text, contest)
}

test "papers read back as the page prints them" (drawn: Drawn) {
  contest = drawn.contest()
  papers = contest.ballots.map(it => "{it.papers} × {marks_of(it.ranking, contest.names)}")
  expect_to_read_as("Candidates: {contest.names.join(", ")}\n{papers.join("\n")}", contest)
}

fn expect_to_read_as(text: Str, contest: Contest) {
  reading = read_ballots(text)
  expect reading.names == contest.names and reading.problems == []
  expect one_by_one(reading.ballots) == one_by_one(contest.ballots)
}

fn one_by_one(ballots: [Ballot]) -> List<List<Candidate>> {
  ballots.flat_map(ballot => List.filled(ballot.papers, ballot.ranking)).sorted()
}

table Parting | written: Str | kind: Str {
  comma       | ","          | "comma"
  semicolon   | ";"          | "semicolon"
  tab         | "\t"         | "tab"
  angle       | ">"          | "arrow"
  chevron     | "›"          | "arrow"
  arrow       | "→"          | "arrow"
  dart        | "->"         | "arrow"
  long_dart   | "-->"        | "arrow"
}

fn quoted(name: Str) -> Text { "\"{name.replace("\"", "\"\"")}\"" }

test "any name in quotes reads back from a ranking" (
  drawn: Drawn,
  oddities: List<Oddity>,
  parting: Parting,
) {
  contest = drawn.oddly_named(oddities)
  names = contest.names.map(name => quoted(name))
  var text = "Candidates: {names.join(parting.written)}"
  for ballot in contest.ballots {
    text.add(
      "\n{ballot.papers} x {ballot.ranking.map(it => names[it]).join(" {parting.written} ")}"
    )
  }

  expect_to_read_as(text, contest)
}

test "each number in a spreadsheet counts for the heading above it" (
  drawn: Drawn,
  oddities: List<Oddity>,
  parting: Parting,
  quotes_all: Bool,
) {
  contest = drawn.oddly_named(oddities)
  headings = contest.names.map(name => {
    needs_quotes = match parting {
      :tab => name.has('\t')
      :semicolon => name.has('\t') or name.has(';')
      else => true
    }

    if quotes_all or needs_quotes or name.has('"') { quoted(name) } else { name }
  })

  var text = headings.join(parting.written)
  for ranking in one_by_one(contest.ballots) {
    numbers = List.filled_by(headings.size, it => ranking.find(it).map(at => "{at + 1}") else "")
    text.add("\n{numbers.join(parting.written)}")
  }

  if not contest.ballots.is_empty() { expect_to_read_as(text, contest) }
}

type Place = Int where 0 <= it < 4

test "in an untidy spreadsheet, a number counts for its heading or is refused" (
  parting: Parting,
  marked: Place,
  blank: Place?,
  padded: Place?,
) {
  headings = List.filled_by(4, at => if blank == at { "" } else { "Name {at}" })
  row = List.filled_by(4, at => {
    padding = if padded == at and parting != :tab { "\t" } else { "" }
    if marked == at { "{padding}1" } else { padding }
  })

  reading = read_ballots(
    "{each("", "Candidates: ")}{headings.join(parting.written)}\n{row.join(parting.written)}"
  )
  if reading.problems.is_empty() {
    expect reading.ballots.map(ballot => reading.names[ballot.ranking[0]]) == [headings[marked]]
  } else {
    expect blank is not none or padded is not none
  }
}

test "a line's names have to be parted by one kind of mark" (partings: List<Parting>) {
  start = each("", "Candidates: ", "12 x ", "12, ", "12;", "12\t", "12 > ", "12›", "12->")
  between = partings.first_items(3)
  var line = "{start}Ann"
  for at, parting in between { line.add("{parting.written}Name {at}") }

  reading = read_ballots("{line}{each("", ",,", " >", "\t")}")
  if between.all(parting => parting.kind == between[0].kind) {
    expect reading.problems == [] and reading.names.size == between.size + 1
  } else {
    expect reading.problems.size == 1 and reading.ballots == []
  }
}

test "any text can be read without a panic" (text: Text) { _ = read_ballots(text) }

test "a paper that begins with # isn't passed over as a note" {
  expect lines_refused("#Yes > No\n# A note\n#Yes\n2 x No > #Yes") == [1, 3]
  expect lines_refused("Ann,Bob\n1,2\n#N/A,1\n2,1") == [3]

  // Without its headings, each row's own number would be taken for a number of papers.
  expect lines_refused("#\tFirst\tSecond\n1\tAnn\tBob\n2\tBob\tAnn") == [1]
}

// Each mark is tried by itself and before a space, in a ranking and in a spreadsheet's row.
test "whatever a name or a row begins with, its paper is counted or the text is refused" {
  start = "{Char(u8(each(33..127)))}{each("", " ")}"
  reading =
    read_ballots(each("{start}Ann > Bob\n1 x Bob > {start}Ann", "Ann,Bob\n1,2\n{start.trim()}x,1"))
  expect not reading.problems.is_empty() or reading.ballots.sum(it => it.papers) == 2
}

test "notes are passed over, and a name may begin with # if it doesn't begin a line" {
  expect summary("####\n## Box 1\n # 2 x No\n\"#Yes\" > No\n2 x #Yes") == ["1 #Yes>No", "2 #Yes"]
}

table Ending      | written: Str {
  line_feed       | "\n"
  carriage_return | "\r"
  both            | "\r\n"
}

test "papers and problems are the same however each line ends" (
  drawn: Drawn,
  endings: List<Ending>,
) {
  contest = drawn.contest()
  lines = contest.ballots.map(it => "{it.papers} × {marks_of(it.ranking, contest.names)}")
    + ["# A note", "0 x A", "B"]
  var text = ""
  for at, line in lines { text.add("{line}{endings.get(at)?.written else "\n"}") }
  expect read_ballots(text) == read_ballots(lines.join("\n"))
}

test "names that look the same on the page are one candidate" {
  expect summary("3 x Ann Lee\n3 x Ann  Lee\n3 x Ann\u{a0}Lee\n4 x Bob\nBob\u{200b}")
    == ["9 Ann Lee", "5 Bob"]
  expect summary("O'Neil\nO’Neil") == ["2 O'Neil"]
  expect summary("\u{200e}12 x Ann\n\u{200b}\n3 x\u{a0}Ann") == ["15 Ann"]
}

// What takes the place of a space, and looks like one.
table Gap  | written: Str {
  doubled  | "  "
  no_break | "\u{a0}"
  narrow   | "\u{202f}"
  marked   | "\u{200e} \u{200b}"
}

// What shows as nothing at the start or the end of a line.
table Margin  | written: Str {
  nothing     | ""
  no_break    | "\u{a0}"
  zero_width  | "\u{200b}"
  direction   | "\u{200f}"
  soft_hyphen | "\u{ad}"
}

test "what can't be seen in a line doesn't change whose papers they are" (
  drawn: Drawn,
  disguises: List<(Gap, Margin)>,
) {
  contest = Contest { ..drawn.contest(), names: drawn.contest().names.map(it => "Mary Jo {it}") }
  var lines = contest.ballots.map(it => "{it.papers} x {marks_of(it.ranking, contest.names)}")
    + ["", "# A note"]
  for at, (gap, margin) in disguises.first_items(lines.size) {
    lines[at] = "{margin.written}{lines[at].replace(" ", gap.written)}{margin.written}"
  }

  expect_to_read_as("Candidates: {contest.names.join(", ")}\n{lines.join("\n")}", contest)
}

test "the x after a number of papers isn't elected" {
  expect lines_refused("12 x\tAnn\tBob\n5 x\tBob\n4 x Cat") == [1, 2]
  expect lines_refused("12,x,Ann,Bob\n5,x,Bob") == [1, 2]
  expect lines_refused("12 x\n5 x Bob > Ann") == [1]
  expect summary(`12 x"Ann" > Bob`) == ["12 Ann>Bob"]
}

test "however a times sign is set off, it's read as one or its line is refused" {
  before = each("", " ", "\t", ",", "; ")
  sign = each("x", "X", "×", "*", ":")
  mark = each(",", ";", "\t")
  after = each(" ", mark, "{mark} ", " {mark}")
  text = "12{before}{sign}{after}Ann{mark}Bob\n3 x Bob"
  if lines_refused(text) != [1] { expect summary(text) == ["12 Ann>Bob", "3 Bob"] }
}

test "X is a candidate wherever some line shows that they're one" {
  shown = each("Candidates: X, Y", "X", "1 Y,X", "1 X > Y", "1 × X", "1 x X")
  reading = read_ballots("{shown}\n3,X,Y\n2 X")
  expect reading.problems == [] and reading.names.sorted() == ["X", "Y"]
}

test "a name that's whole on one line is never read in parts on another" (
  drawn: Drawn,
  inside: Parting,
  between: Parting,
  is_bare: List<Bool>,
) {
  contest = drawn.contest()
  names = contest.names.map(name => "Mac{name}{inside.written}Jo {name}")
  papers = contest.ballots.map(ballot => ballot.ranking.map(it => names[it]))
  var lines = papers.map(marks => marks.map(name => quoted(name)).join(between.written))
  var refused = List<Size>()
  for at, marks in papers {
    if is_bare.get(at) != true { continue }
    lines[at] = marks.join(between.written)
    refused.push(at + 2)
  }

  // Everyone is quoted once, either above these lines or below them.
  everyone = names.map(name => quoted(name)).join(">")
  (above, below) = each((everyone, ""), ("", everyone))
  expect lines_refused("{above}\n{lines.join("\n")}\n{below}") == refused
}

test "curly quotes hold a name together, and a nickname keeps its own" {
  expect summary("4 x “SMITH, Ann”\n3 x “JONES, Bob”") == ["4 SMITH, Ann", "3 JONES, Bob"]
  expect summary(`Robert "Bob" > "Buddy" Holly`) == [`1 Robert "Bob">"Buddy" Holly`]
}

test "a name is the same in straight quotes, in curly ones, or in none if it needs none" (
  parting: Parting,
) {
  (opening, closing) = each(("\"", "\""), ("“", "”"))
  nickname = "{opening}Nan{closing}"
  name = each("{nickname} Lee", "Ann {nickname} Lee", "Ann {nickname}")
  expect summary("{name}{parting.written}Bob\n2 x {quoted(name)} > Bob") == ["3 {name}>Bob"]

  marked = "LEE{parting.written}Ann"
  expect summary("{quoted(marked)} > Bob\n2 x{opening}{marked}{closing} > Bob")
    == ["3 {marked}>Bob"]
  expect problems("{opening}{marked} > Bob") == [(1, :unclosed_quote)]
  expect problems("{opening}{marked} > {opening}Bob{closing}") == [(1, :unclosed_quote)]
}

test "row numbers needn't start at 1 or go up by 1" {
  expect lines_refused("1001\tAnn\n1002\tAnn\n1005\tBob") == [1]
}

// What may come between a number and the first name of its ranking.
table Lead  | written: Str | is_times: Bool {
  comma     | ","          | false
  semicolon | "; "         | false
  tab       | "\t"         | false
  space     | " "          | false
  colon     | ": "         | false
  star      | " * "        | false
  arrow     | " > "        | false
  letter    | " x "        | true
  capital   | "X "         | true
  times     | " × "        | true
}

type Rise = Int where -1 <= it <= 8
type Row = note | unnumbered | numbered(Rise, Lead)

test "numbers with no x are refused just when three or more of them all rise" (rows: List<Row>) {
  var lines: List<Text> = [each("", "Candidates: Xena, Bob")]
  var bare = List<(Size, Int)>(), number = 5, papers = 0
  for row in rows.first_items(6) {
    match row {
      :note => lines.push("# 1 note")
      :unnumbered => {
        lines.push("Bob > Xena")
        papers += 1
      }
      :numbered(rise, lead) => {
        number = max(number + rise, 1)
        lines.push("{number.zero_pad(if rise == 2 { 3 } else { 1 })}{lead.written}Xena,Bob")
        papers += number
        if not lead.is_times { bare.push((lines.size, number)) }
      }
    }
  }

  numbers = bare.map(it => it.1)
  if numbers.size >= 3 and numbers == Set.of(numbers).keys().sorted() {
    expect lines_refused(lines.join("\n")) == [bare[0].0]
  } else {
    reading = read_ballots(lines.join("\n"))
    expect reading.problems == [] and reading.ballots.sum(it => it.papers) == papers
  }
}

test "row numbers are named as such, even where they couldn't be numbers of papers" {
  text = each(
    "0,Ann\n1,Bob\n2,Ann",
    "1. Ann\n2. Bob\n3. Ann",
    "99999999999999999998,Ann\n99999999999999999999,Bob\n100000000000000000000,Ann",
    List.filled_by(5000, at => "{at + 1},Ann").join("\n"),
  )
  expect problems(text)[0] == (1, :row_numbers) and lines_refused(text).count(it => it == 1) == 1
}

test "a candidate called X doesn't hide row numbers, and a doubtful x isn't called one" {
  expect problems("1,X,Y\n2,Y,X\n3,X,Y") == [(1, :row_numbers)]
  expect problems("1,x,Ann\n2,x,Bob\n3,x,Ann").map(it => it.1)
    == List.filled(3, Mistake.sign_or_name("x"))
}

test "a spreadsheet's rising preference numbers aren't row numbers" {
  expect summary("{each("", "Candidates: ")}Ann,Bob,Cat\n1,2,3\n2,1,3\n3,2,1")
    == ["1 Ann>Bob>Cat", "1 Bob>Ann>Cat", "1 Cat>Bob>Ann"]
}

test "a column of serial numbers is named wherever it is, in any order of rows" (seed: u32) {
  var rows = [(1, "2,1"), (2, ",1"), (3, ",1"), (4, ",1"), (5, "1,"), (6, "1,"), (7, "1,")]
  var rng = random.new(seed)
  rng.shuffle(edit rows)
  first = rows.map(((serial, marks)) => "{serial},{marks}").join("\n")
  last = rows.map(((serial, marks)) => "{marks},{serial}").join("\n")
  expect problems(each("Paper,Ann,Bob\n{first}", "Ann,Bob,Paper\n{last}"))
    == [(1, :serial_numbers("Paper"))]
}

test "high numbers on just half of the papers, or on only two papers, are counted" {
  two = "Ann,Bob,Cat\n1,2,9\n2,1,9"
  four = "{two}\n1,2,3\n1,,2"
  expect summary(four) == ["1 Ann>Bob", "1 Bob>Ann", "1 Ann>Bob>Cat", "1 Ann>Cat"]
  expect read_ballots(four).cut_short == 2
  expect problems("{two}\n1,2,3") == [(1, :serial_numbers("Cat"))]
  expect summary(two) == ["1 Ann>Bob", "1 Bob>Ann"]
}

type Numeral = Int where 0 <= it <= 7
data Numbered { numbers: [Numeral; 3], is_rejected: Bool }

test "a spreadsheet is refused just when most of some column's numbers are too high" (
  papers: List<Numbered>,
  parting: Parting,
) {
  rows = papers.first_items(each(2, 3, 4, 5, 9))
  names = ["A", "B", "C"]
  var text = "# A note\n{each("", "Candidates: ")}{names.join(parting.written)}"
  for at, row in rows {
    cells = row.numbers.map(it => if it == 0 and at % 2 == 0 and row.numbers.sum() > 0 {
      ""
    } else {
      "{it}"
    })

    text.add("\n{if row.is_rejected { "Rejected: " } else { "" }}{cells.join(parting.written)}")

    // A blank row isn't a paper.
    text.add("\n{parting.written}")
  }

  serial = [0, 1, 2].filter(
    at => rows.count(row => row.numbers[at] > 3) > rows.count(row => row.numbers[at] <= 3)
  )
  if rows.size >= 3 and serial.first() is some(column) {
    expect problems(text) == [(2, :serial_numbers(names[column]))]
  } else {
    expect problems(text) == []
  }
}

test "serial numbers are named even where their rows can't be read" {
  long = "9".repeat(20)
  expect problems("Ann,Bob,Code\n1,2,{long}1\n2,1,{long}2\n1,x,7")
    == [(1, :serial_numbers("Code")), (2, :bad_numbers), (3, :bad_numbers), (4, :bad_numbers)]
}

test "a candidate isn't named for serial numbers that have no heading" {
  expect problems("Ann,Bob\n7,1,2\n8,2,1\n9,1,2")
    == [(2, :too_many_cells), (3, :too_many_cells), (4, :too_many_cells)]
}

type Columns = Int where 1 <= it <= 4
type Echo = Int where 0 <= it < 8

// `echo` is one of the first ranking's names, if it has that many, for the last line to repeat.
test "a first ranking is refused just when it has every sign of a heading" (
  drawn: Drawn,
  columns: Columns,
  parting: Parting,
  echo: Echo,
) {
  contest = drawn.contest()
  (has_list, copies) = each((false, ""), (false, "1 x "), (false, "1,"), (true, ""))
  names = List.filled_by(columns, at => "Choice {at}")
  var others = contest.ballots.map(it => "{it.papers} x {marks_of(it.ranking, contest.names)}")
  if names.get(echo) is some(name) {
    others.push("{each("", "2 x ", "2 A;")}{quoted(name.upper_ascii())}")
  }

  top = if has_list { "Candidates: {(names + contest.names).join(", ")}" } else { "# A note" }
  first = "{copies}{names.join(parting.written)}{each("", ",", " >")}"
  is_heading = not has_list
    and copies == ""
    and columns >= 2
    and parting.kind != "arrow"
    and not others.is_empty()
    and echo >= columns
  refused = lines_refused("{top}\n{first}\n\n{others.join("\n")}")
  if is_heading { expect refused == [2] } else { expect refused == [] }
}

test "a heading and the row numbers below it are both named" {
  expect problems("ID,First,Second\n1,Ann,Bob\n2,Bob,Ann\n3,Ann,")
    == [(1, :heading), (2, :row_numbers)]
}

test "a heading is named even if it leaves no room for the candidates" {
  heading = List.filled_by(24, at => "Choice {at + 1}").join("\t")
  expect problems("{heading}\nAnn\tBob") == [(1, :heading), (2, :too_many_candidates)]
}

test "a name that has lost its quotes isn't called a heading" {
  expect problems("SMITH, Ann\n\"SMITH, Ann\"\nBob") == [(1, :split_name("SMITH, Ann"))]
}

test "a real paper isn't called a heading because the lines that share its names are refused" {
  other = each("Cat > Dan, Ann", "0 x Ann", `"Ann`, "Candidates: Cat")
  expect lines_refused("Ann,Bob\n{other}\nCat") == [2]
}

// Each paper as the number beside each candidate, with 0 for no mark.
fn rejected_rows(reading: Reading) -> List<List<Int>> {
  var rows = List<List<Int>>()
  for marks, papers in reading.rejected {
    var row = List.filled(reading.names.size, 0)
    for mark in marks { row[mark.candidate] = mark.number }
    rows.append(List.filled(papers, row))
  }

  rows.sorted()
}

type Written = Int where 0 <= it <= 4
data Doubtful { numbers: [Written; 4], is_rejected: Bool }

fn expect_to_count_up_to_break(text: Str, papers: [(List<Int>, Bool)]) {
  var valid = List<List<Candidate>>(), rejected = List<List<Int>>(), cut_short = 0
  for (row, is_rejected) in papers {
    var kept = List<Candidate>()
    while row.count(it => it == kept.size + 1) == 1 {
      kept.push(row.find(kept.size + 1) else panic("it's there once"))
    }

    if is_rejected or kept.is_empty() {
      rejected.push(row)
    } else {
      if row.any(it => it > kept.size) { cut_short += 1 }
      valid.push(kept)
    }
  }

  reading = read_ballots(text)
  expect reading.problems == [] and one_by_one(reading.ballots) == valid.sorted()
  expect reading.cut_short == cut_short and rejected_rows(reading) == rejected.sorted()
}

test "any row of numbers counts up to its break, or is rejected as marked" (
  papers: List<Doubtful>,
  parting: Parting,
) {
  rows = papers.map(paper => (paper.numbers.map(it => Int(it)), paper.is_rejected))
  var text = ["A", "B", "C", "D"].join(parting.written)
  for at, (row, is_rejected) in rows {
    cells = row.map(it => if it == 0 and at % 2 == 0 and row.sum() > 0 { "" } else { "{it}" })
    text.add("\n{if is_rejected { "Rejected: " } else { "" }}{cells.join(parting.written)}")
  }

  if not rows.is_empty() { expect_to_count_up_to_break(text, rows) }
}

test "any ranking counts up to its first tie, or is rejected as marked" (
  papers: List<Doubtful>,
  parting: Parting,
) {
  names = ["Ann", `"LEE, Bob"`, "“LI; Cat”", "X"]
  equals = each("=", " = ")
  var text = "Candidates: {names.join(", ")}", rows = List<(List<Int>, Bool)>()
  for paper in papers {
    places = Set.of(paper.numbers.filter(it => it > 0)).keys().sorted()
    if places.is_empty() { continue }
    tied = places.map(
      place => [3, 0, 2, 1]
        .filter(it => paper.numbers[it] == place)
        .map(it => names[it])
        .join(equals)
    )
    text.add(
      "\n{if paper.is_rejected { " REJECTED:" } else { "" }}2 x {tied.join(parting.written)}"
    )
    row = paper.numbers.map(it => places.find(it).map(at => Int(at) + 1) else 0)
    rows.append(List.filled(2, (row, paper.is_rejected)))
  }

  expect_to_count_up_to_break(text, rows)
}

test "the names after a break or on a rejected paper are read as usual" {
  expect read_ballots("Rejected: Dan\nAnn > Cat = Bob > Eve").names
    == ["Dan", "Ann", "Cat", "Bob", "Eve"]
  expect problems(
    "Ann > Bob > Ann\nAnn > Bob = Cat > ann\nRejected: Bob = Bob\nAnn = Bob > Cat, Dan"
  ) == [(1, :repeated("Ann")), (2, :repeated("ann")), (3, :repeated("Bob")), (4, :mixed_separators)]
  expect problems("Candidates: Ann, Bob\nAnn > Bob = Dan\nRejected: Dan")
    == [(2, :unknown("Dan")), (3, :unknown("Dan"))]
  expect lines_refused("\"LEE, Cat\"\nRejected: LEE, Cat\nAnn = LEE, Cat") == [2, 3]
}

test "an = that doesn't join two names in a ranking is refused" {
  line = each(
    "=",
    "Ann =",
    "= Ann",
    "2 = Ann",
    "Ann == Bob",
    "Ann >= Bob",
    `"Ann = Bob"`,
    "Candidates: Ann = Bob",
    "Ann = Bob,Cat\n1,2",
  )
  expect problems(line) == [(1, :stray_equals)]
}

test "Rejected: isn't a heading for the lines below it" {
  expect problems("Ann\nRejected:\nBob") == [(2, :nothing_rejected)]
  expect problems("Ann,Bob\n1,2\nRejected:,\n2,1") == [(3, :nothing_rejected)]
  expect problems("Rejected: Candidates: Ann, Bob") == [(1, :nothing_rejected)]
  expect lines_refused("Rejected: Ann,Bob\n1,2") == [2]
}

test "doubtful papers don't hide row numbers, or make a paper look like a heading" {
  expect problems("1,Ann\nRejected: 2,Bob\n3,Ann = Bob") == [(1, :row_numbers)]
  expect problems("First,Second\nRejected: Ann\nBob = Cat") == [(1, :heading)]
  expect problems(
    each("Ann,Bob\nRejected: Ann", "Ann,Bob\nCat = Bob", "Ann = Bob\nCat", "Rejected: Ann,Bob\nCat")
  ) == []
}

test "the limit on papers covers the rejected ones" {
  expect problems("9999999 x Ann\nRejected: Bob") == []
  expect problems("Rejected: 9999999 x Ann\nBob\nAnn = Bob") == [(3, :too_many_papers)]
}

test "a Turkish name in capitals, a curled apostrophe or a joiner doesn't make another candidate" {
  (first, second) = each(
    ("YILMAZ", "Yılmaz"),
    ("IŞIK", "Işık"),
    ("ALİ", "Ali"),
    ("van 't Hart", "van ‘t Hart"),
    ("Ann", "Ann\u{200c}"),
    ("Ann", "Ann\u{200d}"),
    ("Ann", "Ann\u{fe0f}"),
  )
  (shown, other) = each((first, second), (second, first))
  list = each("", "Candidates: {shown}, Bob\n")
  expect summary("{list}3 x {shown}\n3 x {other}\n4 x Bob") == ["6 {shown}", "4 Bob"]
}

test "a hyphen inside a name isn't part of the arrow after it" {
  expect summary("Anne-Marie --> Bob > Cat") == ["1 Anne-Marie>Bob>Cat"]
}

test "a colon, a # or an x that's in its place isn't a stray mark" {
  text = "4 x Ann\n3 x Bob\n12: Ann > Bob\n3 x \"#Yes\"\n2 x Malcolm X\nPlan #2"
    + "\nRejected: 2 x Cat > Bob"
  expect summary(text) == ["4 Ann", "3 Bob", "12 Ann>Bob", "3 #Yes", "2 Malcolm X", "1 Plan #2"]
  expect rejected_rows(read_ballots(text)) == List.filled(2, [0, 2, 0, 0, 0, 1].list())
}

table Dash    | written: Str {
  hyphen      | "-"
  true_hyphen | "\u{2010}"
  no_break    | "\u{2011}"
  figure      | "\u{2012}"
  en          | "–"
  em          | "—"
  bar         | "\u{2015}"
  minus       | "−"
  full_width  | "\u{ff0d}"
}

test "any run of dashes before a > reads as the > alone" (dashes: List<Dash>, inside: Dash) {
  name = "Anne{inside.written}Marie"
  text = each(
    "3 x {name} > Bob > Cat\n2 x Bob>{name}>",
    "3>\"{name}\">“Bob” > Cat\n> Bob",
    "Candidates: {name} > Bob\nRejected: Bob > {name}\nBob",
    "{name}>Bob\n2>1\n>1",
  )
  reading = read_ballots(text.replace(">", "{dashes.map(it => it.written).join("")}>"))
  expect reading == read_ballots(text) and reading.problems == [] and reading.names[0] == name
}

// What may follow the first word of a name.
table Tail      | written: Str | is_stray: Bool {
  nothing       | ""           | false
  colon         | ":"          | true
  label         | ": Cat"      | true
  tight_label   | ":2"         | true
  hash          | " #"         | true
  note          | " # a note"  | true
  number_sign   | " #2"        | false
  sharp         | "# minor"    | false
  hashes        | " ## 2"      | false
  times         | " x 12"      | true
  tight_times   | " x12"       | true
  capital_times | " X 1"       | true
  sign          | "  ×  007"   | true
  tight_sign    | " Lee ×3"    | true
  fraction      | " x 1.5"     | true
  initial       | " X"         | false
  number        | " 12"        | false
  word_in_x     | "x 12"       | false
  word_with_x   | " Rex 2"     | false
  between       | " x 12 Cat"  | false
  letters       | " x 2b"      | false
  two_numbers   | " x 1 2"     | false
}

test "a line is refused just when a name in it has a stray mark, and nobody is listed" (
  parting: Parting,
  is_quoted: Bool,
) {
  tail = Tail.all[each(0..Tail.all.size)]
  name = "Bob{tail.written}"
  written = if is_quoted { quoted(name) } else { name }
  line = each(
    written,
    "2 x {written}{parting.written}Ann",
    "Ann{parting.written}{written}",
    "Ann = {written}",
    "Rejected: 2: {written}",
  )
  unlisted = read_ballots("4 x Ann\n{line}")
  if tail.is_stray {
    expect unlisted.problems.map(it => it.line) == [2]
    expect explain(unlisted.problems[0].mistake).contains(name)
  } else {
    expect unlisted.problems == [] and unlisted.names == ["Ann", name]
  }

  listed = read_ballots(each("Candidates: Ann, {written}\n{line}", "Ann\t{written}\n2\t1"))
  expect listed.problems == [] and listed.names == ["Ann", name]
}

test "each line with a stray mark is refused for that, however many there are" {
  reading = read_ballots(List.filled_by(30, at => "Bob x {at + 1}").join("\n") + "\nAnn")
  expect reading.problems.size == 30
  expect reading.problems.all(it => explain(it.mistake).contains("“Bob x {it.line}”"))
}
