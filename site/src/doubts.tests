import random
import test_tabs { css }
import ./advice { ranking_in_words }
import ./helpers { Drawn }
import ./page_helpers { fill_form, open_editor, verdict_in, votes_in }
import ./reading { read_ballots }
import ./reading_helpers { Parting, lines_refused, problems, quoted, summary }

test "row numbers needn't start at 1 or go up by 1" {
  expect lines_refused("1001\tAnn\n1002\tAnn\n1005\tBob") == [1]
}

// What may come between a number and the first name of its ranking.
table Lead  | written: Str | is_times: Bool {
  comma     | ","          | false
  semicolon | "; "         | false
  tab       | "\t"         | false
  space     | " "          | false
  colon     | ": "         | false
  star      | " * "        | false
  arrow     | " > "        | false
  letter    | " x "        | true
  capital   | "X "         | true
  times     | " × "        | true
}

type Rise = Int where -1 <= it <= 8
type Row = note | unnumbered | numbered(Rise, Lead)

test "numbers with no x are refused just when three or more of them all rise" (rows: List<Row>) {
  var lines: List<Text> = [each("", "Candidates: Xena, Bob")]
  var bare = List<(Size, Int)>(), number = 5, papers = 0
  for row in rows.first_items(6) {
    match row {
      :note => lines.push("# 1 note")
      :unnumbered => {
        lines.push("Bob > Xena")
        papers += 1
      }
      :numbered(rise, lead) => {
        number = max(number + rise, 1)
        lines.push("{number.zero_pad(if rise == 2 { 3 } else { 1 })}{lead.written}Xena,Bob")
        papers += number
        if not lead.is_times { bare.push((lines.size, number)) }
      }
    }
  }

  numbers = bare.map(it => it.1)
  if numbers.size >= 3 and numbers == Set.of(numbers).keys().sorted() {
    expect lines_refused(lines.join("\n")) == [bare[0].0]
  } else {
    reading = read_ballots(lines.join("\n"))
    expect reading.problems == [] and reading.ballots.sum(it => it.papers) == papers
  }
}

test "row numbers are named as such, even where they couldn't be numbers of papers" {
  text = each(
    "0,Ann\n1,Bob\n2,Ann",
    "1. Ann\n2. Bob\n3. Ann",
    "99999999999999999998,Ann\n99999999999999999999,Bob\n100000000000000000000,Ann",
    List.filled_by(5000, at => "{at + 1},Ann").join("\n"),
  )
  expect problems(text)[0] == (1, :row_numbers) and lines_refused(text).count(it => it == 1) == 1
}

test "a candidate called X doesn't hide row numbers, and a doubtful x isn't called one" {
  expect problems("1,X,Y\n2,Y,X\n3,X,Y") == [(1, :row_numbers)]
  expect problems("1,x,Ann\n2,x,Bob\n3,x,Ann").map(it => it.1)
    == List.filled(3, Mistake.sign_or_name("x"))
}

test "a spreadsheet's rising preference numbers aren't row numbers" {
  expect summary("{each("", "Candidates: ")}Ann,Bob,Cat\n1,2,3\n2,1,3\n3,2,1")
    == ["1 Ann>Bob>Cat", "1 Bob>Ann>Cat", "1 Cat>Bob>Ann"]
}

const unnumbered_rows = "Ann,Bob\nAnn,Bob\nAnn,Bob\nAnn,Bob\nBob,Ann\nBob,Ann\nBob,Ann"

test "row numbers are refused, and not counted as papers" with test_tabs {
  (list, line) = each(("", 1), ("Candidates: Ann, Bob\n", 2))
  rows = "1,Ann,Bob\n2,Ann,Bob\n3,Ann,Bob\n4,Ann,Bob\n5,Bob,Ann\n6,Bob,Ann\n7,Bob,Ann"
  tab = open_editor()
  fill_form(tab, 1, "{list}{rows}")
  expect verdict_in(tab)
    == ["Line {line}: These look like row numbers. Remove them, or write 12 x for several papers."]
  expect tab.is_disabled("Start the count")
  tab.type("Ballots", "{list}{unnumbered_rows}")
  tab.click("Start the count")
  expect tab.texts(css("#facts")) == ["Your contest · 1 seat · 7 papers · quota 4"]
  expect tab.texts(css("#result")) == ["Ann is elected."]
}

test "a heading and the row numbers below it are both named" {
  expect problems("ID,First,Second\n1,Ann,Bob\n2,Bob,Ann\n3,Ann,")
    == [(1, :heading), (2, :row_numbers)]
}

test "doubtful papers don't hide row numbers, or make a paper look like a heading" {
  expect problems("1,Ann\nRejected: 2,Bob\n3,Ann = Bob") == [(1, :row_numbers)]
  expect problems("First,Second\nRejected: Ann\nBob = Cat") == [(1, :heading)]
  expect problems(
    each("Ann,Bob\nRejected: Ann", "Ann,Bob\nCat = Bob", "Ann = Bob\nCat", "Rejected: Ann,Bob\nCat")
  ) == []
}

type Columns = Int where 1 <= it <= 4
type Echo = Int where 0 <= it < 8

// `echo` is one of the first ranking's names, if it has that many, for the last line to repeat.
test "a first ranking is refused just when it has every sign of a heading" (
  drawn: Drawn,
  columns: Columns,
  parting: Parting,
  echo: Echo,
) {
  contest = drawn.contest()
  (has_list, copies) = each((false, ""), (false, "1 x "), (false, "1,"), (true, ""))
  names = List.filled_by(columns, at => "Choice {at}")
  var others =
    contest.ballots.map(it => "{it.papers} x {ranking_in_words(it.ranking, contest.names)}")
  if names.get(echo) is some(name) {
    others.push("{each("", "2 x ", "2 A;")}{quoted(name.upper_ascii())}")
  }

  top = if has_list { "Candidates: {(names + contest.names).join(", ")}" } else { "# A note" }
  first = "{copies}{names.join(parting.written)}{each("", ",", " >")}"
  is_heading = not has_list
    and copies == ""
    and columns >= 2
    and parting.kind != "arrow"
    and not others.is_empty()
    and echo >= columns
  refused = lines_refused("{top}\n{first}\n\n{others.join("\n")}")
  if is_heading { expect refused == [2] } else { expect refused == [] }
}

test "a heading is named even if it leaves no room for the candidates" {
  heading = List.filled_by(24, at => "Choice {at + 1}").join("\t")
  expect problems("{heading}\nAnn\tBob") == [(1, :heading), (2, :too_many_candidates)]
}

test "a real paper isn't called a heading because the lines that share its names are refused" {
  other = each("Cat > Dan, Ann", "0 x Ann", `"Ann`, "Candidates: Cat")
  expect lines_refused("Ann,Bob\n{other}\nCat") == [2]
}

test "a heading is refused, and not counted as a paper" with test_tabs {
  rows = "Ann\nAnn\nAnn\nBob\nBob\nCat"
  tab = open_editor()
  fill_form(tab, 2, "First,Second\n{rows}")
  expect verdict_in(tab)
    == ["Line 1: This looks like a heading. Remove it, or else list the candidates first."]
  expect tab.is_disabled("Start the count")
  tab.type("Ballots", rows)
  expect verdict_in(tab) == ["6 papers for 3 candidates: Ann, Bob, Cat."]
  tab.click("Start the count")
  expect tab.texts(css("#facts")) == ["Your contest · 2 seats · 6 papers · quota 3"]
  tab.click("Finish round")
  expect tab.texts(css("#result")) == ["Ann and Bob are elected."]
}

test "a name that has lost its quotes isn't called a heading" {
  expect problems("SMITH, Ann\n\"SMITH, Ann\"\nBob") == [(1, :split_name("SMITH, Ann"))]
}

test "a name that's whole on one line is never read in parts on another" (
  drawn: Drawn,
  inside: Parting,
  between: Parting,
  is_bare: List<Bool>,
) {
  contest = drawn.contest()
  names = contest.names.map(name => "Mac{name}{inside.written}Jo {name}")
  papers = contest.ballots.map(ballot => ballot.ranking.map(it => names[it]))
  var lines = papers.map(marks => marks.map(name => quoted(name)).join(between.written))
  var refused = List<Size>()
  for at, marks in papers {
    if is_bare.get(at) != true { continue }
    lines[at] = marks.join(between.written)
    refused.push(at + 2)
  }

  // Everyone is quoted once, either above these lines or below them.
  everyone = names.map(name => quoted(name)).join(">")
  (above, below) = each((everyone, ""), ("", everyone))
  expect lines_refused("{above}\n{lines.join("\n")}\n{below}") == refused
}

test "a column of serial numbers is named wherever it is, in any order of rows" (seed: u32) {
  var rows = [(1, "2,1"), (2, ",1"), (3, ",1"), (4, ",1"), (5, "1,"), (6, "1,"), (7, "1,")]
  var rng = random.new(seed)
  rng.shuffle(edit rows)
  first = rows.map(((serial, marks)) => "{serial},{marks}").join("\n")
  last = rows.map(((serial, marks)) => "{marks},{serial}").join("\n")
  expect problems(each("Paper,Ann,Bob\n{first}", "Ann,Bob,Paper\n{last}"))
    == [(1, :serial_numbers("Paper"))]
}

test "high numbers on just half of the papers, or on only two papers, are counted" {
  two = "Ann,Bob,Cat\n1,2,9\n2,1,9"
  four = "{two}\n1,2,3\n1,,2"
  expect summary(four) == ["1 Ann>Bob", "1 Bob>Ann", "1 Ann>Bob>Cat", "1 Ann>Cat"]
  expect read_ballots(four).cut_short == 2
  expect problems("{two}\n1,2,3") == [(1, :serial_numbers("Cat"))]
  expect summary(two) == ["1 Ann>Bob", "1 Bob>Ann"]
}

type Numeral = Int where 0 <= it <= 7
data Numbered { numbers: [Numeral; 3], is_rejected: Bool }

test "a spreadsheet is refused just when most of some column's numbers are too high" (
  papers: List<Numbered>,
  parting: Parting,
) {
  rows = papers.first_items(each(2, 3, 4, 5, 9))
  names = ["A", "B", "C"]
  var text = "# A note\n{each("", "Candidates: ")}{names.join(parting.written)}"
  for at, row in rows {
    cells = row.numbers.map(it => if it == 0 and at % 2 == 0 and row.numbers.sum() > 0 {
      ""
    } else {
      "{it}"
    })

    text.add("\n{if row.is_rejected { "Rejected: " } else { "" }}{cells.join(parting.written)}")

    // A blank row isn't a paper.
    text.add("\n{parting.written}")
  }

  serial = [0, 1, 2].filter(
    at => rows.count(row => row.numbers[at] > 3) > rows.count(row => row.numbers[at] <= 3)
  )
  if rows.size >= 3 and serial.first() is some(column) {
    expect problems(text) == [(2, :serial_numbers(names[column]))]
  } else {
    expect problems(text) == []
  }
}

test "serial numbers are named even where their rows can't be read" {
  long = "9".repeat(20)
  expect problems("Ann,Bob,Code\n1,2,{long}1\n2,1,{long}2\n1,x,7")
    == [(1, :serial_numbers("Code")), (2, :bad_numbers), (3, :bad_numbers), (4, :bad_numbers)]
}

test "a candidate isn't named for serial numbers that have no heading" {
  expect problems("Ann,Bob\n7,1,2\n8,2,1\n9,1,2")
    == [(2, :too_many_cells), (3, :too_many_cells), (4, :too_many_cells)]
}

test "a spreadsheet is refused until its column of serial numbers is removed" with test_tabs {
  tab = open_editor()
  fill_form(tab, 1, "Paper,Ann,Bob\n1,2,1\n2,,1\n3,,1\n4,,1\n5,1,\n6,1,\n7,1,")
  expect verdict_in(tab) == ["Line 1: The column “Paper” looks like serial numbers. Remove it."]
  expect tab.is_disabled("Start the count")
  tab.type("Ballots", "Ann,Bob\n2,1\n,1\n,1\n,1\n1,\n1,\n1,")
  tab.click("Start the count")
  expect votes_in(tab) == "3.000 4.000 0.000" and tab.texts(css("#result")) == ["Bob is elected."]
}
