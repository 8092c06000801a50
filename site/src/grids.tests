import test_tabs { css }
import ./helpers { Drawn, Oddity }
import ./page_helpers { fill_form, open_editor, verdict_in, votes_in }
import ./reading { read_ballots }
import ./reading_helpers { Parting, expect_to_read_as, one_by_one, problems, quoted, summary }

test "a spreadsheet's grid has a paper in each row" {
  expect summary("Ann\tBob\tCat\n2\t\t1\n\t1\t\n\t\t\n2\t\t1") == ["2 Cat>Ann", "1 Bob"]
  expect problems("Ann,Bob\n1,1\n1,3\n1,2,3\n1,x\n1,-2\n1=2")
    == [(4, :too_many_cells), (5, :bad_numbers), (6, :bad_numbers), (7, :bad_numbers)]
  expect problems(",Ann,Bob\n1,2,3") == [(1, :blank_heading)]
}

test "a spreadsheet's rows are parted as its headings are" {
  expect summary("A;a\tB, b\t\n2\t1\t") == ["1 B, b>A;a"]
  expect summary("\"A\ta\";B, b\n;\"1\"") == ["1 B, b"]
  expect summary("\"A;a\",B > C\n3\t2;1") == ["1 C>B>A;a"]
  expect problems("Ann\tBob\tCat\n1,2\t3\n1;2") == [(2, :bad_numbers), (3, :bad_numbers)]
  expect problems("Ann;Bob\n1,2\n\t1\t2") == [(2, :bad_numbers), (3, :bad_numbers)]
}

test "each number in a spreadsheet counts for the heading above it" (
  drawn: Drawn,
  oddities: List<Oddity>,
  parting: Parting,
  quotes_all: Bool,
) {
  contest = drawn.oddly_named(oddities)
  headings = contest.names.map(name => {
    needs_quotes = match parting {
      :tab => name.has('\t')
      :semicolon => name.has('\t') or name.has(';')
      else => true
    }

    if quotes_all or needs_quotes or name.has('"') { quoted(name) } else { name }
  })

  var text = headings.join(parting.written)
  for ranking in one_by_one(contest.ballots) {
    numbers = List.filled_by(headings.size, it => ranking.find(it).map(at => "{at + 1}") else "")
    text.add("\n{numbers.join(parting.written)}")
  }

  if not contest.ballots.is_empty() { expect_to_read_as(text, contest) }
}

test "a spreadsheet with surnames first gives each candidate their own votes" with test_tabs {
  (headings, mark) = each(
    ("SMITH, Ann\tJONES, Bob\tLEE, Cat", "\t"),
    (`"SMITH, Ann","JONES, Bob","LEE, Cat"`, ","),
    ("SMITH, Ann;JONES, Bob;LEE, Cat", ";"),
  )
  rows = "\n1 2 3".repeat(2) + "\n2 1 3".repeat(3) + "\n3 2 1".repeat(4)
  tab = open_editor()
  fill_form(tab, 1, "{headings}{rows.replace(" ", mark)}")
  expect verdict_in(tab) == ["9 papers for 3 candidates: SMITH, Ann; JONES, Bob; LEE, Cat."]
  tab.click("Start the count")
  expect tab.texts(css(".column h3")) == ["SMITH, Ann", "JONES, Bob", "LEE, Cat", "Exhausted"]
  expect tab.texts(css("#facts")) == ["Your contest · 1 seat · 9 papers · quota 5"]
  expect votes_in(tab) == "2.000 3.000 4.000 0.000"
  tab.click("Finish round")
  expect votes_in(tab) == "0.000 5.000 4.000 0.000"
  expect tab.texts(css("#result")) == ["JONES, Bob is elected."]
}

test "a blank cell can't shift a number to the next candidate" {
  expect problems("Candidates: Ann,,Bob\n,1") == [(1, :blank_heading)]
  expect problems("Candidates:\tAnn\tBob\n\t1\t") == [(1, :blank_heading)]
  expect problems("Ann, Bob, Cat\n1,\t2") == [(2, :uncertain_column)]
  expect summary("Candidates: Ann; Bob;\n2,1\n,1,\t") == ["1 Bob>Ann", "1 Bob"]
}

type Place = Int where 0 <= it < 4

test "in an untidy spreadsheet, a number counts for its heading or is refused" (
  parting: Parting,
  marked: Place,
  blank: Place?,
  padded: Place?,
) {
  headings = List.filled_by(4, at => if blank == at { "" } else { "Name {at}" })
  row = List.filled_by(4, at => {
    padding = if padded == at and parting != :tab { "\t" } else { "" }
    if marked == at { "{padding}1" } else { padding }
  })

  reading = read_ballots(
    "{each("", "Candidates: ")}{headings.join(parting.written)}\n{row.join(parting.written)}"
  )
  if reading.problems.is_empty() {
    expect reading.ballots.map(ballot => reading.names[ballot.ranking[0]]) == [headings[marked]]
  } else {
    expect blank is not none or padded is not none
  }
}
