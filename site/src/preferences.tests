import test_tabs { css }
import ./page_helpers { fill_form, open_editor, verdict_in, votes_in }
import ./reading { read_ballots }
import ./reading_helpers { Parting, lines_refused, one_by_one, problems, rejected_rows }

type Written = Int where 0 <= it <= 4
data Doubtful { numbers: [Written; 4], is_rejected: Bool }

fn expect_to_count_up_to_break(text: Str, papers: [(List<Int>, Bool)]) {
  var valid = List<List<Candidate>>(), rejected = List<List<Int>>(), cut_short = 0
  for (row, is_rejected) in papers {
    var kept = List<Candidate>()
    while row.count(it => it == kept.size + 1) == 1 {
      kept.push(row.find(kept.size + 1) else panic("it's there once"))
    }

    if is_rejected or kept.is_empty() {
      rejected.push(row)
    } else {
      if row.any(it => it > kept.size) { cut_short += 1 }
      valid.push(kept)
    }
  }

  reading = read_ballots(text)
  expect reading.problems == [] and one_by_one(reading.ballots) == valid.sorted()
  expect reading.cut_short == cut_short and rejected_rows(reading) == rejected.sorted()
}

test "any row of numbers counts up to its break, or is rejected as marked" (
  papers: List<Doubtful>,
  parting: Parting,
) {
  rows = papers.map(paper => (paper.numbers.map(it => Int(it)), paper.is_rejected))
  var text = ["A", "B", "C", "D"].join(parting.written)
  for at, (row, is_rejected) in rows {
    cells = row.map(it => if it == 0 and at % 2 == 0 and row.sum() > 0 { "" } else { "{it}" })
    text.add("\n{if is_rejected { "Rejected: " } else { "" }}{cells.join(parting.written)}")
  }

  if not rows.is_empty() { expect_to_count_up_to_break(text, rows) }
}

test "a spreadsheet's misnumbered rows count up to the break" with test_tabs {
  rows = "Ann,Bob,Cat\n1,2,3\n1,2,2\n1,,3\n2,1,\n0,1,0\n3,1,2\n2,4,1\n1,1,2\n,2,3\n0,0,0"
  tab = open_editor()
  fill_form(tab, 1, "{rows}\n1,yes,2")
  expect verdict_in(tab)
    == ["Line 12: Number the choices 1, 2, 3 and so on, and leave the rest blank or 0."]
  tab.type("Ballots", "{rows}\n,,")
  expect verdict_in(tab)
    == ["7 valid papers (3 cut short) and 3 rejected for 3 candidates: Ann, Bob, Cat."]
  tab.click("Start the count")
  expect tab.texts(css(".legend")) == ["Quota 4"] and votes_in(tab) == "3.000 3.000 1.000 0.000"
  tab.click("Finish round")
  expect votes_in(tab) == "4.000 3.000 0.000 0.000"
  expect tab.texts(css("#result")) == ["Ann is elected."]
}

test "any ranking counts up to its first tie, or is rejected as marked" (
  papers: List<Doubtful>,
  parting: Parting,
) {
  names = ["Ann", `"LEE, Bob"`, "“LI; Cat”", "X"]
  equals = each("=", " = ")
  var text = "Candidates: {names.join(", ")}", rows = List<(List<Int>, Bool)>()
  for paper in papers {
    places = Set.of(paper.numbers.filter(it => it > 0)).keys().sorted()
    if places.is_empty() { continue }
    tied = places.map(
      place => [3, 0, 2, 1]
        .filter(it => paper.numbers[it] == place)
        .map(it => names[it])
        .join(equals)
    )
    text.add(
      "\n{if paper.is_rejected { " REJECTED:" } else { "" }}2 x {tied.join(parting.written)}"
    )
    row = paper.numbers.map(it => places.find(it).map(at => Int(at) + 1) else 0)
    rows.append(List.filled(2, (row, paper.is_rejected)))
  }

  expect_to_count_up_to_break(text, rows)
}

test "rankings count up to a tie, and a count needs a valid paper" with test_tabs {
  tab = open_editor()
  fill_form(tab, 1, "Ann = Bob")
  expect verdict_in(tab)
    == ["There are 0 valid papers (0 cut short) and 1 rejected. A count needs a valid paper."]
  expect tab.is_disabled("Start the count")
  tab.type("Ballots", "3 x Ann > Bob = Cat\n4 x Bob\n2 x Cat\n5 x Ann = Cat > Bob")
  expect verdict_in(tab)
    == ["9 valid papers (3 cut short) and 5 rejected for 3 candidates: Ann, Bob, Cat."]
  tab.click("Start the count")
  tab.click("Go to the end of round 3")
  expect tab.texts(css("#sheet th"))[2..] == ["2. Cat out", "3. Ann out"]
  expect tab.texts(css(".legend")) == ["Quota 5"] and votes_in(tab) == "0.000 4.000 0.000 5.000"
  expect tab.texts(css("#result")) == ["Bob is elected."]
}

test "the names after a break or on a rejected paper are read as usual" {
  expect read_ballots("Rejected: Dan\nAnn > Cat = Bob > Eve").names
    == ["Dan", "Ann", "Cat", "Bob", "Eve"]
  expect problems(
    "Ann > Bob > Ann\nAnn > Bob = Cat > ann\nRejected: Bob = Bob\nAnn = Bob > Cat, Dan"
  ) == [(1, :repeated("Ann")), (2, :repeated("ann")), (3, :repeated("Bob")), (4, :mixed_separators)]
  expect problems("Candidates: Ann, Bob\nAnn > Bob = Dan\nRejected: Dan")
    == [(2, :unknown("Dan")), (3, :unknown("Dan"))]
  expect lines_refused("\"LEE, Cat\"\nRejected: LEE, Cat\nAnn = LEE, Cat") == [2, 3]
}
