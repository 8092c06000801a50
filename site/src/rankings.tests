import test_tabs { css }
import ./page_helpers { fill_form, open_editor, verdict_in, votes_in }
import ./reading { read_ballots }
import ./reading_helpers { lines_refused, problems, summary }

test "a ranking can be written in several ways" {
  line = each(
    "12 x Ann > Bob",
    "12x Ann,Bob",
    "12 × Ann; Bob",
    "12: Ann > Bob >",
    "12\tAnn\tBob",
    "12 Ann > Bob",
    `12,"Ann","Bob"`,
  )
  expect summary(line) == ["12 Ann>Bob"]
}

test "the comma after a number of papers doesn't part names" with test_tabs {
  tab = open_editor()
  fill_form(tab, 1, "12, Ann > Bob\nBob, Ann")
  expect verdict_in(tab) == ["13 papers for 2 candidates: Ann, Bob."]
  tab.click("Start the count")
  expect votes_in(tab) == "12.000 1.000 0.000"
}

test "an x can be a name or begin one" {
  expect summary("3 Xena\n2 X > Y\n4 x X") == ["3 Xena", "2 X>Y", "4 X"]
}

test "the x after a number of papers isn't elected" {
  expect lines_refused("12 x\tAnn\tBob\n5 x\tBob\n4 x Cat") == [1, 2]
  expect lines_refused("12,x,Ann,Bob\n5,x,Bob") == [1, 2]
  expect lines_refused("12 x\n5 x Bob > Ann") == [1]
  expect summary(`12 x"Ann" > Bob`) == ["12 Ann>Bob"]
}

test "however a times sign is set off, it's read as one or its line is refused" {
  before = each("", " ", "\t", ",", "; ")
  sign = each("x", "X", "×", "*", ":")
  mark = each(",", ";", "\t")
  after = each(" ", mark, "{mark} ", " {mark}")
  text = "12{before}{sign}{after}Ann{mark}Bob\n3 x Bob"
  if lines_refused(text) != [1] { expect summary(text) == ["12 Ann>Bob", "3 Bob"] }
}

test "X is a candidate wherever some line shows that they're one" {
  shown = each("Candidates: X, Y", "X", "1 Y,X", "1 X > Y", "1 × X", "1 x X")
  reading = read_ballots("{shown}\n3,X,Y\n2 X")
  expect reading.problems == [] and reading.names.sorted() == ["X", "Y"]
}

test "an = that doesn't join two names in a ranking is refused" {
  line = each(
    "=",
    "Ann =",
    "= Ann",
    "2 = Ann",
    "Ann == Bob",
    "Ann >= Bob",
    `"Ann = Bob"`,
    "Candidates: Ann = Bob",
    "Ann = Bob,Cat\n1,2",
  )
  expect problems(line) == [(1, :stray_equals)]
}
