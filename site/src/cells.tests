import test_tabs { css }
import ./helpers { Drawn, Oddity }
import ./page_helpers { fill_form, open_editor, verdict_in, votes_in }
import ./reading { read_ballots }
import ./reading_helpers { Parting, expect_to_read_as, problems, quoted, summary }

test "a hyphen or a curly apostrophe is no arrow" {
  expect summary("2 X → Anne-Marie->O’Neil") == ["2 X>Anne-Marie>O’Neil"]
}

test "a hyphen inside a name isn't part of the arrow after it" {
  expect summary("Anne-Marie --> Bob > Cat") == ["1 Anne-Marie>Bob>Cat"]
}

table Dash    | written: Str {
  hyphen      | "-"
  true_hyphen | "\u{2010}"
  no_break    | "\u{2011}"
  figure      | "\u{2012}"
  en          | "–"
  em          | "—"
  bar         | "\u{2015}"
  minus       | "−"
  full_width  | "\u{ff0d}"
}

test "any run of dashes before a > reads as the > alone" (dashes: List<Dash>, inside: Dash) {
  name = "Anne{inside.written}Marie"
  text = each(
    "3 x {name} > Bob > Cat\n2 x Bob>{name}>",
    "3>\"{name}\">“Bob” > Cat\n> Bob",
    "Candidates: {name} > Bob\nRejected: Bob > {name}\nBob",
    "{name}>Bob\n2>1\n>1",
  )
  reading = read_ballots(text.replace(">", "{dashes.map(it => it.written).join("")}>"))
  expect reading == read_ballots(text) and reading.problems == [] and reading.names[0] == name
}

test "every kind of arrow parts names" with test_tabs {
  tab = open_editor()
  fill_form(tab, 1, "4 × Ann › Bob\n3 x Bob -> Ann\n2 x Cat → Bob > Ann")
  expect verdict_in(tab) == ["9 papers for 3 candidates: Ann, Bob, Cat."]
  tab.click("Start the count")
  tab.click("Finish round")
  expect votes_in(tab) == "4.000 5.000 0.000 0.000"
  expect tab.texts(css("#result")) == ["Bob is elected."]
}

test "the dashes of a long arrow aren't part of the name before it" with test_tabs {
  tab = open_editor()
  fill_form(tab, 1, "3 x Ann {each("-->", "–>", "—>", "--->")} Bob\n3 x Ann\n5 x Bob")
  expect verdict_in(tab) == ["11 papers for 2 candidates: Ann, Bob."]
  tab.click("Start the count")
  expect votes_in(tab) == "6.000 5.000 0.000" and tab.texts(css("#result")) == ["Ann is elected."]
}

test "any name in quotes reads back from a ranking" (
  drawn: Drawn,
  oddities: List<Oddity>,
  parting: Parting,
) {
  contest = drawn.oddly_named(oddities)
  names = contest.names.map(name => quoted(name))
  var text = "Candidates: {names.join(parting.written)}"
  for ballot in contest.ballots {
    text.add(
      "\n{ballot.papers} x {ballot.ranking.map(it => names[it]).join(" {parting.written} ")}"
    )
  }

  expect_to_read_as(text, contest)
}

test "a quote that opens a name has to close it" {
  line =
    each(`"SMITH, Ann`, `2 x Cat > "Ann""`, `"SMITH, Ann > "JONES, Bob"`, `Candidates: "Ann`, `"`)
  expect problems("{line}\n# A \"note\nBob") == [(1, :unclosed_quote)]
  expect problems("Ann,\"Bob\n1,2") == [(1, :unclosed_quote)]
  expect problems("Ann,Bob\n1,2\n1,\"2") == [(3, :unclosed_quote)]
}

test "two quotes stand for one inside quotes, and a quote in the middle of a name is a letter" {
  expect summary(`"Ann ""Nan"" Lee" > O"Neil` + "\n" + `Ann "Nan" Lee > " O""Neil "`)
    == [`2 Ann "Nan" Lee>O"Neil`]
}

test "curly quotes hold a name together, and a nickname keeps its own" {
  expect summary("4 x “SMITH, Ann”\n3 x “JONES, Bob”") == ["4 SMITH, Ann", "3 JONES, Bob"]
  expect summary(`Robert "Bob" > "Buddy" Holly`) == [`1 Robert "Bob">"Buddy" Holly`]
}

test "a name is the same in straight quotes, in curly ones, or in none if it needs none" (
  parting: Parting,
) {
  (opening, closing) = each(("\"", "\""), ("“", "”"))
  nickname = "{opening}Nan{closing}"
  name = each("{nickname} Lee", "Ann {nickname} Lee", "Ann {nickname}")
  expect summary("{name}{parting.written}Bob\n2 x {quoted(name)} > Bob") == ["3 {name}>Bob"]

  marked = "LEE{parting.written}Ann"
  expect summary("{quoted(marked)} > Bob\n2 x{opening}{marked}{closing} > Bob")
    == ["3 {marked}>Bob"]
  expect problems("{opening}{marked} > Bob") == [(1, :unclosed_quote)]
  expect problems("{opening}{marked} > {opening}Bob{closing}") == [(1, :unclosed_quote)]
}

const quoted_rankings = """
  4 x "SMITH, Ann" > "JONES, Bob"
  3 x "JONES, Bob"
  2 x "LEE, Cat" > "JONES, Bob"
  """

test "a name in quotes is one name in a ranking" with test_tabs {
  tab = open_editor()
  fill_form(tab, 1, quoted_rankings)
  tab.click("Start the count")
  expect votes_in(tab) == "4.000 3.000 2.000 0.000"
  tab.click("Finish round")
  expect votes_in(tab) == "4.000 5.000 0.000 0.000"
  expect tab.texts(css("#result")) == ["JONES, Bob is elected."]
}

test "a ranking that mixes commas with arrows is refused, and told to use quotes" with test_tabs {
  tab = open_editor()
  fill_form(tab, 1, quoted_rankings.replace("\"", ""))
  advice = "These names are parted by more than one kind of mark. Put quotes round a name that"
    + ` holds a comma, as in "SMITH, Ann".`
  expect verdict_in(tab) == ["Line 1: {advice}", "Line 3: {advice}"]
  expect tab.is_disabled("Start the count")
}

test "quoting just the lines that were refused doesn't leave a name in two" with test_tabs {
  tab = open_editor()
  fill_form(tab, 1, quoted_rankings.replace(`3 x "JONES, Bob"`, "3 x JONES, Bob"))
  expect verdict_in(tab)
    == ["Line 2: JONES, Bob is one name on another line, so put quotes round it here too."]
  expect tab.is_disabled("Start the count")
}
