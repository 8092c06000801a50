// Which names are one candidate's.
import test_tabs { css }
import ./advice { ranking_in_words }
import ./contest { Contest }
import ./helpers { Drawn }
import ./page_helpers { fill_form, open_editor, verdict_in, votes_in }
import ./reading { read_ballots }
import ./reading_helpers { expect_to_read_as, summary }

fn characters_with(property: Str) -> List<Char> {
  var found = List<Char>()
  for range in (unicode.property_ranges(property) else panic("it's a property")).chunks(2) {
    for code in range[0]..=range[1] { found.push(Char.of(u32(code)) else continue) }
  }

  found
}

fn candidates_among(names: [Text]) -> List<Text> {
  reading = read_ballots(names.join("\n"))
  expect reading.problems == []
  reading.names
}

test "a name is one candidate's in capitals and in small letters, as Turkish has them too" {
  for letter in characters_with("Cased") {
    name = "Li{letter}ı"
    in_parts = unicode.nfd(name)
    ways = [
      name,
      in_parts,
      unicode.upper(name),
      unicode.lower(name),
      unicode.upper(in_parts.replace("i", "İ")),
      unicode.lower(in_parts.replace("I", "ı")),
    ]
    expect candidates_among(ways) == [name]
  }
}

test "an accent parts two names, unless it's the dot on an i" {
  for accent in 0x300..=0x333 {
    mark = Char.of(u32(accent)) else panic("it's an accent")
    for letter in ["e", "Z", "i", "I", "ı"] {
      is_dot_on_i = mark == '\u{307}' and letter is not "e" | "Z"
      names = candidates_among(["Li{letter}", unicode.nfc("Li{letter}{mark}")])
      expect names.size == if is_dot_on_i { 1 } else { 2 }
    }
  }

  expect candidates_among(["José", "Jose"]) == ["José", "Jose"]
}

test "a name is one candidate's whichever way its apostrophe curls" {
  names = ["'", "’", "‘", "‛", "ʼ"].map(apostrophe => "van {apostrophe}t Hart")
  first = names[each(0..5)]
  expect candidates_among([first] + names + ["van t Hart"]) == [first, "van t Hart"]
}

// Between them, these have every mark that a line can.
const every_mark: List<Text> = [
  "# A note\n\n12 x Ann Lee > Bob\n3× “Li, Jo” → Ann Lee › X\nRejected: 2X \"Bob\"->X\n4: Bob = X",
  "Candidates: Ann Lee; Bob\n2 * Bob, Ann Lee,\nBob –-> Ann Lee",
  "Ann Lee\tBob\n1\t2\n\t1\nRejected: 1\t\n\t",
]

test "no character that doesn't show changes whose papers they are, wherever it's put" {
  set_time_limit(120s)
  text = every_mark[each(0..3)]
  plain = read_ballots(text)
  expect plain.problems == []

  // The rest are tags, more selectors and codes that are kept for the future.
  for unseen in characters_with("Default_Ignorable_Code_Point").filter(it => it <= '\u{e0001}') {
    for at in 0..=text.size {
      if not text.is_boundary(at) { continue }
      var reading = read_ballots("{text[..at]}{unseen}{text[at..]}")
      reading.names = reading.names.map(name => name.replace("{unseen}", ""))
      expect reading == plain
    }
  }
}

test "a name keeps the joiners and selectors that change how it's drawn" {
  name = each("علی\u{200c}رضا", "ശങ്കരന്\u{200d}", "❤\u{fe0f}\u{200d}🔥", "Plan 1\u{fe0f}\u{20e3}")
  expect candidates_among([name]) == [name.text()]
}

test "a Turkish name in capitals, a curled apostrophe or a joiner doesn't make another candidate" {
  (first, second) = each(
    ("YILMAZ", "Yılmaz"),
    ("IŞIK", "Işık"),
    ("ALİ", "Ali"),
    ("van 't Hart", "van ‘t Hart"),
    ("Ann", "Ann\u{200c}"),
    ("Ann", "Ann\u{200d}"),
    ("Ann", "Ann\u{fe0f}"),
  )
  (shown, other) = each((first, second), (second, first))
  list = each("", "Candidates: {shown}, Bob\n")
  expect summary("{list}3 x {shown}\n3 x {other}\n4 x Bob") == ["6 {shown}", "4 Bob"]
}

test "YILMAZ and Yılmaz are one candidate, who wins" with test_tabs {
  tab = open_editor()
  fill_form(tab, 1, "3 x YILMAZ\n3 x Yılmaz\n4 x Bob")
  expect verdict_in(tab) == ["10 papers for 2 candidates: YILMAZ, Bob."]
  tab.click("Start the count")
  expect votes_in(tab) == "6.000 4.000 0.000"
  expect tab.texts(css("#result")) == ["YILMAZ is elected."]
}

test "names that look the same on the page are one candidate" {
  expect summary("3 x Ann Lee\n3 x Ann  Lee\n3 x Ann\u{a0}Lee\n4 x Bob\nBob\u{200b}")
    == ["9 Ann Lee", "5 Bob"]
  expect summary("O'Neil\nO’Neil") == ["2 O'Neil"]
  expect summary("\u{200e}12 x Ann\n\u{200b}\n3 x\u{a0}Ann") == ["15 Ann"]
}

// What takes the place of a space, and looks like one.
table Gap  | written: Str {
  doubled  | "  "
  no_break | "\u{a0}"
  narrow   | "\u{202f}"
  marked   | "\u{200e} \u{200b}"
}

// What shows as nothing at the start or the end of a line.
table Margin  | written: Str {
  nothing     | ""
  no_break    | "\u{a0}"
  zero_width  | "\u{200b}"
  direction   | "\u{200f}"
  soft_hyphen | "\u{ad}"
}

test "what can't be seen in a line doesn't change whose papers they are" (
  drawn: Drawn,
  disguises: List<(Gap, Margin)>,
) {
  contest = Contest { ..drawn.contest(), names: drawn.contest().names.map(it => "Mary Jo {it}") }
  var lines = contest.ballots.map(
    it => "{it.papers} x {ranking_in_words(it.ranking, contest.names)}"
  ) + ["", "# A note"]
  for at, (gap, margin) in disguises.first_items(lines.size) {
    lines[at] = "{margin.written}{lines[at].replace(" ", gap.written)}{margin.written}"
  }

  expect_to_read_as("Candidates: {contest.names.join(", ")}\n{lines.join("\n")}", contest)
}
