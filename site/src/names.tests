import test_tabs { css }
import ./mistakes { explain }
import ./page_helpers { fill_form, open_editor, verdict_in }
import ./reading { read_ballots }
import ./reading_helpers { Parting, quoted, rejected_rows, summary }

test "a line's names have to be parted by one kind of mark" (partings: List<Parting>) {
  start = each("", "Candidates: ", "12 x ", "12, ", "12;", "12\t", "12 > ", "12›", "12->")
  between = partings.first_items(3)
  var line = "{start}Ann"
  for at, parting in between { line.add("{parting.written}Name {at}") }

  reading = read_ballots("{line}{each("", ",,", " >", "\t")}")
  if between.all(parting => parting.kind == between[0].kind) {
    expect reading.problems == [] and reading.names.size == between.size + 1
  } else {
    expect reading.problems.size == 1 and reading.ballots == []
  }
}

test "a colon, a # or an x that's in its place isn't a stray mark" {
  text = "4 x Ann\n3 x Bob\n12: Ann > Bob\n3 x \"#Yes\"\n2 x Malcolm X\nPlan #2"
    + "\nRejected: 2 x Cat > Bob"
  expect summary(text) == ["4 Ann", "3 Bob", "12 Ann>Bob", "3 #Yes", "2 Malcolm X", "1 Plan #2"]
  expect rejected_rows(read_ballots(text)) == List.filled(2, [0, 2, 0, 0, 0, 1].list())
}

// What may follow the first word of a name.
table Tail      | written: Str | is_stray: Bool {
  nothing       | ""           | false
  colon         | ":"          | true
  label         | ": Cat"      | true
  tight_label   | ":2"         | true
  hash          | " #"         | true
  note          | " # a note"  | true
  number_sign   | " #2"        | false
  sharp         | "# minor"    | false
  hashes        | " ## 2"      | false
  times         | " x 12"      | true
  tight_times   | " x12"       | true
  capital_times | " X 1"       | true
  sign          | "  ×  007"   | true
  tight_sign    | " Lee ×3"    | true
  fraction      | " x 1.5"     | true
  initial       | " X"         | false
  number        | " 12"        | false
  word_in_x     | "x 12"       | false
  word_with_x   | " Rex 2"     | false
  between       | " x 12 Cat"  | false
  letters       | " x 2b"      | false
  two_numbers   | " x 1 2"     | false
}

test "a line is refused just when a name in it has a stray mark, and nobody is listed" (
  parting: Parting,
  is_quoted: Bool,
) {
  tail = Tail.all[each(0..Tail.all.size)]
  name = "Bob{tail.written}"
  written = if is_quoted { quoted(name) } else { name }
  line = each(
    written,
    "2 x {written}{parting.written}Ann",
    "Ann{parting.written}{written}",
    "Ann = {written}",
    "Rejected: 2: {written}",
  )
  unlisted = read_ballots("4 x Ann\n{line}")
  if tail.is_stray {
    expect unlisted.problems.map(it => it.line) == [2]
    expect explain(unlisted.problems[0].mistake).contains(name)
  } else {
    expect unlisted.problems == [] and unlisted.names == ["Ann", name]
  }

  listed = read_ballots(each("Candidates: Ann, {written}\n{line}", "Ann\t{written}\n2\t1"))
  expect listed.problems == [] and listed.names == ["Ann", name]
}

test "each line with a stray mark is refused for that, however many there are" {
  reading = read_ballots(List.filled_by(30, at => "Bob x {at + 1}").join("\n") + "\nAnn")
  expect reading.problems.size == 30
  expect reading.problems.all(it => explain(it.mistake).contains("“Bob x {it.line}”"))
}

test "a name with a stray mark is given, and stops the count" with test_tabs {
  tab = open_editor()
  for (line, name) in [
    ("2 x Rejected: Cat > Bob", "Rejected: Cat"),
    (`"Rejected: Ann","Bob"`, "Rejected: Ann"),
    ("Seats: 2", "Seats: 2"),
    ("Bob x 12", "Bob x 12"),
    ("Bob x12", "Bob x12"),
    ("Bob # note", "Bob # note"),
  ] {
    fill_form(tab, 1, "4 x Ann\n3 x Bob\n{line}")
    expect verdict_in(tab)
      == ["Line 3: “{name}” doesn't look like a name. Mend it, or else list the candidates first."]
    expect tab.is_disabled("Start the count")
  }
}

test "a name may hold a colon once the candidates are listed" with test_tabs {
  tab = open_editor()
  fill_form(tab, 1, "Candidates: Plan A: Park, Plan B: Pool\n3 x Plan A: Park\n2 x Plan B: Pool")
  tab.click("Start the count")
  expect tab.texts(css("#result")) == ["Plan A: Park is elected."]
}
