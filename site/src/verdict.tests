import test_tabs { css }
import ./page_helpers { fill_form, open_editor, verdict_in }

with test_tabs

test "lines that can't be read are named, and stop the count" {
  tab = open_editor()
  fill_form(tab, 1, "Candidates: Ann, Bob\nAnn > Bbo\nBob > Bob\nAnn")
  expect verdict_in(tab)
    == ["Line 2: Bbo isn't in the list of candidates.", "Line 3: Bob appears twice."]
  expect tab.is_disabled("Start the count")
  tab.press_in("Seats", "enter")
  expect tab.has_text(css("#facts"), "Harbour Ward")
}

test "only the first four lines that can't be read are named, and the rest are counted" {
  tab = open_editor()
  fill_form(
    tab,
    1,
    "Candidates: Ann, Bob\nAnn\nAnn > Cat\n0 x Bob\nBob > Bob\n#Ann\nAnn =\nRejected:",
  )
  expect verdict_in(tab) == [
    "Line 3: Cat isn't in the list of candidates.",
    "Line 4: The number of papers has to be at least 1.",
    "Line 5: Bob appears twice.",
    "Line 6: Put a space after the # to make this a note, or quotes round a name that begins with #.",
    "And 2 more lines.",
  ]
}

test "a line with two faults is given one reason" {
  tab = open_editor()
  fill_form(tab, 1, "1,Ann,Ann\n2,Bob\n3,Ann")
  expect verdict_in(tab)
    == ["Line 1: These look like row numbers. Remove them, or write 12 x for several papers."]
  fill_form(tab, 1, "1,Ann,Ann\n2,Bob")
  expect verdict_in(tab) == ["Line 1: Ann appears twice."]
  fill_form(tab, 1, "First,First\nAnn\nBob")
  expect verdict_in(tab) == ["Line 1: First appears twice."]
}

test "a count needs some ballots, and two candidates" {
  tab = open_editor()
  tab.click("Clear")
  expect verdict_in(tab) == ["Paste some ballots to count."]
  fill_form(tab, 1, "3 x Ann")
  expect verdict_in(tab) == ["A contest needs at least two candidates."]
}

test "the seats have to leave someone to lose" {
  tab = open_editor()
  tab.type("Seats", each("", "0", "7", "two"))
  expect verdict_in(tab)
    == ["There has to be at least 1 seat, and fewer seats than the 7 candidates."]
  expect tab.is_disabled("Start the count")
}
