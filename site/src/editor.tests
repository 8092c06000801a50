import test_tabs { BrowserTab, css, open_tab, wait }
import ./page_helpers { fill_form, remark_in, start_ballots, start_offer, votes_in }

with test_tabs

fn open_editor() -> BrowserTab {
  tab = open_tab("/")
  tab.click("Paste ballots")
  tab
}

fn verdict(tab: BrowserTab) -> List<Text> { tab.texts(css("#verdict p")) }

test "pasted ballots replace the contest, and start at the first round" {
  tab = open_editor()
  fill_form(tab, 2, "30 x Ann > Bob\n8 x Bob\n20 x Cat\nann")
  expect verdict(tab) == ["59 papers for 3 candidates: Ann, Bob, Cat."]
  tab.click("Start the count")
  expect tab.texts(css("#facts")) == ["Your contest · 2 seats · 59 papers · quota 20"]
  expect votes_in(tab) == "31.000 8.000 20.000 0.000"
  expect tab.texts(css("#result")) == ["Ann and Cat are elected."]
  expect tab.is_disabled("Show me")
}

test "lines that can't be read are named, and stop the count" {
  tab = open_editor()
  fill_form(tab, 1, "Candidates: Ann, Bob\nAnn > Bbo\nBob > Bob\nAnn")
  expect verdict(tab)
    == ["Line 2: Bbo isn't in the list of candidates.", "Line 3: Bob appears twice."]
  expect tab.is_disabled("Start the count")
  tab.press_in("Seats", "enter")
  expect tab.has_text(css("#facts"), "Harbour Ward")
}

test "only the first four lines that can't be read are named, and the rest are counted" {
  tab = open_editor()
  fill_form(
    tab,
    1,
    "Candidates: Ann, Bob\nAnn\nAnn > Cat\n0 x Bob\nBob > Bob\n#Ann\nAnn =\nRejected:",
  )
  expect verdict(tab) == [
    "Line 3: Cat isn't in the list of candidates.",
    "Line 4: The number of papers has to be at least 1.",
    "Line 5: Bob appears twice.",
    "Line 6: Put a space after the # to make this a note, or quotes round a name that begins with #.",
    "And 2 more lines.",
  ]
}

test "a line with two faults is given one reason" {
  tab = open_editor()
  fill_form(tab, 1, "1,Ann,Ann\n2,Bob\n3,Ann")
  expect verdict(tab)
    == ["Line 1: These look like row numbers. Remove them, or write 12 x for several papers."]
  fill_form(tab, 1, "1,Ann,Ann\n2,Bob")
  expect verdict(tab) == ["Line 1: Ann appears twice."]
  fill_form(tab, 1, "First,First\nAnn\nBob")
  expect verdict(tab) == ["Line 1: First appears twice."]
}

test "a count needs some ballots, and two candidates" {
  tab = open_editor()
  tab.click("Clear")
  expect verdict(tab) == ["Paste some ballots to count."]
  fill_form(tab, 1, "3 x Ann")
  expect verdict(tab) == ["A contest needs at least two candidates."]
}

test "the seats have to leave someone to lose" {
  tab = open_editor()
  tab.type("Seats", each("", "0", "7", "two"))
  expect verdict(tab) == ["There has to be at least 1 seat, and fewer seats than the 7 candidates."]
  expect tab.is_disabled("Start the count")
}

test "Escape keeps a half-filled form, and Cancel drops it" {
  tab = open_editor()
  fill_form(tab, 1, "Ann > Bob")
  tab.press("escape")
  tab.click("Paste ballots")
  expect tab.value("Ballots") == "Ann > Bob"
  tab.click("Cancel")
  tab.click("Paste ballots")
  expect tab.value("Contest") == "Harbour Ward" and tab.value("Seats") == "3"
}

test "a sample replaces the contest, and the candidate who was being watched" {
  tab = open_tab("/")
  tab.type("I'm watching for", "Bruno")
  start_offer(tab, "Book club")
  expect tab.texts(css("#facts")) == ["Book club · 2 seats · 20 papers · quota 7"]
  expect tab.count(css(".watched")) == 0
}

test "a file can be opened" {
  tab = open_editor()
  tab.add_file("votes.csv", "text/csv", "A,B,C,D\r\n1,2,,\r\n,,1,2\r\n".bytes)
  tab.add_file("votes.xls", "text/csv", [0xff, 0xfe, 0xfd])
  tab.type(css("input[type=file]"), "votes.xls")
  expect verdict(tab)[0].starts_with("That file isn't UTF-8 text.")
  tab.type(css("input[type=file]"), "votes.csv")
  expect verdict(tab) == ["2 papers for 4 candidates: A, B, C, D."]
}

test "a candidate with no papers goes out with nothing to carry" {
  tab = open_editor()
  fill_form(tab, 1, "Candidates: Ann, Bob, Cat\n20 x Ann\n20 x Bob")
  tab.click("Start the count")
  tab.click("Eliminate Cat")
  expect remark_in(tab) == "Cat is eliminated, with no papers to carry."
  expect tab.is_visible("Round 2 is counted")
}

test "a landslide has nowhere to look" {
  tab = open_editor()
  fill_form(tab, 1, "90 x Ann\n20 x Bob")
  tab.click("Start the count")
  expect tab.count(css(".close-round")) == 0 and tab.is_visible(css(".all-clear"))
}

test "the largest contest adds up too" {
  tab = open_editor()
  fill_form(tab, 2, "7000001 x Ann > Bob\n999999 x Bob\n2000000 x Cat")
  tab.click("Start the count")
  tab.click("Finish round")

  // The quota is 3,333,334, so each of Ann's papers moves at 0.523.
  expect votes_in(tab) == "3,333,334.000 4,660,999.523 2,000,000.000 0.000"
  expect tab.texts(css("#ledger"))
    == ["9,994,333.523 in the columns + 5,666.477 lost to rounding = 10,000,000"]
}

test "a spreadsheet with surnames first gives each candidate their own votes" {
  (headings, mark) = each(
    ("SMITH, Ann\tJONES, Bob\tLEE, Cat", "\t"),
    (`"SMITH, Ann","JONES, Bob","LEE, Cat"`, ","),
    ("SMITH, Ann;JONES, Bob;LEE, Cat", ";"),
  )
  rows = "\n1 2 3".repeat(2) + "\n2 1 3".repeat(3) + "\n3 2 1".repeat(4)
  tab = open_editor()
  fill_form(tab, 1, "{headings}{rows.replace(" ", mark)}")
  expect verdict(tab) == ["9 papers for 3 candidates: SMITH, Ann; JONES, Bob; LEE, Cat."]
  tab.click("Start the count")
  expect tab.texts(css(".column h3")) == ["SMITH, Ann", "JONES, Bob", "LEE, Cat", "Exhausted"]
  expect tab.texts(css("#facts")) == ["Your contest · 1 seat · 9 papers · quota 5"]
  expect votes_in(tab) == "2.000 3.000 4.000 0.000"
  tab.click("Finish round")
  expect votes_in(tab) == "0.000 5.000 4.000 0.000"
  expect tab.texts(css("#result")) == ["JONES, Bob is elected."]
}

const quoted_rankings = """
  4 x "SMITH, Ann" > "JONES, Bob"
  3 x "JONES, Bob"
  2 x "LEE, Cat" > "JONES, Bob"
  """

test "a name in quotes is one name in a ranking" {
  tab = open_editor()
  fill_form(tab, 1, quoted_rankings)
  tab.click("Start the count")
  expect votes_in(tab) == "4.000 3.000 2.000 0.000"
  tab.click("Finish round")
  expect votes_in(tab) == "4.000 5.000 0.000 0.000"
  expect tab.texts(css("#result")) == ["JONES, Bob is elected."]
}

test "a ranking that mixes commas with arrows is refused, and told to use quotes" {
  tab = open_editor()
  fill_form(tab, 1, quoted_rankings.replace("\"", ""))
  advice = "These names are parted by more than one kind of mark. Put quotes round a name that"
    + ` holds a comma, as in "SMITH, Ann".`
  expect verdict(tab) == ["Line 1: {advice}", "Line 3: {advice}"]
  expect tab.is_disabled("Start the count")
}

test "the comma after a number of papers doesn't part names" {
  tab = open_editor()
  fill_form(tab, 1, "12, Ann > Bob\nBob, Ann")
  expect verdict(tab) == ["13 papers for 2 candidates: Ann, Bob."]
  tab.click("Start the count")
  expect votes_in(tab) == "12.000 1.000 0.000"
}

test "semicolons part the names in a sentence if one of them holds a comma" {
  tab = open_editor()
  fill_form(tab, 4, "9 x Ann > Bob > Dan\n8 x Bob > \"LEE, Cat\"\n7 x \"LEE, Cat\"\nDan\nEve")
  expect verdict(tab) == ["26 papers for 5 candidates: Ann; Bob; Dan; LEE, Cat; Eve."]
  tab.click("Start the count")
  expect tab.texts(css("#outcome"))
    == ["Ann; Bob and LEE, Cat are elected, having reached the quota."]
  tab.click("Show me")
  expect tab.is_visible("9 papers at 0.333, marked Ann, Bob, Dan")
  for _ in 0..2 { tab.click("Show me") }
  expect tab.is_visible("8 papers at 0.250, marked Bob; LEE, Cat")
  while tab.is_enabled("Finish round") { tab.click("Finish round") }
  expect tab.texts(css("#result")) == ["Ann; Bob; LEE, Cat and Dan are elected."]
}

test "every kind of arrow parts names" {
  tab = open_editor()
  fill_form(tab, 1, "4 × Ann › Bob\n3 x Bob -> Ann\n2 x Cat → Bob > Ann")
  expect verdict(tab) == ["9 papers for 3 candidates: Ann, Bob, Cat."]
  tab.click("Start the count")
  tab.click("Finish round")
  expect votes_in(tab) == "4.000 5.000 0.000 0.000"
  expect tab.texts(css("#result")) == ["Bob is elected."]
}

test "a winner with a quota is said to have reached it, even beside one who hasn't" {
  tab = open_editor()
  fill_form(tab, 2, "6 x Ann\n5 x Bob\n4 x Cat > Ann\n3 x Dan")
  tab.click("Start the count")
  tab.click("Go to the end of round 3")
  expect tab.texts(css("#facts")) == ["Your contest · 2 seats · 18 papers · quota 7"]
  expect votes_in(tab) == "10.000 5.000 0.000 0.000 3.000"
  expect tab.texts(css("#outcome")) == [
    "Ann is elected, having reached the quota."
      + " Bob is elected, as there are only as many candidates left as seats.",
  ]
}

test "a file whose lines end in a carriage return is counted as the form shows it" {
  tab = open_editor()
  tab.type("Seats", "1")
  tab.add_file("votes.csv", "text/csv", "3 x Ann > Bob\r4 x Cat\r".bytes)
  tab.type(css("input[type=file]"), "votes.csv")
  expect verdict(tab) == ["7 papers for 3 candidates: Ann, Bob, Cat."]
  expect tab.value("Ballots").lines() == ["3 x Ann > Bob", "4 x Cat"]
  expect not tab.has_text(css(".paste"), "U+000D")
}

test "quoting just the lines that were refused doesn't leave a name in two" {
  tab = open_editor()
  fill_form(tab, 1, quoted_rankings.replace(`3 x "JONES, Bob"`, "3 x JONES, Bob"))
  expect verdict(tab)
    == ["Line 2: JONES, Bob is one name on another line, so put quotes round it here too."]
  expect tab.is_disabled("Start the count")
}

const unnumbered_rows = "Ann,Bob\nAnn,Bob\nAnn,Bob\nAnn,Bob\nBob,Ann\nBob,Ann\nBob,Ann"

test "row numbers are refused, and not counted as papers" {
  (list, line) = each(("", 1), ("Candidates: Ann, Bob\n", 2))
  rows = "1,Ann,Bob\n2,Ann,Bob\n3,Ann,Bob\n4,Ann,Bob\n5,Bob,Ann\n6,Bob,Ann\n7,Bob,Ann"
  tab = open_editor()
  fill_form(tab, 1, "{list}{rows}")
  expect verdict(tab)
    == ["Line {line}: These look like row numbers. Remove them, or write 12 x for several papers."]
  expect tab.is_disabled("Start the count")
  tab.type("Ballots", "{list}{unnumbered_rows}")
  tab.click("Start the count")
  expect tab.texts(css("#facts")) == ["Your contest · 1 seat · 7 papers · quota 4"]
  expect tab.texts(css("#result")) == ["Ann is elected."]
}

test "a heading is refused, and not counted as a paper" {
  rows = "Ann\nAnn\nAnn\nBob\nBob\nCat"
  tab = open_editor()
  fill_form(tab, 2, "First,Second\n{rows}")
  expect verdict(tab)
    == ["Line 1: This looks like a heading. Remove it, or else list the candidates first."]
  expect tab.is_disabled("Start the count")
  tab.type("Ballots", rows)
  expect verdict(tab) == ["6 papers for 3 candidates: Ann, Bob, Cat."]
  tab.click("Start the count")
  expect tab.texts(css("#facts")) == ["Your contest · 2 seats · 6 papers · quota 3"]
  tab.click("Finish round")
  expect tab.texts(css("#result")) == ["Ann and Bob are elected."]
}

const bring_back_label = "Bring back what I typed"

fn form_in(tab: BrowserTab) -> (Text, Text, Text) {
  (tab.value("Contest"), tab.value("Seats"), tab.value("Ballots"))
}

fn type_form(tab: BrowserTab, title: Str, seats: Str, ballots: Str) {
  tab.type("Contest", title)
  tab.type("Seats", seats)
  tab.type("Ballots", ballots)
}

test "one press brings back the form that a sample replaced" {
  tab = open_editor()
  tab.click("Clear")
  type_form(tab, "Draft", "1", "Ann > Bob\nBob")
  expect not tab.is_visible(bring_back_label)
  tab.click("Book club")
  expect tab.value("Contest") == "Book club"
  tab.click(bring_back_label)
  expect form_in(tab) == ("Draft", "1", "Ann > Bob\nBob")
  expect not tab.is_visible(bring_back_label) and tab.is_focused("Ballots")
}

fn choose_file(tab: BrowserTab, name: Str) {
  tab.add_file(name, "text/csv", "5 x Dan\n4 x Eve".bytes)
  tab.type(css("input[type=file]"), name)
}

// It finds the form's sources on the page, so one that's added later is tried too.
test "whatever replaces typed ballots, and whatever follows it, one press brings them back" {
  set_time_limit(120s)
  tab = open_tab("/")
  start_ballots(tab, 1, "4 x Ann\n3 x Bob", title: "North Ward")
  tab.click("Paste ballots")
  sources = tab.texts(css(".sources button")).map(label => label.trim().text())
  expect sources.size >= 6
  for at, source in sources {
    typed: (Text, Text, Text) = (" Draft {at}", if at % 2 == 0 { "" } else { "9" }, "Ann >> {at}\n")
    type_form(tab, typed.0, typed.1, typed.2)
    for label in [source, sources[(at + 1) % sources.size]] {
      if label == "Open a file" { choose_file(tab, "{at}.csv") } else { tab.click(label) }
      expect tab.value("Ballots") != typed.2
    }

    tab.click(bring_back_label)
    expect form_in(tab) == typed
  }
}

test "a second draft doesn't cost me the first, and nor does bringing one back" {
  tab = open_editor()
  for title in ["One", "Two"] {
    type_form(tab, title, "1", "{title} > Bob")
    tab.click("Clear")
  }

  type_form(tab, "Three", "2", "Three > Bob")
  tab.click("Bring back earlier draft 1")
  expect form_in(tab) == ("One", "1", "One > Bob")
  tab.click(bring_back_label)
  expect form_in(tab) == ("Three", "2", "Three > Bob")
  tab.click("Bring back earlier draft 1")
  expect form_in(tab) == ("Two", "1", "Two > Bob")
}

test "only typed ballots are there to bring back, and only while the form stays open" {
  tab = open_editor()
  tab.click("Book club")
  tab.type("Ballots", "Ann > Bob")
  expect tab.count(css(".ways-back")) == 0

  // Escape keeps them, and they're still uncounted.
  tab.press("escape")
  tab.click("Paste ballots")
  tab.click("Book club")
  expect tab.count(css(".ways-back button")) == 1
  tab.click(each("Cancel", "Start the count"))
  tab.click("Paste ballots")
  tab.click("Clear")
  expect tab.count(css(".ways-back")) == 0
}

test "a file gives the contest its name, unless I've typed a title" {
  tab = open_editor()
  choose_file(tab, "north.csv")
  expect tab.value("Contest") == "north"
  tab.type("Contest", "North Ward")
  choose_file(tab, "south.csv")
  expect tab.value("Contest") == "North Ward"
}

test "no title outlasts a file but one that I've typed since the form opened" {
  set_time_limit(120s)
  tab = open_tab("/")
  start_ballots(tab, 1, "4 x Ann\n3 x Bob", title: "North Ward")
  for at, (steps, stays) in [
    ("", false),
    ("Book club", false),
    ("North Ward", false),
    ("file", false),
    ("type/Book club", false),
    ("type/Clear", false),
    ("type/erase", false),
    ("type/escape", false),
    ("type/Clear/Bring back what I typed", true),
    ("Clear/type/file", true),
  ] {
    tab.click("Paste ballots")
    for step in steps.split('/') {
      match step {
        "" => {}
        "type" => type_form(tab, "Typed", "1", "Ann > Bob")
        "erase" => tab.type("Contest", "")
        "file" => choose_file(tab, "earlier {at}.csv")
        "escape" => {
          tab.press("escape")
          tab.click("Paste ballots")
        }
        else => tab.click(step)
      }
    }

    choose_file(tab, "file {at}.csv")
    expect tab.value("Contest") == if stays { "Typed" } else { "file {at}" }
    tab.click("Cancel")
  }
}

test "a file's title has all of its name but the ending, up to 60 characters" {
  tab = open_editor()
  for (name, title) in [
    ("St. Ann's 2027.txt".text(), "St. Ann's 2027".text()),
    ("north", "north"),
    ("{"é".repeat(61)}.csv", "é".repeat(60)),
  ] {
    choose_file(tab, name)
    expect tab.value("Contest") == title
  }

  tab.add_file("unread.csv", "text/csv", [0xff, 0xfe, 0xfd])
  tab.type(css("input[type=file]"), "unread.csv")
  expect tab.value("Contest") == "é".repeat(60)
}

test "a spreadsheet's misnumbered rows count up to the break" {
  rows = "Ann,Bob,Cat\n1,2,3\n1,2,2\n1,,3\n2,1,\n0,1,0\n3,1,2\n2,4,1\n1,1,2\n,2,3\n0,0,0"
  tab = open_editor()
  fill_form(tab, 1, "{rows}\n1,yes,2")
  expect verdict(tab)
    == ["Line 12: Number the choices 1, 2, 3 and so on, and leave the rest blank or 0."]
  tab.type("Ballots", "{rows}\n,,")
  expect verdict(tab)
    == ["7 valid papers (3 cut short) and 3 rejected for 3 candidates: Ann, Bob, Cat."]
  tab.click("Start the count")
  expect tab.texts(css(".legend")) == ["Quota 4"] and votes_in(tab) == "3.000 3.000 1.000 0.000"
  tab.click("Finish round")
  expect votes_in(tab) == "4.000 3.000 0.000 0.000"
  expect tab.texts(css("#result")) == ["Ann is elected."]
}

test "rankings count up to a tie, and a count needs a valid paper" {
  tab = open_editor()
  fill_form(tab, 1, "Ann = Bob")
  expect verdict(tab)
    == ["There are 0 valid papers (0 cut short) and 1 rejected. A count needs a valid paper."]
  expect tab.is_disabled("Start the count")
  tab.type("Ballots", "3 x Ann > Bob = Cat\n4 x Bob\n2 x Cat\n5 x Ann = Cat > Bob")
  expect verdict(tab)
    == ["9 valid papers (3 cut short) and 5 rejected for 3 candidates: Ann, Bob, Cat."]
  tab.click("Start the count")
  tab.click("Go to the end of round 3")
  expect tab.texts(css("#sheet th"))[2..] == ["2. Cat out", "3. Ann out"]
  expect tab.texts(css(".legend")) == ["Quota 5"] and votes_in(tab) == "0.000 4.000 0.000 5.000"
  expect tab.texts(css("#result")) == ["Bob is elected."]
}

test "a spreadsheet is refused until its column of serial numbers is removed" {
  tab = open_editor()
  fill_form(tab, 1, "Paper,Ann,Bob\n1,2,1\n2,,1\n3,,1\n4,,1\n5,1,\n6,1,\n7,1,")
  expect verdict(tab) == ["Line 1: The column “Paper” looks like serial numbers. Remove it."]
  expect tab.is_disabled("Start the count")
  tab.type("Ballots", "Ann,Bob\n2,1\n,1\n,1\n,1\n1,\n1,\n1,")
  tab.click("Start the count")
  expect votes_in(tab) == "3.000 4.000 0.000" and tab.texts(css("#result")) == ["Bob is elected."]
}

test "Enter between two pastes leaves the next paper's marks under their own candidates" {
  rows = "Ann\tBob\tCat\n1\t2\t\n1\t2\t\n\t1\t2\n\t1\t2"
  tab = open_editor()
  fill_form(tab, 1, rows)
  tab.press_in("Ballots", "enter")
  tab.paste("Ballots", "1\t2\t")
  expect tab.value("Ballots") == "{rows}\n1\t2\t"
  tab.click("Start the count")
  expect votes_in(tab) == "3.000 2.000 0.000 0.000"
  expect tab.texts(css("#result")) == ["Ann is elected."]
}

test "Tab and Shift+Tab leave the ballots as they were pasted" {
  rows = "Ann\tBob\n1\t2\n1\t2\n2\t1\n2\t1\n\t1"
  (key, next) = each(("shift+tab", "Seats"), ("tab", "Cancel"))
  tab = open_editor()
  fill_form(tab, 1, rows)
  if each(false, true) { tab.press("ctrl+a") }
  tab.press(key)
  expect tab.value("Ballots") == rows and tab.is_focused(next)
  tab.click("Start the count")
  expect votes_in(tab) == "2.000 3.000 0.000" and tab.texts(css("#result")) == ["Bob is elected."]
}

test "YILMAZ and Yılmaz are one candidate, who wins" {
  tab = open_editor()
  fill_form(tab, 1, "3 x YILMAZ\n3 x Yılmaz\n4 x Bob")
  expect verdict(tab) == ["10 papers for 2 candidates: YILMAZ, Bob."]
  tab.click("Start the count")
  expect votes_in(tab) == "6.000 4.000 0.000"
  expect tab.texts(css("#result")) == ["YILMAZ is elected."]
}

test "the dashes of a long arrow aren't part of the name before it" {
  tab = open_editor()
  fill_form(tab, 1, "3 x Ann {each("-->", "–>", "—>", "--->")} Bob\n3 x Ann\n5 x Bob")
  expect verdict(tab) == ["11 papers for 2 candidates: Ann, Bob."]
  tab.click("Start the count")
  expect votes_in(tab) == "6.000 5.000 0.000" and tab.texts(css("#result")) == ["Ann is elected."]
}

test "a name with a stray mark is given, and stops the count" {
  tab = open_editor()
  for (line, name) in [
    ("2 x Rejected: Cat > Bob", "Rejected: Cat"),
    (`"Rejected: Ann","Bob"`, "Rejected: Ann"),
    ("Seats: 2", "Seats: 2"),
    ("Bob x 12", "Bob x 12"),
    ("Bob x12", "Bob x12"),
    ("Bob # note", "Bob # note"),
  ] {
    fill_form(tab, 1, "4 x Ann\n3 x Bob\n{line}")
    expect verdict(tab)
      == ["Line 3: “{name}” doesn't look like a name. Mend it, or else list the candidates first."]
    expect tab.is_disabled("Start the count")
  }
}

test "a name may hold a colon once the candidates are listed" {
  tab = open_editor()
  fill_form(tab, 1, "Candidates: Plan A: Park, Plan B: Pool\n3 x Plan A: Park\n2 x Plan B: Pool")
  tab.click("Start the count")
  expect tab.texts(css("#result")) == ["Plan A: Park is elected."]
}
