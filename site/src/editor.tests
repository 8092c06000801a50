import test_tabs { BrowserTab, css, open_tab }
import ./page_helpers { fill_form, open_editor, start_ballots, start_offer, verdict_in, votes_in }

with test_tabs

test "pasted ballots replace the contest, and start at the first round" {
  tab = open_editor()
  fill_form(tab, 2, "30 x Ann > Bob\n8 x Bob\n20 x Cat\nann")
  expect verdict_in(tab) == ["59 papers for 3 candidates: Ann, Bob, Cat."]
  tab.click("Start the count")
  expect tab.texts(css("#facts")) == ["Your contest · 2 seats · 59 papers · quota 20"]
  expect votes_in(tab) == "31.000 8.000 20.000 0.000"
  expect tab.texts(css("#result")) == ["Ann and Cat are elected."]
  expect tab.is_disabled("Show me")
}

test "Escape keeps a half-filled form, and Cancel drops it" {
  tab = open_editor()
  fill_form(tab, 1, "Ann > Bob")
  tab.press("escape")
  tab.click("Paste ballots")
  expect tab.value("Ballots") == "Ann > Bob"
  tab.click("Cancel")
  tab.click("Paste ballots")
  expect tab.value("Contest") == "Harbour Ward" and tab.value("Seats") == "3"
}

test "a sample replaces the contest, and the candidate who was being watched" {
  tab = open_tab("/")
  tab.type("I'm watching for", "Bruno")
  start_offer(tab, "Book club")
  expect tab.texts(css("#facts")) == ["Book club · 2 seats · 20 papers · quota 7"]
  expect tab.count(css(".watched")) == 0
}

const bring_back_label = "Bring back what I typed"

fn form_in(tab: BrowserTab) -> (Text, Text, Text) {
  (tab.value("Contest"), tab.value("Seats"), tab.value("Ballots"))
}

fn type_form(tab: BrowserTab, title: Str, seats: Str, ballots: Str) {
  tab.type("Contest", title)
  tab.type("Seats", seats)
  tab.type("Ballots", ballots)
}

test "one press brings back the form that a sample replaced" {
  tab = open_editor()
  tab.click("Clear")
  type_form(tab, "Draft", "1", "Ann > Bob\nBob")
  expect not tab.is_visible(bring_back_label)
  tab.click("Book club")
  expect tab.value("Contest") == "Book club"
  tab.click(bring_back_label)
  expect form_in(tab) == ("Draft", "1", "Ann > Bob\nBob")
  expect not tab.is_visible(bring_back_label) and tab.is_focused("Ballots")
}

fn choose_file(tab: BrowserTab, name: Str) {
  tab.add_file(name, "text/csv", "5 x Dan\n4 x Eve".bytes)
  tab.type(css("input[type=file]"), name)
}

// It finds the form's sources on the page, so one that's added later is tried too.
test "whatever replaces typed ballots, and whatever follows it, one press brings them back" {
  set_time_limit(120s)
  tab = open_tab("/")
  start_ballots(tab, 1, "4 x Ann\n3 x Bob", title: "North Ward")
  tab.click("Paste ballots")
  sources = tab.texts(css(".sources button")).map(label => label.trim().text())
  expect sources.size >= 6
  for at, source in sources {
    typed: (Text, Text, Text) = (" Draft {at}", if at % 2 == 0 { "" } else { "9" }, "Ann >> {at}\n")
    type_form(tab, typed.0, typed.1, typed.2)
    for label in [source, sources[(at + 1) % sources.size]] {
      if label == "Open a file" { choose_file(tab, "{at}.csv") } else { tab.click(label) }
      expect tab.value("Ballots") != typed.2
    }

    tab.click(bring_back_label)
    expect form_in(tab) == typed
  }
}

test "a second draft doesn't cost me the first, and nor does bringing one back" {
  tab = open_editor()
  for title in ["One", "Two"] {
    type_form(tab, title, "1", "{title} > Bob")
    tab.click("Clear")
  }

  type_form(tab, "Three", "2", "Three > Bob")
  tab.click("Bring back earlier draft 1")
  expect form_in(tab) == ("One", "1", "One > Bob")
  tab.click(bring_back_label)
  expect form_in(tab) == ("Three", "2", "Three > Bob")
  tab.click("Bring back earlier draft 1")
  expect form_in(tab) == ("Two", "1", "Two > Bob")
}

test "ballots that are brought back stay mine, even if I edit them into the sample that they were" {
  set_time_limit(120s)
  tab = open_editor()
  tab.click("Book club")
  sample = tab.value("Ballots")
  tab.type("Ballots", "{sample}Dev")
  tab.click("Clear")
  tab.click(bring_back_label)
  tab.type("Ballots", sample)
  tab.click("Clear")
  tab.click(bring_back_label)
  expect tab.value("Ballots") == sample
}

test "only typed ballots are there to bring back, and only while the form stays open" {
  tab = open_editor()
  tab.click("Book club")
  tab.type("Ballots", "Ann > Bob")
  expect tab.count(css(".ways-back")) == 0

  // Escape keeps them, and they're still uncounted.
  tab.press("escape")
  tab.click("Paste ballots")
  tab.click("Book club")
  expect tab.count(css(".ways-back button")) == 1
  tab.click(each("Cancel", "Start the count"))
  tab.click("Paste ballots")
  tab.click("Clear")
  expect tab.count(css(".ways-back")) == 0
}

test "a file can be opened" {
  tab = open_editor()
  tab.add_file("votes.csv", "text/csv", "A,B,C,D\r\n1,2,,\r\n,,1,2\r\n".bytes)
  tab.add_file("votes.xls", "text/csv", [0xff, 0xfe, 0xfd])
  tab.type(css("input[type=file]"), "votes.xls")
  expect verdict_in(tab)[0].starts_with("That file isn't UTF-8 text.")
  tab.type(css("input[type=file]"), "votes.csv")
  expect verdict_in(tab) == ["2 papers for 4 candidates: A, B, C, D."]
}

test "a file whose lines end in a carriage return is counted as the form shows it" {
  tab = open_editor()
  tab.type("Seats", "1")
  tab.add_file("votes.csv", "text/csv", "3 x Ann > Bob\r4 x Cat\r".bytes)
  tab.type(css("input[type=file]"), "votes.csv")
  expect verdict_in(tab) == ["7 papers for 3 candidates: Ann, Bob, Cat."]
  expect tab.value("Ballots").lines() == ["3 x Ann > Bob", "4 x Cat"]
  expect not tab.has_text(css(".paste"), "U+000D")
}

test "a file gives the contest its name, unless I've typed a title" {
  tab = open_editor()
  choose_file(tab, "north.csv")
  expect tab.value("Contest") == "north"
  tab.type("Contest", "North Ward")
  choose_file(tab, "south.csv")
  expect tab.value("Contest") == "North Ward"
}

test "no title outlasts a file but one that I've typed since the form opened" {
  set_time_limit(120s)
  tab = open_tab("/")
  start_ballots(tab, 1, "4 x Ann\n3 x Bob", title: "North Ward")
  for at, (steps, stays) in [
    ("", false),
    ("Book club", false),
    ("North Ward", false),
    ("file", false),
    ("type/Book club", false),
    ("type/Clear", false),
    ("type/erase", false),
    ("type/escape", false),
    ("type/Clear/Bring back what I typed", true),
    ("Clear/type/file", true),
  ] {
    tab.click("Paste ballots")
    for step in steps.split('/') {
      match step {
        "" => {}
        "type" => type_form(tab, "Typed", "1", "Ann > Bob")
        "erase" => tab.type("Contest", "")
        "file" => choose_file(tab, "earlier {at}.csv")
        "escape" => {
          tab.press("escape")
          tab.click("Paste ballots")
        }
        else => tab.click(step)
      }
    }

    choose_file(tab, "file {at}.csv")
    expect tab.value("Contest") == if stays { "Typed" } else { "file {at}" }
    tab.click("Cancel")
  }
}

test "a file's title has all of its name but the ending, up to 60 characters" {
  tab = open_editor()
  for (name, title) in [
    ("St. Ann's 2027.txt".text(), "St. Ann's 2027".text()),
    ("north", "north"),
    ("{"é".repeat(61)}.csv", "é".repeat(60)),
  ] {
    choose_file(tab, name)
    expect tab.value("Contest") == title
  }

  tab.add_file("unread.csv", "text/csv", [0xff, 0xfe, 0xfd])
  tab.type(css("input[type=file]"), "unread.csv")
  expect tab.value("Contest") == "é".repeat(60)
}
