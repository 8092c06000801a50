import random
import test_tabs { css, open_tab }
import ./earlier_saves
import ./page_helpers {
  offers_in, open_saved, press_each, remark_in, start_ballots, start_offer, store_ballots,
  untouched, votes_in,
}

with test_tabs

const after_one = "86.224 27.000 28.000 28.000 22.000 38.700 40.000 0.000"

test "a reload keeps a half-carried round, and what's being watched" {
  tab = open_tab("/")
  tab.click("Carry to Farid")
  tab.type("I'm watching for", "Dev")
  tab.type("Challenging up to", "1 paper")
  tab.reload()
  expect votes_in(tab) == after_one and tab.count(css(".parcel")) == 4
  expect tab.texts(css(".watched h3")) == ["Dev"] and tab.count(css(".close-round")) == 1
}

test "moves can be undone and redone, and a refused one leaves nothing to undo" {
  tab = open_tab("/")
  tab.click("Carry to Dev")
  expect tab.is_disabled("Undo")
  tab.click("Carry to Farid")
  tab.press("f")
  expect tab.is_visible("Round 2 is counted")
  tab.press("ctrl+z")
  expect votes_in(tab) == after_one
  tab.click("Undo")
  expect votes_in(tab) == untouched and not remark_in(tab).contains("went to")
  tab.click("Redo")
  expect votes_in(tab) == after_one
}

test "Undo brings back a contest that was replaced" {
  tab = open_tab("/")
  tab.press("s")
  start_offer(tab, "Book club")
  tab.click("Undo")
  expect tab.has_text(css("#facts"), "Harbour Ward") and votes_in(tab) == after_one
}

test "keys pressed in the form don't move papers" {
  tab = open_tab("/")
  tab.click("Paste ballots")
  tab.press_in("Cancel", "f")
  tab.click("Cancel")
  expect votes_in(tab) == untouched
}

test "typing a name's first letter in the list doesn't move papers" {
  tab = open_tab("/")
  tab.press_in("I'm watching for", "f")
  expect votes_in(tab) == untouched
}

test "two tabs share one count, and neither can undo the other's work" {
  (first, second) = (open_tab("/"), open_tab("/"))
  first.click("Carry to Farid")
  second.click("Carry to Exhausted")
  expect votes_in(first) == "80.328 27.000 28.000 28.000 22.000 38.700 40.000 5.896"
  expect votes_in(second) == votes_in(first) and first.is_disabled("Undo")
  expect not remark_in(first).contains("went to")
}

test "the count goes on when storage is full" {
  tab = open_tab("/")
  tab.set_storage_full(true)
  tab.click("Carry to Farid")
  expect votes_in(tab) == after_one
}

test "saved text that's damaged can't break the table" {
  tab = open_saved(
    each(
      "not JSON",
      `{"entry":{"title":"Bad","seats":9,"ballots":"Ann"},"progress":{"rounds_done":99}}`,
      `{"entry":{"title":"Bad","seats":9,"ballots":""},"progress":{"rounds_done":0,"carried":[{"from":40,"next":"exhausted","value":1}]}}`,
    )
  )
  expect tab.has_text(css("#facts"), "Harbour Ward") and tab.has_text(css("#ledger"), "= 270")
}

test "saved progress that has been emptied by hand is that of the first round" {
  tab = open_saved(`{"entry":{"title":"Mine","seats":1,"ballots":"Ann\nBob\nCat"},"progress":{}}`)
  expect tab.has_text(css("#facts"), "Mine") and tab.is_visible("Round 1 is counted")
}

test "nothing that a person does at random breaks the page" {
  set_time_limit(120s)
  open_tab("/").run_random_steps(80)
}

test "saved ballots that are now refused are kept until they're mended or replaced" {
  tab = open_saved(earlier_saves.count_without_rulings("2 x Ann > Bob, Cat\nBob"))
  tab.click("Show me")
  tab.reload()
  expect tab.has_text(css("#unread"), "Mine") and votes_in(tab) == untouched
  tab.click("Paste ballots")
  expect tab.value("Ballots") == "2 x Ann > Bob, Cat\nBob"
  expect tab.has_text(css("#verdict"), "Line 1: These names are parted")
  tab.type("Ballots", "2 x Ann > Bob > Cat\nBob")
  tab.click("Start the count")
  expect tab.count(css("#unread")) == 0 and votes_in(tab) == "2.000 1.000 0.000 0.000"
}

test "a half-carried round goes on when its ballots are now read another way" {
  tab = open_saved(earlier_saves.count_with_split_names)
  expect tab.is_visible("Round 2: LEE, Cat is eliminated")
  tab.click("Carry to JONES, Bob")
  expect votes_in(tab) == "4.000 5.000 1.000 0.000"
}

test "saved ballots with row numbers, serial numbers or a heading are kept in the form to be mended" {
  (ballots, advice) = each(
    ("1,Ann\n2,Ann\n3,Bob", "Line 1: These look like row numbers."),
    ("Paper,Ann,Bob\n4,1,2\n5,1,\n6,,1", "Line 1: The column “Paper” looks like serial numbers."),
    ("First,Second\nAnn\nBob", "Line 1: This looks like a heading."),
  )
  tab = open_saved(earlier_saves.count_without_rulings(ballots))
  expect tab.has_text(css("#unread"), "Mine") and tab.has_text(css("#facts"), "Harbour Ward")
  tab.click("Paste ballots")
  expect tab.value("Ballots") == ballots and tab.has_text(css("#verdict"), advice)
}

const sample_titles: List<Text> = ["Book club", "Harbour Ward", "Riverside Council"]

test "a first visit offers only the samples" {
  tab = open_tab("/")
  tab.click("Paste ballots")
  expect offers_in(tab) == sample_titles
}

test "my own contest is offered after samples and a reload" {
  tab = open_tab("/")
  start_ballots(tab, 1, "4 x Ann > Bob\n3 x Bob", title: "North Ward")
  start_offer(tab, "Book club")
  start_offer(tab, "Riverside Council")
  tab.reload()
  tab.click("Paste ballots")
  expect offers_in(tab) == sample_titles + ["North Ward"]
  tab.click("North Ward")
  tab.click("Start the count")
  expect tab.texts(css("#facts")) == ["North Ward · 1 seat · 7 papers · quota 4"]
}

test "a contest that an earlier version saved outlasts a sample, even if it's now refused" {
  ballots = each("4 x Ann\n3 x Bob", "1,Ann\n2,Ann\n3,Bob")
  tab = open_saved(earlier_saves.count_without_rulings(ballots))
  start_offer(tab, "Book club")
  tab.reload()
  tab.click("Paste ballots")
  expect offers_in(tab) == sample_titles + ["Mine"]
  tab.click("Mine")
  expect (tab.value("Contest"), tab.value("Seats"), tab.value("Ballots")) == ("Mine", "1", ballots)
}

type Visit = north | south | sample | renamed_sample | undo | redo | move | reload | change_tab

fn expect_own_after(visits: [Visit]) {
  tabs = [open_tab("/"), open_tab("/")]
  var at = 0, own: (Text, Text)? = none
  for step, visit in visits {
    tab = tabs[at]
    match visit {
      :north | :south => {
        ballots = "{step + 2} x Ann > Bob\n{step + 2} x Bob\nCat"
        start_ballots(tab, 1, ballots, title: visit.name)
        own = (visit.name, ballots)
      }
      :sample => start_offer(tab, "Book club")
      :renamed_sample => {
        tab.click("Paste ballots")
        tab.click("Book club")
        tab.type("Contest", "Renamed")
        tab.type("Seats", "1")
        tab.click("Start the count")
      }
      :undo => tab.press("ctrl+z")
      :redo => tab.press("ctrl+shift+z")
      :move => tab.press("s")
      :reload => tab.reload()
      :change_tab => at = 1 - at
    }
  }

  tab = tabs[at]
  tab.click("Paste ballots")
  (title, ballots) = own else {
    expect offers_in(tab) == sample_titles
    return
  }

  expect offers_in(tab) == sample_titles + [title]
  tab.click(title)
  expect (tab.value("Contest"), tab.value("Seats"), tab.value("Ballots")) == (title, "1", ballots)
}

// Each run needs Chromium and takes seconds, so there are only a few.
test "whatever else I do, the form offers the last contest of my own that I started" {
  set_time_limit(120s)
  var rng = random.new(u32(each(0..5))), visits = Visit.all.list()
  rng.shuffle(edit visits)
  expect_own_after(visits)
}

test "Undo, a renamed sample and another tab don't change which contest is my last" {
  set_time_limit(120s)
  expect_own_after(
    each(
      [Visit.north, :undo, :reload].list(),
      [Visit.north, :south, :undo, :sample, :undo, :move].list(),
      [Visit.north, :sample, :south, :undo, :undo, :redo].list(),
      [Visit.north, :change_tab, :renamed_sample, :change_tab, :move].list(),
      [Visit.renamed_sample].list(),
    )
  )
}

test "my own contest can be told from the sample whose title it has" {
  tab = open_tab("/")
  start_ballots(tab, 1, "4 x Ann\n3 x Bob", title: "Harbour Ward")
  start_offer(tab, "Harbour Ward")
  expect tab.has_text(css("#facts"), "270 papers")
  start_offer(tab, "Harbour Ward (yours)")
  expect tab.texts(css("#facts")) == ["Harbour Ward · 1 seat · 7 papers · quota 4"]
}

test "my own contest outlasts a sample when storage is full" {
  tab = open_tab("/")
  tab.set_storage_full(true)
  start_ballots(tab, 1, "4 x Ann\n3 x Bob", title: "North Ward")
  start_offer(tab, "Book club")
  tab.press("s")
  start_offer(tab, "North Ward")
  expect tab.texts(css("#facts")) == ["North Ward · 1 seat · 7 papers · quota 4"]
}

test "a sample doesn't cost me a contest that another tab has only just started" {
  tab = open_tab("/")
  store_ballots(tab, 1, "4 x Ann\n3 x Bob", is_heard: false)
  if each(true, false) { start_offer(tab, "Book club") } else { tab.click("Show me") }
  tab.reload()
  start_offer(tab, "Mine")
  expect tab.texts(css("#facts")) == ["Mine · 1 seat · 7 papers · quota 4"]
}

test "tabbing past a sample doesn't cost me my last contest" {
  tab = open_tab("/")
  start_ballots(tab, 1, "5 x Ann\n4 x Bob", title: "Mine")
  press_each(tab, ["Paste ballots", "Book club", "Seats"])
  for _ in 0..3 { tab.press("tab") }
  expect tab.is_focused("Start the count")
  tab.press("enter")
  tab.reload()
  tab.click("Paste ballots")
  expect offers_in(tab) == sample_titles + ["Mine"]
}
