// Ways to set up the page and to read it, for the page tests to share.
import json
import test_tabs { BrowserTab, css, open_blank_tab, open_tab }
import ./contest { Contest }
import ./entry { Entry }
import ./kept { Kept }
import ./progress { Progress }
import ./rulings { Ruling }
import ./work { Work }

// The total at the foot of each column, from left to right.
pub fn votes_in(tab: BrowserTab) -> Text { tab.texts(css(".column .votes")).join(" ") }

// Those totals on a first visit.
pub const untouched = "92.924 27.000 28.000 28.000 22.000 32.000 40.000 0.000"

pub fn remark_in(tab: BrowserTab) -> Text { tab.texts(css("#remark")).join("") }

// What the form says of its ballots.
pub fn verdict_in(tab: BrowserTab) -> List<Text> { tab.texts(css("#verdict p")) }

// The buttons in the form that fill it with a contest.
pub fn offers_in(tab: BrowserTab) -> List<Text> {
  tab.texts(css(".sources button")).map(label => label.trim().text())[2..].list()
}

pub fn press_each(tab: BrowserTab, labels: [Str]) {
  for label in labels { tab.click(label) }
}

// Puts a contest on the table as another tab would, which needs no Chromium. Unless it `is_heard`,
// this tab doesn't know of it yet.
pub fn store_ballots(
  tab: BrowserTab,
  seats: Int,
  ballots: Str,
  upheld: List<Ruling> = [],
  is_heard: Bool = true,
) {
  entry = Entry { title: "Mine", seats, ballots }
  saved = Kept(Work { entry, progress: Progress {}, rulings: upheld })
  tab.store(:local, "count", json.encode(saved), is_heard: is_heard)
}

pub fn store_count(tab: BrowserTab, contest: Contest) {
  store_ballots(tab, contest.seats, written(contest))
}

pub fn table_with(ballots: Str, seats: Int = 1) -> BrowserTab {
  tab = open_tab("/")
  store_ballots(tab, seats, ballots)
  tab
}

// Opens the page in a browser that has this text saved as its count.
pub fn open_saved(count: Str) -> BrowserTab {
  tab = open_blank_tab()
  tab.store(:local, "count", count)
  tab.visit("/")
  tab
}

pub fn open_editor() -> BrowserTab {
  tab = open_tab("/")
  tab.click("Paste ballots")
  tab
}

// The form has to be open already.
pub fn fill_form(tab: BrowserTab, seats: Int, ballots: Str, title: Str = "") {
  tab.click("Clear")
  if not title.is_empty() { tab.type("Contest", title) }
  tab.type("Seats", "{seats}")
  tab.paste("Ballots", ballots)
}

// Puts a contest on the table by way of the form.
pub fn start_ballots(tab: BrowserTab, seats: Int, ballots: Str, title: Str = "") {
  tab.click("Paste ballots")
  fill_form(tab, seats, ballots, title: title)
  tab.click("Start the count")
}

pub fn start_count(tab: BrowserTab, contest: Contest) {
  start_ballots(tab, contest.seats, written(contest))
}

pub fn start_offer(tab: BrowserTab, label: Str) {
  press_each(tab, ["Paste ballots", label, "Start the count"])
}

fn written(contest: Contest) -> Text {
  lines = contest.ballots.map(
    it => "{it.papers} x {it.ranking.map(who => contest.names[who]).join(" > ")}"
  )
  "Candidates: {contest.names.join(", ")}\n{lines.join("\n")}"
}
