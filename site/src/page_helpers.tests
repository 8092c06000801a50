// Ways to read the page, for the page tests to share.
import json
import test_tabs { BrowserTab, css }
import ./contest { Contest }
import ./entry { Entry }
import ./kept { Kept }
import ./progress { Progress }
import ./rulings { Ruling }

// The total at the foot of each column, from left to right.
pub fn votes_in(tab: BrowserTab) -> Text { tab.texts(css(".column .votes")).join(" ") }

pub fn remark_in(tab: BrowserTab) -> Text { tab.texts(css("#remark")).join("") }

fn written(contest: Contest) -> Text {
  lines = contest.ballots.map(
    it => "{it.papers} x {it.ranking.map(who => contest.names[who]).join(" > ")}"
  )
  "Candidates: {contest.names.join(", ")}\n{lines.join("\n")}"
}

// Puts a contest on the table as another tab would, which needs no Chromium.
pub fn store_count(tab: BrowserTab, contest: Contest) {
  store_ballots(tab, contest.seats, written(contest))
}

pub fn store_ballots(tab: BrowserTab, seats: Int, ballots: Str, upheld: List<Ruling> = []) {
  entry = Entry { title: "Mine", seats, ballots }
  var saved = Kept(entry, Progress {})
  saved.show(entry, Progress {}, upheld)
  tab.store(:local, "count", json.encode(saved))
}

// Puts a contest on the table by way of the form.
pub fn start_count(tab: BrowserTab, contest: Contest) {
  tab.click("Paste ballots")
  tab.click("Clear")
  tab.paste("Ballots", written(contest))
  tab.type("Seats", "{contest.seats}")
  tab.click("Start the count")
}

// The buttons in the form that fill it with a contest.
pub fn offers_in(tab: BrowserTab) -> List<Text> {
  tab.texts(css(".sources button")).map(label => label.trim().text())[2..].list()
}

pub fn start_offer(tab: BrowserTab, label: Str) {
  tab.click("Paste ballots")
  tab.click(label)
  tab.click("Start the count")
}

pub fn start_ballots(tab: BrowserTab, title: Str, seats: Int, ballots: Str) {
  tab.click("Paste ballots")
  tab.click("Clear")
  tab.type("Contest", title)
  tab.type("Seats", "{seats}")
  tab.paste("Ballots", ballots)
  tab.click("Start the count")
}
