// A whole count, made by reading only what the page shows. No claim covers what a view draws.
import test_tabs { BrowserTab, css, open_tab }
import ./helpers { Ward }
import ./page_helpers { start_count }
import ./plain { plain_count }

with test_tabs

// Reads "1,204.050" as thousandths, and "12 papers" as 12.
fn number_in(text: Str) -> Int {
  digits = text.cut(' ').0.replace(",", "").replace(".", "")
  digits.to_int() else panic("it should be a number")
}

fn numbers_at(tab: BrowserTab, selector: Str) -> List<Int> {
  tab.texts(css(selector)).map(text => number_in(text))
}

// Reads "20 papers at 0.268, from Amara" as the papers and their worth.
fn papers_and_worth(label: Str) -> (Int, Int) {
  value = label.cut_text(" at ").1 else panic("it should have a value")
  (number_in(label), number_in(label) * number_in(value))
}

// Each column's piles make its figures, and the columns have every paper and every vote.
fn expect_to_add_up(tab: BrowserTab, cast: Int) {
  (papers, votes) = (numbers_at(tab, ".column .papers"), numbers_at(tab, ".column .votes"))
  ledger = numbers_at(tab, "#ledger b")
  expect papers.sum() == cast and ledger == [votes.sum(), cast * 1000 - votes.sum(), cast]
  for place in 0..papers.size {
    kept = tab.texts(css("#column-{place} .kept"))
      .map(text => 1000 * number_in(text.trim_prefix("Keeps ")))
    piles = List.filled_by(tab.count(css("#column-{place} .pile.tinted")), at => {
      pile = css("#column-{place} .pile:nth-child({kept.size + at + 1})")
      papers_and_worth(tab.attribute(pile, "data-tip") else "")
    })

    expect piles.sum(pile => pile.0) == papers[place]
    expect piles.sum(pile => pile.1) + kept.sum() == votes[place]
  }
}

// Carries the first parcel by the numbers on its top paper. That column gains what its slip says.
fn carry_as_marked(tab: BrowserTab) {
  (names, standings) = (tab.texts(css(".column h3")), tab.texts(css(".standing")))
  boxes = tab.texts(css(".parcel:first-child .box"))
  open = List
    .filled_by(boxes.size, it => it)
    .filter(it => boxes[it] != "" and standings[it] == "Continuing")
  place = open.min_by(it => number_in(boxes[it])) else boxes.size
  (_, worth) = papers_and_worth(tab.texts(css(".parcel:first-child .slip"))[0])
  before = numbers_at(tab, ".column .votes")[place]
  tab.click("Carry to {names[place]}")
  expect numbers_at(tab, ".column .votes")[place] == before + worth
    and tab.count(css(".refusal")) == 0
}

test "a ward that's counted by reading the page comes out as the plain count does" {
  set_time_limit(120s)
  contest = Ward { seed: 13, candidates: 6, seats: 3, rankings: 101 }.contest()
  (plain, cast) = (plain_count(contest), contest.papers())
  expect plain.steps.count(step => step is :share(_)) >= 2 and plain.eliminated.size >= 2
  tab = open_tab("/")
  start_count(tab, contest)
  for at, step in plain.steps {
    columns = plain.sheet[at] + [plain.exhausted[at]]
    expect numbers_at(tab, ".column .votes") == columns
    expect numbers_at(tab, "#sheet td:last-child .amount")
      == columns + [plain.lost[at], cast * 1000]
    expect_to_add_up(tab, cast)

    source = step.candidate() else break
    name = contest.names[source]
    tab.click(if step is :share(_) { "Share {name}'s surplus" } else { "Eliminate {name}" })
    expect_to_add_up(tab, cast)
    while tab.count(css(".parcel")) > 0 {
      expect numbers_at(tab, ".parcel .slip b").sum() == numbers_at(tab, ".column .papers")[source]
      carry_as_marked(tab)
    }
  }

  expect tab.count(css(".standing.seated")) == 3 and tab.count(css("#result")) == 1
}
