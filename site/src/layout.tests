import test_tabs { BoundingBox, BrowserTab, css, open_tab, wait }
import ./page_helpers { press_each, start_ballots, start_offer, store_ballots }

with test_tabs

test "nothing runs off the side of a phone, a tablet or a laptop" {
  tab = open_tab("/")
  tab.resize(each(360, 800, 1280), 800)
  tab.click("Paste ballots")
  tab.click("Riverside Council")
  expect not tab.overflows_horizontally(css("dialog"))
  tab.click("Start the count")
  tab.click("Go to the end of round 6")
  expect not tab.overflows_horizontally(css("html"))
  tab.click("Show me")
  expect not tab.overflows_horizontally(css("html"))
}

test "the whole table is on a laptop's first screen" {
  tab = open_tab("/")
  tab.resize(1280, 800)
  box = tab.bounding_box(css("#table"))
  expect box.y + box.height <= 800.0
}

// The first two candidates last until the final round, and the last one's papers move first.
fn table_for(names: [Text], width: Int) -> BrowserTab {
  lines = List.filled_by(
    names.size,
    at => "{30 - at} x \"{names[at]}\"{if at > 1 { " > \"{names[at % 2]}\"" } else { "" }}",
  )
  tab = open_tab("/")
  tab.resize(width, 900)
  start_ballots(tab, 1, lines.join("\n"))
  tab
}

fn is_within(inner: BoundingBox, outer: BoundingBox) -> Bool {
  outer.x <= inner.x
    and inner.x + inner.width <= outer.x + outer.width
    and outer.y <= inner.y
    and inner.y + inner.height <= outer.y + outer.height
}

fn expect_whole(tab: BrowserTab, name: Str, selector: Str, frame: Str) {
  expect tab.texts(css(selector)) == [name.text()]
  expect not tab.overflows_horizontally(css(selector))
  expect is_within(tab.bounding_box(css(selector)), tab.bounding_box(css(frame)))
}

fn expect_whole_in_chart(tab: BrowserTab, names: [Text]) {
  labels = tab.texts(css(".race .name"))
  expect labels.sorted() == names.sorted()
  chart = tab.bounding_box(css(".race"))
  expect tab.bounding_boxes(css(".race .name")).all(label => is_within(label, chart))
}

fn expect_readable(names: [Text]) {
  tab = table_for(names, 1440)
  expect_whole_in_chart(tab, names)
  tab.click("Show me")
  for at, name in names {
    expect_whole(tab, name, "#column-{at} h3", "#column-{at} header")
    expect_whole(tab, name, ".parcel .line:nth-child({at + 2}) .name", ".parcel")
  }

  // A paper has to be in sight together with the columns that it's matched to.
  paper = tab.bounding_box(css(".parcel"))
  expect paper.y + paper.height <= 900.0
  tab.click("Go to the end of round {tab.count(css(".round-track button"))}")
  expect_whole_in_chart(tab, names.filter(name => tab.texts(css(".out h3")).all(it => it != name)))
}

const surnames_first: List<Text> = [
  "MACDONALD, Aileen",
  "MACDONALD, Angus",
  "MACLEOD, Catriona",
  "LI, Tom",
  "ADEYEMI, Oluwaseun",
  "MORRISON, Iain",
  "RAY, Ann",
  "CAMPBELL, Fraser",
  "NOWAK, Marta",
  "MUNRO, Mary-Margaret",
]

test "two MacDonalds among ten candidates can be told apart" { expect_readable(surnames_first) }

// The names differ only in their first letter.
fn names_ending(rest: Str, candidates: Size) -> List<Text> {
  List.filled_by(candidates, at => "{Char(u8('M' + at))}{rest}")
}

test "any name of 20 characters can be read whole, with up to ten candidates" {
  set_time_limit(120s)
  (rest, candidates) = each(
    ("W".repeat(19), 10),
    ("OJCIECHOWSKA, Marta", 9),
    (" mmmmmmmm wwwwwwwww", 7),
    ("Щ".repeat(19), 6),
    ("e\u{301}".repeat(19), 3),
  )
  expect_readable(names_ending(rest, candidates))
}

test "names that take more lines than their neighbors leave the quota line level" {
  tab = table_for(surnames_first, 1440)
  lines = tab.bounding_boxes(css(".column .quota"))
  expect lines.size == 10 and lines.all(line => line.y == lines[0].y)
}

test "long names fit a phone" {
  set_time_limit(120s)
  tab = table_for(each(surnames_first, names_ending("W".repeat(60), 10)), 360)
  expect not tab.overflows_horizontally(css("html"))
  tab.click("Show me")
  expect not tab.overflows_horizontally(css("html"))
  expect tab.bounding_box(css(".parcel")).width <= tab.bounding_box(css("#tray")).width
}

test "the form fits a phone when my last contest has the longest title" {
  tab = open_tab("/")
  tab.resize(360, 800)
  start_ballots(tab, 1, "4 x Ann\n3 x Bob", title: "W".repeat(60))
  tab.click("Paste ballots")
  expect tab.is_visible(css(".own button")) and not tab.overflows_horizontally(css("dialog"))
}

const ten_names: List<Text> = [
  "Ann SUTHERLAND", "Bob REID", "Cat KERR", "Dan BOYD", "Eve ROSS", "Fay HILL", "Gus BELL",
  "Hal GRAY", "Ida WOOD", "Jon KING",
]

fn with_one_rejected(names: [Text], width: Int) -> BrowserTab {
  lines = List.filled_by(names.size, at => "{20 - at} x {names[at]}")
  tab = open_tab("/")
  tab.resize(width, 900)
  store_ballots(tab, min(3, names.size - 1), "{lines.join("\n")}\nRejected: {names[0]}")
  tab
}

test "ten candidates, Exhausted, Rejected and a parcel are in view together" {
  tab = with_one_rejected(ten_names, 1440)
  tab.click("Show me")
  for at, name in ten_names + ["Exhausted", "Rejected"] {
    expect_whole(tab, name, "#column-{at} h3", "#column-{at} header")
  }

  boxes = tab.bounding_boxes(css(".column, .parcel"))
  expect boxes.size == 13 and boxes.all(box => box.y >= 0.0 and box.y + box.height <= 900.0)
  expect boxes[..10].all(box => box.y == boxes[0].y) and boxes[10..12].all(box => box.height < 50.0)
  tab.click("Carry to Exhausted")
  expect tab.texts(css("#column-10 .votes")) == ["11.000"]
}

test "Exhausted and Rejected stand beside the candidates, or else lie flat" {
  set_time_limit(120s)
  candidates = each(2, 7, 9, 10)
  tab = with_one_rejected(ten_names[..candidates], 1440)
  for width in [360, 700, 1100, 1280, 1440, 2400] {
    tab.resize(width, 900)
    boxes = tab.bounding_boxes(css(".column"))
    last = boxes[candidates - 1]
    for box in boxes[candidates..] {
      if box.y == last.y {
        expect box.height == last.height and (box.width - last.width).abs() < 1.0
      } else {
        expect box.height < 50.0 and box.width > 280.0
      }
    }
  }
}

fn expect_latest_round_in_view(tab: BrowserTab) {
  frame = tab.bounding_box(css("#sheet-rounds"))
  names = tab.bounding_box(css("#sheet tbody tr:first-child td:first-child"))
  latest = tab.bounding_box(css("#sheet th:last-child"))
  expect is_within(names, frame) and names.x + names.width <= latest.x
  expect latest.x + latest.width < frame.x + frame.width + 1.0
}

test "the sheet keeps its latest round in view, with the names" {
  set_time_limit(120s)
  tab = with_one_rejected(ten_names, 1440)
  tab.click("Go to the end of round 7")
  expect_latest_round_in_view(tab)
  tab.click("Finish round")
  expect tab.texts(css("#sheet th:last-child")) == ["8. Dan BOYD out"]
  expect tab.overflows_horizontally(css("#sheet-rounds"))
  expect_latest_round_in_view(tab)
  tab.reload()
  expect_latest_round_in_view(tab)
  tab.resize(390, 900)
  expect_latest_round_in_view(tab)
  for _ in 0..2 {
    tab.click("Whole votes")
    expect_latest_round_in_view(tab)
  }
}

// Earlier rounds would show in any gap between the names and the edge of the box that scrolls.
fn expect_names_at_edge(tab: BrowserTab, sheet: Str) {
  frame = css("{sheet} .pin-first")
  expect tab.bounding_box(css("{sheet} table")).x < tab.bounding_box(frame).x
  names = tab.bounding_boxes(css("{sheet} tr > :first-child"))
  expect names.size == 13 and names.all(name => name.x <= tab.bounding_box(frame).x)
}

test "nothing shows to the left of the names on a sheet that's scrolled" {
  set_time_limit(120s)
  tab = open_tab("/")
  tab.resize(each(1024, 390), 800)
  start_offer(tab, "Riverside Council")
  tab.click("Go to the end of round 9")
  expect tab.texts(css("#sheet th:last-child")) == ["9. Lindqvist out"]
  expect_latest_round_in_view(tab)
  expect_names_at_edge(tab, "#sheet")
  tab.click("See the recount without 3 papers, for round 8")
  wait(1s)
  tab.scroll_by(css(".recount .pin-first"), 100.0, 0.0)
  wait(1s)
  expect_names_at_edge(tab, ".recount")
}

test "the form and its warning fit a laptop, and my recount is in the middle of it" {
  tab = open_tab("/")
  tab.resize(1280, 800)
  press_each(tab, ["22 papers with Esme", "Challenge Esme › Farid", "Show the recount"])
  wait(1s)
  recount = tab.bounding_box(css(".recount"))
  expect (recount.y + recount.height / 2.0 - 400.0).abs() < 1.0
  tab.click("Uphold")
  tab.click("Paste ballots")
  expect is_within(tab.bounding_box("Start the count"), tab.bounding_box(css("dialog")))
}

// A round's figures, once it's seen that no name covers them and no edge cuts them off.
fn figures_in_view(tab: BrowserTab, round: Int, sheet: Str = "#sheet") -> List<Text> {
  frame = tab.bounding_box(css("{sheet} .pin-first"))
  names = tab.bounding_box(css("{sheet} th:first-child"))
  cells = "{sheet} td:nth-child({round + 1})"
  for figure in tab.bounding_boxes(css("{cells} .figure")) {
    expect names.x + names.width <= figure.x and figure.x + figure.width <= frame.x + frame.width
  }

  tab.texts(css("{cells} .amount"))
}

test "on a phone, a long name doesn't cover the sheet's figures" {
  set_time_limit(120s)
  name = each(
    "Aileen MacDonald (Liberal Democrats)".text(),
    "Aileen MacDonald (Scottish Conservative and Unionist)".text(),
    "W".repeat(40),
  )
  tab = open_tab("/")
  tab.resize(360, 800)
  store_ballots(tab, 1, "1900 x {name}\n1800 x Bob\n500 x Cat > Bob")
  tab.click("Finish round")
  expect figures_in_view(tab, 2).join(" ") == "1,900.000 2,300.000 0.000 0.000 0.000 4,200.000"
  tab.scroll_by(css("#sheet-rounds"), -1000.0, 0.0)
  wait(1s)
  expect figures_in_view(tab, 1).join(" ") == "1,900.000 1,800.000 500.000 0.000 0.000 4,200.000"
}

// It scrolls to each round in turn, which has to fit beside the names with its heading.
fn expect_each_round_readable(tab: BrowserTab, sheet: Str, names: [Text], width: Int) {
  box = css("{sheet} .pin-first")
  frame = tab.bounding_box(box)
  expect frame.x >= 0.0 and frame.x + frame.width <= F64(width)
  pinned = tab.bounding_box(css("{sheet} th:first-child"))
  for round in 1..tab.count(css("{sheet} th")) {
    heading = tab.bounding_box(css("{sheet} th:nth-child({round + 1})"))
    tab.scroll_by(box, heading.x - frame.x - pinned.width, 0.0)
    wait(1s)
    expect figures_in_view(tab, round, sheet).size >= names.size + 3
    expect pinned.width + heading.width <= frame.width
  }

  for at, name in names {
    cell = "{sheet} tbody tr:nth-of-type({at + 1}) td:first-child"
    expect_whole(tab, name, "{cell} .line-label", cell)
  }
}

test "each round of a sheet or a recount can be read, whatever the names, figures and window" {
  set_time_limit(120s)
  (width, rest, is_whole) = each(
    (360, "W".repeat(39), false),
    (360, " MacDonald (Scottish Conservative and Unionist)".text(), true),
    (520, "語".repeat(30), false),
    (800, " Mary-Margaret".repeat(8), false),
    (1200, "m".repeat(120), true),
  )
  names = names_ending(rest, 3) + ["Bob", "Cat"]
  tab = open_tab("/")
  tab.resize(width, 800)

  // These are the widest figures that there can be, and the winner's has a mark beside it.
  store_ballots(
    tab,
    2,
    "9999990 x {names[0]}\n4 x {names[1]}\n{names[2]}\n3 x Bob\n2 x Cat > {names[1]}",
  )
  if is_whole { tab.click("Whole votes") }
  tab.click("Go to the end of round 5")
  expect_latest_round_in_view(tab)
  expect_each_round_readable(tab, "#sheet", names, width)
  tab.click("Go to the end of round 1")
  press_each(tab, ["3 papers with Bob", "Challenge Bob", "Show the recount"])
  wait(1s)
  expect_each_round_readable(tab, ".recount", names, width)
  expect not tab.overflows_horizontally(css(".recount"))
}
