import test_tabs { BrowserTab, css, open_tab, wait }
import ./helpers { mill_ward }
import ./page_helpers { remark_in, store_ballots, table_with, untouched, votes_in }

with test_tabs

const for_dev = "20 papers at 0.268, marked Amara, Dev, Farid"

fn open_table() -> BrowserTab {
  tab = open_tab("/")
  tab.resize(1280, 800)
  tab
}

fn hold_over(tab: BrowserTab, parcel: Str, place: Str) {
  tab.point_at(parcel, 30.0, 30.0)
  tab.pointer_down()
  tab.point_at(parcel, 50.0, 10.0)
  tab.point_at(css(place), 30.0, 20.0)
}

test "a dragged parcel lights up the column under it, and lands there" {
  tab = open_table()
  hold_over(tab, for_dev, "#column-3")
  expect tab.texts(css(".aimed h3")) == ["Dev"] and tab.count(css(".ghost-parcel")) == 1
  expect votes_in(tab) == untouched
  tab.pointer_up()
  expect votes_in(tab) == "87.564 27.000 28.000 33.360 22.000 32.000 40.000 0.000"
  expect tab.count(css(".aimed")) == 0 and tab.count(css(".ghost-parcel")) == 0
}

test "a parcel dropped on the wrong column is refused" {
  tab = open_table()
  hold_over(tab, for_dev, "#column-5")
  tab.pointer_up()
  expect remark_in(tab) == "The top paper ranks another continuing candidate above Farid."
  expect votes_in(tab) == untouched
}

test "a parcel dropped off the columns, or on its own, just goes back" {
  tab = open_table()
  hold_over(tab, for_dev, each("#facts", "#column-0"))
  tab.pointer_up()
  expect votes_in(tab) == untouched and tab.count(css(".refusal")) == 0
}

test "Escape abandons a drag" {
  tab = open_table()
  hold_over(tab, for_dev, "#column-3")
  tab.press("escape")
  tab.pointer_up()
  expect votes_in(tab) == untouched and tab.count(css(".aimed")) == 0
}

test "a finger rests on a parcel to lift it, and an interrupted touch drops nothing" {
  tab = open_table()
  for is_interrupted in [true, false] {
    tab.finger_down(for_dev, 30.0, 30.0)
    wait(1s)
    tab.finger_move(css("#column-3"), 30.0, 60.0)
    if is_interrupted { tab.cancel_touch() } else { tab.finger_up() }
    expect (votes_in(tab) == untouched) == is_interrupted
  }

  expect remark_in(tab) == "20 papers went to Dev, worth 5.360 votes."
}

test "a parcel that's carried by a key in the middle of its drag isn't dropped as well" {
  tab = open_table()
  hold_over(tab, for_dev, "#column-5")
  tab.press(each("s", "f"))
  carried = votes_in(tab)
  tab.pointer_up()
  expect carried != untouched and votes_in(tab) == carried
  expect tab.count(css(".aimed, .ghost-parcel, .refusal")) == 0
}

test "a carried parcel is seen on its way, and then is gone" {
  tab = open_table()
  tab.click("Show me")
  expect tab.count(css(".flying")) == 1
  wait(1s)
  expect tab.count(css(".flying")) == 0
}

test "a parcel dropped on the rejected papers is refused" {
  tab = open_table()
  store_ballots(tab, 1, mill_ward)
  tab.click("Eliminate Cat")
  hold_over(tab, "5 papers at 1.000, marked Cat, Bob", "#column-4")
  tab.pointer_up()
  expect remark_in(tab) == "These papers are valid. No parcel goes to Rejected."
  expect votes_in(tab) == "9.000 8.000 5.000 0.000"
}

test "with more than ten candidates, the paper on a parcel has only those whom it numbers" {
  nine = "20 x Ann\n19 x Bob\n18 x Cat\n17 x Dan\n16 x Eve\n15 x Fay\n14 x Gus\n13 x Hal\n12 x Ida"
  tab = table_with("{nine}\n11 x Jon\n2 x Kit > Cat")
  tab.click("Show me")
  expect tab.texts(css(".parcel .name")) == ["Cat", "Kit"]
  expect tab.texts(css(".parcel .box")) == ["2", "1"]
  store_ballots(tab, 1, "{nine}\n2 x Kit > Cat")
  tab.click("Show me")
  expect tab.texts(css(".parcel .name")).join(" ") == "Ann Bob Cat Dan Eve Fay Gus Hal Ida Kit"
  expect tab.texts(css(".parcel .box")) == ["", "", "2", "", "", "", "", "", "", "1"]
}
