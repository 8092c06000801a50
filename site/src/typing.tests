// The form under real keys, beside a model of a plain field.
import random
import test_tabs { css, open_tab }
import ./page_helpers { fill_form, open_editor, press_each, votes_in }

with test_tabs

// The selection runs from `anchor` to `caret`.
data Field { text: Text, anchor: Size, caret: Size }

fn Field.put(edit self, typed: Str) {
  (start, end) = (min(@anchor, @caret), max(@anchor, @caret))
  caret = start + typed.size
  self = Field { text: "{@text[..start]}{typed}{@text[end..]}", anchor: caret, caret }
}

fn Field.press(edit self, key: Str) {
  match key {
    "tab" | "shift+tab" => {}
    "ctrl+a" => (@anchor, @caret) = (0, @text.size)
    "shift+left" => @caret = max(@caret - 1, 0)
    "left" => {
      @caret = if @anchor == @caret { max(@caret - 1, 0) } else { min(@anchor, @caret) }
      @anchor = @caret
    }
    "backspace" => {
      if @anchor == @caret { @caret = max(@caret - 1, 0) }
      @put("")
    }
    "enter" | "shift+enter" => @put("\n")
    "space" => @put(" ")
    else => @put(key)
  }
}

// A field for code would indent after these lines, and might close these quotes and brackets.
const indented_rows = "Ann\tBob\n\t1\n  Cat (\n\t\t\{\n    2 x Ann:\n\t1\t"

const keys: List<Text> = [
  "enter", "shift+enter", "tab", "shift+tab", "backspace", "space", "shift+left", "\"", "(", "x",
]

test "wherever the caret or the selection is, a key changes only what's typed" {
  set_time_limit(120s)
  var rng = random.new(u32(each(0..4))), pressed = keys + keys + keys
  rng.shuffle(edit pressed)
  tab = open_tab("/")
  press_each(tab, ["Paste ballots", "Clear"])
  tab.paste("Ballots", indented_rows)
  var field = Field { text: indented_rows, anchor: indented_rows.size, caret: indented_rows.size }
  for typed in pressed + ["ctrl+a", "tab", "shift+tab", "enter"] {
    lead = if typed == "ctrl+a" or field.anchor != field.caret { 0 } else { rng.below(4) }
    for key in List.filled(lead, "left".text()) + [typed] {
      tab.press_in("Ballots", key)
      field.press(key)
      expect tab.value("Ballots") == field.text
      expect tab.is_focused("Ballots") == not key.ends_with("tab")
    }
  }
}

test "Enter between two pastes leaves the next paper's marks under their own candidates" {
  rows = "Ann\tBob\tCat\n1\t2\t\n1\t2\t\n\t1\t2\n\t1\t2"
  tab = open_editor()
  fill_form(tab, 1, rows)
  tab.press_in("Ballots", "enter")
  tab.paste("Ballots", "1\t2\t")
  expect tab.value("Ballots") == "{rows}\n1\t2\t"
  tab.click("Start the count")
  expect votes_in(tab) == "3.000 2.000 0.000 0.000"
  expect tab.texts(css("#result")) == ["Ann is elected."]
}

test "Tab and Shift+Tab leave the ballots as they were pasted" {
  rows = "Ann\tBob\n1\t2\n1\t2\n2\t1\n2\t1\n\t1"
  (key, next) = each(("shift+tab", "Seats"), ("tab", "Cancel"))
  tab = open_editor()
  fill_form(tab, 1, rows)
  if each(false, true) { tab.press("ctrl+a") }
  tab.press(key)
  expect tab.value("Ballots") == rows and tab.is_focused(next)
  tab.click("Start the count")
  expect votes_in(tab) == "2.000 3.000 0.000" and tab.texts(css("#result")) == ["Bob is elected."]
}

test "Tab and Shift+Tab go through all of the form, and change nothing in it" {
  tab = open_tab("/")
  press_each(tab, ["Paste ballots", "Book club"])
  fields = ["Contest", "Seats", "Ballots"]
  before = fields.map(field => tab.value(field))
  (key, first, last) =
    each(("tab", "Clear", "Start the count"), ("shift+tab", "Start the count", "Clear"))
  tab.focus(first)
  for _ in 1..tab.count(css("form :is(button, input:not([type=file]), textarea)")) {
    tab.press(key)
    expect fields.map(field => tab.value(field)) == before
  }

  expect tab.is_focused(last)
}
