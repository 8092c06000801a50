// Cuts pasted ballots into lines, and knows the notes and labels that a line can begin with.
import ./cells { has_only_blanks }
import ./mistakes { Mistake }
import ./spelling { as_seen, key_of }

// Lines count from 1. If one begins with "Rejected:", its text is what follows that.
pub data Line { number: Size, text: Text, is_rejected: Bool }

const hashes = ascii_set("#")

// A line ends at LF, at CR LF or at CR alone, as it does in the form's field.
pub fn lines_in(text: Str) -> List<Text> {
  text.replace("\r\n", "\n").replace("\r", "\n").lines().map(line => line.text())
}

pub fn lines_with_content(text: Str) -> List<Line> {
  lines = lines_in(text)
  List
    .filled_by(lines.size, at => Line(at + 1, as_seen(lines[at])))
    .filter(line => line.is_rejected or not (has_only_blanks(line.text) or is_note(line.text)))
}

// A note begins with # and a space, or is nothing but those marks.
pub fn is_note(line: Str) -> Bool {
  text = line.trim()
  rest = text.trim_start_chars(hashes)
  rest != text and (rest.is_empty() or rest.starts_with(" "))
}

fn after_label(line: Str, key: Str) -> Str? {
  (label, rest) = line.cut(':')
  if rest is not none and key_of(label) == key { rest } else { none }
}

pub fn Line.new(number: Size, text: Str) -> Line {
  paper = after_label(text, "rejected")
  Line { number, text: paper else text, is_rejected: paper is not none }
}

// It fails if the line opens in a way that leaves in doubt whether it's a paper.
pub fn Line.check_opening(self) {
  if @is_rejected {
    if has_only_blanks(@text) or listed_in(@text) is not none { fail Mistake.nothing_rejected }
  } else if @text.trim().starts_with("#") {
    fail Mistake.note_or_paper
  }
}

// What follows "Candidates:", if the line begins with that.
pub fn listed_in(line: Str) -> Str? { after_label(line, "candidates") }
