// What's in the form, and which of it a person has typed.
import ./entry { Entry }
import ./lines { lines_in }

pub const longest_title = 60

pub type Draft {
  pub title: Text = "",
  pub seats: Int? = none,
  pub ballots: Text = "",
  // Whether the title has been typed since the form was opened.
  pub is_title_typed: Bool = false,
  // The ballots that the form was filled with, if it was. Any others have been typed or pasted.
  filled_with: Text? = none,
}

pub const blank_draft = Draft {}

pub fn Draft.new(entry: Entry) -> Draft {
  Draft {
    title: entry.title,
    seats: entry.seats,
    ballots: entry.ballots,
    filled_with: entry.ballots,
  }
}

// A file's name doesn't replace a title that has been typed.
pub fn Draft.with_file(self, name: Str, text: Str) -> Draft {
  title = if @is_title_typed { @title } else { title_for(name) }
  ballots = lines_in(text).join("\n")
  Draft { ..self, title, ballots, filled_with: ballots }
}

fn title_for(file_name: Str) -> Text { file_name.cut_last('.').0.first_chars(longest_title) }

// What to keep when this is replaced, which is none unless its ballots were typed. Once it's
// brought back it's the person's own work, even if they edit it into the ballots that it began as.
pub fn Draft.to_bring_back(self) -> Draft? {
  if @filled_with == @ballots or @ballots.is_blank() { return none }
  Draft { ..self, filled_with: none }
}

pub fn Draft.entry(self) -> Entry {
  Entry {
    title: if @title.is_blank() { "Your contest" } else { @title.trim() },
    seats: @seats else 0,
    ballots: @ballots,
  }
}
