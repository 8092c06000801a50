// The reasons that a line of pasted ballots can be refused.
import ./contest { max_papers }
import ./reading { max_candidates }

pub type Mistake =
  | no_names
  | not_a_name(Text)
  | stray_mark(Text)
  | note_or_paper
  | sign_or_name(Text)
  | split_name(Text)
  | row_numbers
  | heading
  | serial_numbers(Text)
  | unclosed_quote
  | mixed_separators
  | stray_equals
  | nothing_rejected
  | repeated(Text)
  | unknown(Text)
  | late_list
  | blank_heading
  | uncertain_column
  | bad_numbers
  | too_many_cells
  | no_copies
  | too_many_papers
  | too_many_candidates

// Lines count from 1.
pub data Problem { line: Size, mistake: Mistake }

pub fn explain(mistake: Mistake) -> Text {
  match mistake {
    :no_names => "There are no names here."
    :not_a_name(text) => "“{text}” isn't a name. Write a line like 12 x Ann > Bob."
    :stray_mark(name) =>
      "“{name}” doesn't look like a name. Mend it, or else list the candidates first."
    :note_or_paper =>
      "Put a space after the # to make this a note, or quotes round a name that begins with #."
    :sign_or_name(name) =>
      "Is “{name}” a candidate? If so, list the candidates first. If not, write 12 x Ann > Bob."
    :split_name(name) => "{name} is one name on another line, so put quotes round it here too."
    :row_numbers => "These look like row numbers. Remove them, or write 12 x for several papers."
    :heading => "This looks like a heading. Remove it, or else list the candidates first."
    :serial_numbers(name) => "The column “{name}” looks like serial numbers. Remove it."
    :unclosed_quote => "A name opens with a quote, and has none to close it."
    :mixed_separators => "These names are parted by more than one kind of mark. Put quotes round a name that holds a comma, as in \"SMITH, Ann\"."
    :stray_equals => "An = can only join two names in a ranking, as in Ann > Bob = Cat."
    :nothing_rejected => "Put a ranking or a row after Rejected:, on the same line."
    :repeated(name) => "{name} appears twice."
    :unknown(name) => "{name} isn't in the list of candidates."
    :late_list => "The candidates can be listed only once, above the papers."
    :blank_heading => "Each column needs a candidate's name at its top."
    :uncertain_column =>
      "It isn't clear whose columns these numbers are in. Part them by one kind of mark."
    :bad_numbers => "Number the choices 1, 2, 3 and so on, and leave the rest blank or 0."
    :too_many_cells => "There's a number here with no candidate above it."
    :no_copies => "The number of papers has to be at least 1."
    :too_many_papers => "The table holds at most {max_papers.with_commas()} papers."
    :too_many_candidates => "The table holds at most {max_candidates} candidates."
  }
}
