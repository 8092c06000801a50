// The form where ballots are pasted. Nothing reaches the table until all of it can be read.
import browser
import icons { Icon }
import uploads
import extra/code_view { CodeField, Mark }
import widgets/dialog
import ./entry { Entry, Obstacle, contest_from, samples }
import ./formats { Formats }
import ./lines { lines_in }
import ./mistakes { Problem }
import ./reading { Reading, read_ballots }
import ./session
import ./verdict { Verdict }

const longest_title = 60

var is_open = false

// Escape closes the form but keeps what was typed. Only Cancel throws that away.
var has_draft = false
var title = ""
var seats: Int? = none
var ballots = ""
var file_problem: Text? = none

// A file's name doesn't replace a title that has been typed since the form was opened.
var is_title_typed = false

// The ballots that the form was last filled with. Any others in it have been typed or pasted.
var filled_with = ""

// The form as it was each time that typed ballots were replaced, with the latest last.
data Replaced { title: Text, is_title_typed: Bool, seats: Int?, ballots: Text }
var replaced = List<Replaced>()

live reading = read_ballots(@ballots)
live obstacle = obstacle_to(@reading, @seats else 0)

fn obstacle_to(reading: Reading, seats: Int) -> Obstacle? {
  _ = contest_from(reading, seats) catch obstacle { return obstacle }
  none
}

pub fn open() {
  if not @has_draft { fill(session.saved_entry) }
  @is_title_typed = false
  @is_open = true
}

fn fill(entry: Entry) {
  (@title, @seats, @ballots) = (entry.title, entry.seats, entry.ballots)
  (@filled_with, @file_problem) = (entry.ballots, none)
  @is_title_typed = false
}

fn keep_what_was_typed() {
  if @ballots == @filled_with or @ballots.is_blank() { return }
  @replaced.push(Replaced {
    title: @title,
    is_title_typed: @is_title_typed,
    seats: @seats,
    ballots: @ballots,
  })
}

fn replace_with(entry: Entry) {
  keep_what_was_typed()
  fill(entry)
}

fn bring_back(at: Size) {
  form = @replaced.remove(at)
  keep_what_was_typed()
  (@title, @seats, @ballots) = (form.title, form.seats, form.ballots)
  (@filled_with, @file_problem) = ("", none)
  @is_title_typed = form.is_title_typed
  Window.focus("ballots")
}

fn close(keeps_draft: Bool) {
  @has_draft = keeps_draft and draft() != session.saved_entry
  @replaced = []
  @is_open = false
}

fn draft() -> Entry {
  Entry {
    title: if @title.is_blank() { "Your contest" } else { @title.trim() },
    seats: @seats else 0,
    ballots: @ballots,
  }
}

fn submit() {
  if @obstacle is not none { return }
  session.lay_out(draft())
  close(keeps_draft: false)
}

action open_file(file: File) {
  restart if running

  if await Files.read_text(file) is some(text) {
    keep_what_was_typed()
    @ballots = lines_in(text).join("\n")
    (@filled_with, @file_problem) = (@ballots, none)
    if not @is_title_typed { @title = title_for(Files.name(file)) }
  } else {
    @file_problem = "That file isn't UTF-8 text. Save it as CSV or plain text, and try again."
  }
}

fn title_for(file_name: Str) -> Text { file_name.cut_last('.').0.first_chars(longest_title) }

// A code field indents on Enter, Tab and Shift+Tab, and here a tab moves a mark to the next
// candidate. So keys are stopped on their way down to it, and do what they do in any other field.
fn leave_keys_to_browser(around_field: HTMLElement) {
  around_field.on_keydown(key => key.stop_propagation(), capture: true)
}

pub view Editor() {
  if not @is_open { return }
  <dialog.AlertDialog
    class="editor"
    aria-labelledby="editor-title"
    on.close={close(keeps_draft: true)}
  >
    <form on.submit={submit()}>
      <h2 id="editor-title">"Ballots for the table"</h2>
      <Sources/>
      <WaysBack/>
      <div class="fields">
        <label>
          "Contest"
          <input
            maxlength={longest_title}
            value={edit @title}
            on.input={@is_title_typed = not value.is_blank()}
          />
        </label>
        <label>"Seats" <input inputmode="numeric" value={edit @seats}/></label>
      </div>
      <div class="paste" on.mount={leave_keys_to_browser(element)}>
        <CodeField
          id="ballots"
          aria-label="Ballots"
          value={edit @ballots}
          marks={marks_for(@reading.problems, @ballots)}
        />
        <Formats/>
      </div>
      <Verdict reading={@reading} obstacle={@obstacle} file_problem={@file_problem}/>
      if not session.ruled.rulings.is_empty() {
        <p id="dropped" class="warning">
          "Starting a count drops your {session.ruled.rulings.size.with_noun("ruling", "rulings")}."
        </p>
      }
      <footer>
        <button type="button" on.click={close(keeps_draft: false)}>"Cancel"</button>
        <button class="primary" disabled={@obstacle is not none}>"Start the count"</button>
      </footer>
    </form>
  </dialog.AlertDialog>
}

view Sources() {
  <div class="sources">
    <button
      type="button"
      class="small"
      on.click={replace_with(Entry { title: "", seats: @seats else 2, ballots: "" })}
    >
      <Icon name={icons.eraser}/> "Clear"
    </button>
    <uploads.FileButton
      class="small"
      accept=".txt,.csv,.tsv"
      multiple={false}
      on.files={for file in value { open_file(file) }}
    >
      <Icon name={icons.folder_open}/> "Open a file"
    </uploads.FileButton>
    <span class="muted">"or a made-up sample:"</span>
    for sample in samples key sample.title {
      <button type="button" class="small" on.click={replace_with(sample)}>{sample.title}</button>
    }
    if session.last_own is some(own) {
      <div class="own">
        <span class="muted">"or your last contest:"</span>
        <button type="button" class="small" on.click={replace_with(own)}>
          {own.title}
          if samples.any(sample => sample.title == own.title) { " (yours)" }
        </button>
      </div>
    }
  </div>
}

view WaysBack() {
  if @replaced.is_empty() { return }
  <div class="ways-back">
    for at in reverse 0..@replaced.size {
      <button type="button" class="small" on.click={bring_back(at)}>
        <Icon name={icons.undo_2}/>
        if at == @replaced.size - 1 {
          "Bring back what I typed"
        } else {
          "Bring back earlier draft {at + 1}"
        }
      </button>
    }
  </div>
}

fn marks_for(problems: [Problem], text: Str) -> List<Mark> {
  if problems.is_empty() { return [] }
  lines = lines_in(text)
  problems.map(problem => Mark { line: problem.line, start: 0, end: lines[problem.line - 1].size })
}
