// The form where ballots are pasted. Nothing reaches the table until all of it can be read.
import browser
import icons { Icon }
import uploads
import extra/code_view { CodeField, Mark }
import widgets/dialog
import ./draft { Draft, blank_draft, longest_title }
import ./entry { Entry, Obstacle, contest_from, samples }
import ./formats { Formats }
import ./lines { lines_in }
import ./mistakes { Problem }
import ./reading { Reading, read_ballots }
import ./session
import ./verdict { Verdict }

var is_open = false
var draft = blank_draft
var file_problem: Text? = none

// Escape closes the form but keeps what was typed. Only Cancel throws that away.
var is_draft_kept = false

// The draft as it was each time that typed ballots were replaced, with the latest last.
var replaced = List<Draft>()

// These keep the ballots from being read again whenever another field changes.
live ballots = @draft.ballots
live seats = @draft.seats

live reading = read_ballots(@ballots)
live obstacle = obstacle_to(@reading, @seats else 0)

fn obstacle_to(reading: Reading, seats: Int) -> Obstacle? {
  _ = contest_from(reading, seats) catch obstacle { return obstacle }
  none
}

pub fn open() {
  if not @is_draft_kept { fill(Draft(session.saved_entry)) }
  @draft.is_title_typed = false
  @is_open = true
}

fn fill(take next: Draft) { (@draft, @file_problem) = (next, none) }

fn replace_with(take next: Draft) {
  if @draft.to_bring_back() is some(typed) { @replaced.push(typed) }
  fill(next)
}

fn bring_back(at: Size) {
  replace_with(@replaced.remove(at))
  Window.focus("ballots")
}

action open_file(file: File) {
  restart if running

  if await Files.read_text(file) is some(text) {
    replace_with(@draft.with_file(Files.name(file), text))
  } else {
    @file_problem = "That file isn't UTF-8 text. Save it as CSV or plain text, and try again."
  }
}

fn close(keeps_draft: Bool) {
  @is_draft_kept = keeps_draft and @draft.entry() != session.saved_entry
  @replaced = []
  @is_open = false
}

fn submit() {
  if @obstacle is not none { return }
  session.lay_out(@draft.entry())
  close(keeps_draft: false)
}

// A code field indents on Enter, Tab and Shift+Tab, and here a tab moves a mark to the next
// candidate. So keys are stopped on their way down to it, and do what they do in any other field.
fn leave_keys_to_browser(around_field: HTMLElement) {
  around_field.on_keydown(key => key.stop_propagation(), capture: true)
}

pub view Editor() {
  if not @is_open { return }
  <dialog.AlertDialog
    class="editor"
    aria-labelledby="editor-title"
    on.close={close(keeps_draft: true)}
  >
    <form on.submit={submit()}>
      <h2 id="editor-title">"Ballots for the table"</h2>
      <Sources/>
      <WaysBack/>
      <div class="fields">
        <label>
          "Contest"
          <input
            maxlength={longest_title}
            value={edit @draft.title}
            on.input={@draft.is_title_typed = not value.is_blank()}
          />
        </label>
        <label>"Seats" <input inputmode="numeric" value={edit @draft.seats}/></label>
      </div>
      <div class="paste" on.mount={leave_keys_to_browser(element)}>
        <CodeField
          id="ballots"
          aria-label="Ballots"
          value={edit @draft.ballots}
          marks={marks_for(@reading.problems, @ballots)}
        />
        <Formats/>
      </div>
      <Verdict reading={@reading} obstacle={@obstacle} file_problem={@file_problem}/>
      if not session.ruled.rulings.is_empty() {
        <p id="dropped" class="warning">
          "Starting a count drops your {session.ruled.rulings.size.with_noun("ruling", "rulings")}."
        </p>
      }
      <footer>
        <button type="button" on.click={close(keeps_draft: false)}>"Cancel"</button>
        <button class="primary" disabled={@obstacle is not none}>"Start the count"</button>
      </footer>
    </form>
  </dialog.AlertDialog>
}

view Sources() {
  <div class="sources">
    <button
      type="button"
      class="small"
      on.click={replace_with(Draft(Entry { title: "", seats: @seats else 2, ballots: "" }))}
    >
      <Icon name={icons.eraser}/> "Clear"
    </button>
    <uploads.FileButton
      class="small"
      accept=".txt,.csv,.tsv"
      multiple={false}
      on.files={for file in value { open_file(file) }}
    >
      <Icon name={icons.folder_open}/> "Open a file"
    </uploads.FileButton>
    <span class="muted">"or a made-up sample:"</span>
    for sample in samples key sample.title {
      <button type="button" class="small" on.click={replace_with(Draft(sample))}>
        {sample.title}
      </button>
    }
    if session.last_own is some(own) {
      <div class="own">
        <span class="muted">"or your last contest:"</span>
        <button type="button" class="small" on.click={replace_with(Draft(own))}>
          {own.title}
          if samples.any(sample => sample.title == own.title) { " (yours)" }
        </button>
      </div>
    }
  </div>
}

view WaysBack() {
  if @replaced.is_empty() { return }
  <div class="ways-back">
    for at in reverse 0..@replaced.size {
      <button type="button" class="small" on.click={bring_back(at)}>
        <Icon name={icons.undo_2}/>
        if at == @replaced.size - 1 {
          "Bring back what I typed"
        } else {
          "Bring back earlier draft {at + 1}"
        }
      </button>
    }
  </div>
}

fn marks_for(problems: [Problem], text: Str) -> List<Mark> {
  if problems.is_empty() { return [] }
  lines = lines_in(text)
  problems.map(problem => Mark { line: problem.line, start: 0, end: lines[problem.line - 1].size })
}
