// A parcel, drawn as the ballot paper that lies on top of it.
import ./commentary { in_series, papers_in_words }
import ./contest { Candidate }
import ./hues { hue_of }
import ./piles { Waiting }
import ./session
import ./votes { exact }

// A longer paper leaves out the candidates whom its voter didn't number.
const most_rows = 10

// With `shows_hint`, the candidates who can't take papers are struck through.
pub view BallotPaper(waiting: Waiting, shows_hint: Bool = false) {
  <span class="ballot-paper" class.thick={waiting.papers > 1}>
    <span class="slip tinted" style.--hue={hue_of(waiting.parcel.from)}>
      <b>{papers_in_words(waiting.papers)}</b> " at {exact(waiting.parcel.value)}"
    </span>
    for candidate, name in session.names key candidate {
      place = waiting.top.find(candidate)
      if place is none and session.names.size > most_rows { continue }
      <span class="line" class.struck={shows_hint and is_out(candidate)}>
        <span class="box">
          if place is some(at) { "{at + 1}" }
        </span>
        <span class="name">{name}</span>
      </span>
    }
  </span>
}

fn is_out(candidate: Candidate) -> Bool { session.count.board.standings[candidate] != :continuing }

// What a screen reader says in place of the drawing.
pub fn describe(waiting: Waiting) -> Text {
  marks = in_series(waiting.top.map(choice => session.names[choice]))
  "{papers_in_words(waiting.papers)} at {exact(waiting.parcel.value)}, marked {marks}"
}
