// What a person does at the table: the parcel in their hand, and the table's answer to each move.
import ./board { Parcel }
import ./commentary
import ./flight
import ./papers { Column }
import ./piles { Waiting, waiting_parcels }
import ./round { Step }
import ./session

// `refused_at` is the column of a move that wasn't allowed.
pub data Remark { text: Text, refused_at: Column?, revision: Int }

var latest: Remark? = none

// A remark lapses as soon as the table changes again, whatever changed it.
pub live remark = if @latest?.revision == session.revision { @latest } else { none }

// The column that a dragged parcel is over.
pub var aimed: Column? = none
var picked: Parcel? = none

pub live waiting = waiting_parcels(session.count.board)

// Unless another has been picked, the first parcel is in hand.
pub live in_hand = @waiting[..].get(@waiting.find_where(it => it.parcel == @picked) else 0)

pub fn pick(parcel: Parcel) {
  if @in_hand?.parcel != parcel { @latest = none }
  @picked = parcel
}

pub fn aim_at(column: Column?) { @aimed = column }

// A column takes the parcel in hand. Between rounds, a press calls for its own papers to move.
pub fn press(column: Column) {
  if @in_hand is some(held) { return carry(held, column) }
  if column.owner() is some(owner) and session.count.step_by(owner) is some(step) { call(step) }
}

pub fn carry(held: Waiting, column: Column) {
  // Putting a parcel back where it came from is a change of mind, and no mistake.
  if column == :candidate(held.parcel.from) { return }
  session.carry(held.parcel, column) catch refusal {
    return say(commentary.why_not_carried(refusal, held, column, session.names), refused_at: column)
  }

  flight.launch(held, column)
  @picked = none
  say(commentary.delivered(held, session.names))
}

fn call(step: Step) {
  source = step.candidate() else return
  session.call(step) catch _ {
    reason = commentary.why_not_called(step, session.count, session.names)
    return say(reason, refused_at: Column.candidate(source))
  }

  if not session.count.is_carrying() {
    say("{session.names[source]} is eliminated, with no papers to carry.")
  }
}

fn say(text: Text, refused_at: Column? = none) {
  @latest = Remark { text, refused_at, revision: session.revision }
}

// Makes the next move, and makes it correctly.
pub fn show_me() {
  if @in_hand is some(held) { carry(held, held.parcel.next) } else { call(session.count.step()) }
}

pub fn go_to(round: Size) {
  session.go_to(round)
  Window.scroll_into_view("table")
}
