// The contest that's on the table, its rulings, and how far its count has got. It's saved in the
// browser.
import storage
import extra/undo
import ./board { Parcel }
import ./contest { Contest }
import ./count { Count }
import ./entry { Entry, harbour }
import ./kept { Kept }
import ./papers { Column }
import ./piles { tallest_column }
import ./progress { Progress, after_call, after_round }
import ./round { Step }
import ./rulings { Objection, Ruled, Ruling, objection_to, withdrawn }
import ./totals { Totals }
import ./work { Work }

// A first visit opens with parcels ready to carry.
const first_visit = Kept(Work { entry: harbour, progress: Progress { carried: some([]) } })

var history = undo.History<Work>.new(max_steps: 200)

// It goes up whenever the work changes.
pub var revision = 0

live kept = storage.slot("count", first_visit, on.outside_change: adopt_other_tab())
live work = @kept.value.work()

pub live last_own = @kept.value.last_own()
pub live saved_entry = @work.entry
pub live (entry, as_cast) = countable(@saved_entry)
pub live has_stand_in = @entry != @saved_entry
pub live saved_rulings = @work.rulings_on_table(@has_stand_in)
pub live ruled = under(@as_cast, @saved_rulings)
pub live contest = @ruled.contest
pub live names = @contest.names
pub live rejected = @contest.rejected_papers()

// The count as it will be at the end, as it was after the latest round, and as it is now.
pub live complete = Count.complete(@contest)
live rounds_done = @work.progress.rounds_done
live between_rounds = Count.after(@contest, @rounds_done)
pub live count = @work.progress.resume(@between_rounds)

pub live totals = Totals(@count.board)
pub live tallest = tallest_column(@complete)

pub live can_undo = @history.can_undo()
pub live can_redo = @history.can_redo()

// The form saves only what can be counted, but storage can be edited by hand, or hold lines that an
// earlier version took. A sample then stands in, and the saved entry is kept to be mended.
fn countable(entry: Entry) -> (Entry, Contest) {
  (entry, entry.contest() catch _ { return countable(harbour) })
}

// Rulings that were saved by hand may not fit the ballots. The count then goes without any.
fn under(cast: Contest, saved: List<Ruling>) -> Ruled {
  Ruled(cast, saved) catch _ {
    Ruled(cast, []) catch _ { panic("a contest that can be counted has a valid paper") }
  }
}

fn save(work: Work) {
  if work == @work { return }
  @history.record(@work)
  show(work)
}

fn show(work: Work) {
  @kept.change(it => it.show(work))
  @revision += 1
}

// An Undo from here would erase what the other tab did.
fn adopt_other_tab() {
  @history.clear()
  @revision += 1
}

fn advance(progress: Progress) { save(Work { ..@work, progress }) }

// These two fail, and change nothing, if the move is refused.
pub fn call(step: Step) { advance(after_call(@count, step)) }

pub fn carry(parcel: Parcel, to: Column) { advance(@work.progress.after_carry(@count, parcel, to)) }

pub fn finish_round() { advance(after_round(@count)) }

pub fn go_to(round: Size) { advance(Progress { rounds_done: round }) }

pub fn objection_to_upholding(ruling: Ruling) -> Objection? {
  objection_to(@as_cast, @ruled.rulings + [ruling])
}

// These two change nothing if there's an objection.
pub fn uphold(ruling: Ruling) -> Objection? { restart_under(@ruled.rulings + [ruling]) }

pub fn withdraw(at: Size) -> Objection? { restart_under(withdrawn(@ruled.rulings, at)) }

fn restart_under(upheld: List<Ruling>) -> Objection? {
  objection = objection_to(@as_cast, upheld)
  if objection is none {
    var restarted = Work { ..@work, progress: Progress {} }
    restarted.rulings_on_table(@has_stand_in) = upheld
    save(restarted)
  }

  objection
}

pub fn lay_out(entry: Entry) {
  if @work != Work { entry, progress: Progress {} } { @history.record(@work) }
  @kept.change(it => it.start(entry))
  @revision += 1
}

pub fn step_back() {
  var restored = copy @work
  if @history.undo(edit restored) { show(restored) }
}

pub fn step_forward() {
  var restored = copy @work
  if @history.redo(edit restored) { show(restored) }
}
