// The contest that's on the table, and how far its count has got.
import ./challenges { Few }
import ./contest { Candidate }
import ./count { Count }
import ./entry { Entry, harbour }
import ./piles { tallest_column }
import ./progress { Move, Progress }
import ./totals { Totals }

// A first visit opens with parcels ready to carry.
pub var progress = Progress { carried: some([]) }

pub var few: Few = 3
pub var watched: Candidate? = none

pub var entry = harbour
pub live contest = @entry.contest() catch _ { panic("the entry can't be counted") }
pub live names = @contest.names

// The count as it will be at the end, as it was after the latest round, and as it is now.
pub live complete = Count.complete(@contest)
live rounds_done = @progress.rounds_done
live between_rounds = Count.after(@contest, @rounds_done)
pub live count = @progress.resume(@between_rounds)

pub live totals = Totals(@count.board)
pub live tallest = tallest_column(@complete)

pub live lookouts = challenges.lookouts(@contest, @few)

// Fails, and changes nothing, if the board refuses the move.
pub fn play(move: Move) { @progress = @progress.after(move, @count) }

// The same candidate is still watched if they're standing in the new contest.
pub fn lay_out(entry: Entry) {
  name = @watched.map(candidate => @names[candidate])
  (@entry, @progress) = (entry, Progress {})
  @watched = @names.find_where(other => other == name).map(at => Candidate(at))
}

pub fn go_to(round: Size) { @progress = Progress { rounds_done: round } }

pub fn set_few(few: Few) { @few = few }

// A number that's no candidate's stands for nobody in particular.
pub fn watch(candidate: Int) { @watched = Candidate.of(candidate) }
