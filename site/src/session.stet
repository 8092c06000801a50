// The contest that's on the table, and how far its count has got.
import ./count { Count }
import ./entry { harbour }
import ./piles { tallest_column }
import ./progress { Move, Progress }
import ./totals { Totals }

// A first visit opens with parcels ready to carry.
pub var progress = Progress { carried: some([]) }

pub live entry = harbour
pub live contest = @entry.contest() catch _ { panic("the entry can't be counted") }
pub live names = @contest.names

// The count as it will be at the end, as it was after the latest round, and as it is now.
pub live complete = Count.complete(@contest)
live rounds_done = @progress.rounds_done
live between_rounds = Count.after(@contest, @rounds_done)
pub live count = @progress.resume(@between_rounds)

pub live totals = Totals(@count.board)
pub live tallest = tallest_column(@complete)

// Fails, and changes nothing, if the board refuses the move.
pub fn play(move: Move) { @progress = @progress.after(move, @count) }
