// The contest that's on the table, and how far its count has got.
import ./count { Count }
import ./entry { harbour }
import ./piles { tallest_column }
import ./totals { Totals }

var rounds_done: Size = 1

pub live entry = harbour
pub live contest = @entry.contest() catch _ { panic("the entry can't be counted") }
pub live names = @contest.names

// The count as it will be at the end, and as it is now.
pub live complete = Count.complete(@contest)
pub live count = Count.after(@contest, @rounds_done)

pub live totals = Totals(@count.board)
pub live tallest = tallest_column(@complete)

pub fn finish_round() { @rounds_done += 1 }
