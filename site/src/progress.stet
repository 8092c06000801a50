// How far a person has taken the count. The board is always worked out again from this and the
// ballots, so nothing that's saved or undone can put it in a state that the rules don't allow.
import json { Json }
import ./board { Parcel }
import ./count { Count }
import ./papers { Column }
import ./round { Step }

// `carried` is none until the next round has been called.
pub data Progress { rounds_done: Size = 1, carried: List<Parcel>? = none }
pub Progress is Json

// Replays the round that's under way, given the count as it was before that round.
pub fn Progress.resume(self, take count: Count) -> Count {
  carried = @carried else return count

  // Saved progress may not fit the ballots as they're now read. A move that's refused is passed
  // over, so that those made after it still count.
  count.call(count.step()) catch _ {}
  for parcel in carried {
    count.carry(parcel, parcel.next) catch _ {}
  }

  count
}

// These three make one move on `count`, and give the progress after it. They fail if it's refused.
pub fn after_call(take count: Count, step: Step) -> Progress {
  count.call(step)
  progress_of(count, [])
}

pub fn Progress.after_carry(self, take count: Count, parcel: Parcel, to: Column) -> Progress {
  count.carry(parcel, to)
  progress_of(count, (@carried else List<Parcel>()) + [parcel])
}

pub fn after_round(take count: Count) -> Progress {
  count.finish_round()
  progress_of(count, [])
}

fn progress_of(count: Count, take carried: List<Parcel>) -> Progress {
  Progress {
    rounds_done: count.rounds.size,
    carried: if count.is_carrying() { carried } else { none },
  }
}
