// How far a person has taken the count. The board is always worked out again from this and the
// ballots, so nothing that's saved or undone can put it in a state that the rules don't allow.
import json { Json }
import ./board { Parcel }
import ./count { Count, Step }
import ./papers { Column }

// `carried` is none until the next round has been called.
pub data Progress { rounds_done: Size = 1, carried: List<Parcel>? = none }
pub Progress is Json

pub type Move = call(Step) | carry(Parcel, Column) | finish_round

// Replays the round that's under way, given the count as it was before that round.
pub fn Progress.resume(self, take count: Count) -> Count {
  carried = @carried else return count
  {
    count.call(count.step())
    for parcel in carried { count.carry(parcel, parcel.next) }
  } catch _ {
    // Saved progress may have been edited by hand. It then stops at its last legal move.
  }

  count
}

// The progress after one more move on `count`. It fails if the board refuses that move.
pub fn Progress.after(self, move: Move, take count: Count) -> Progress {
  var carried = @carried else List<Parcel>()
  match move {
    :call(step) => {
      count.call(step)
      carried.clear()
    }
    :carry(parcel, to) => {
      count.carry(parcel, to)
      carried.push(parcel)
    }
    :finish_round => count.finish_round()
  }

  Progress {
    rounds_done: count.rounds.size,
    carried: if count.is_carrying() { carried } else { none },
  }
}
