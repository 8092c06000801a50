import sim
import ./board { Parcel }
import ./helpers { Drawn }
import ./piles { waiting_parcels }

test "replaying the progress gives the same count as making the moves" (drawn: Drawn) {
  contest = drawn.contest()
  var count = Count(contest), progress = Progress {}
  while not count.is_over() {
    waiting = waiting_parcels(count.board)
    if waiting.is_empty() {
      progress = after_call(count, count.step())
      count.call(count.step())
    } else {
      parcel = waiting[Sim.below(waiting.size)].parcel
      progress = progress.after_carry(count, parcel, parcel.next)
      count.carry(parcel, parcel.next)
    }

    expect progress.resume(Count.after(contest, progress.rounds_done)) == count
  }
}

test "a move takes effect, whatever parcels were saved before it" (
  drawn: Drawn,
  saved: List<Parcel>,
) {
  before = Count(drawn.contest())
  progress = Progress { carried: some(saved) }
  var count = progress.resume(before)
  parcel = waiting_parcels(count.board).first()?.parcel else return
  after = progress.after_carry(count, parcel, parcel.next)
  count.carry(parcel, parcel.next)
  expect after.resume(Count.after(drawn.contest(), after.rounds_done)) == count
}
