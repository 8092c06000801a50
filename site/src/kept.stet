// What the browser keeps: the work on the table, and the last contest of a person's own.
import format { Flat }
import json { Json }
import ./entry { Entry, samples }
import ./progress { Progress }
import ./work { Work }

// Their own contest is set aside only while another is on the table, so a large one is saved once.
pub type Kept {
  // It's flat because every version has saved these fields beside `set_aside`.
  on_table: Flat<Work>,
  set_aside: Entry? = none,
}

pub Kept is Json

pub fn Kept.new(work: Work) -> Kept { Kept { on_table: Flat(work) } }

pub fn Kept.work(self) -> read Work { @on_table.value }

// A sample is still one with another title or number of seats.
fn is_own(entry: Entry) -> Bool {
  claim result == every sample in samples { entry.ballots != sample.ballots }

  samples.all(sample => sample.ballots != entry.ballots)
}

pub fn Kept.last_own(self) -> Entry? {
  if @set_aside is none and is_own(@work().entry) { @work().entry } else { @set_aside }
}

pub fn Kept.start(edit self, entry: Entry) {
  claim @work().entry == entry and @work().progress == Progress {}
  claim @work().rulings.is_empty() and @work().stand_in_rulings.is_empty()
  claim @last_own() == if is_own(entry) { some(entry) } else { old @last_own() }

  @show(Work { entry, progress: Progress {} })
  if is_own(entry) { @set_aside = none }
}

// A move, a ruling, an Undo or a Redo starts nothing.
pub fn Kept.show(edit self, work: Work) {
  claim @work() == work
  claim if old @last_own() is not none or not is_own(work.entry) { @last_own() == old @last_own() }

  own = @last_own()
  @on_table = Flat(work)
  @set_aside = if own == work.entry and is_own(work.entry) { none } else { own }
}
