// What the browser keeps: the contest on the table, and the last of a person's own.
import json { Json }
import ./entry { Entry, samples }
import ./progress { Progress }
import ./rulings { Ruling }

// Their own contest is set aside only while another is on the table, so a large one is saved once.
pub type Kept {
  pub readonly entry: Entry,
  pub readonly progress: Progress,
  pub readonly rulings: List<Ruling> = [],
  // Those made on the sample that stands in, if the entry can't be counted.
  pub readonly stand_in_rulings: List<Ruling> = [],
  set_aside: Entry? = none,
}

pub Kept is Json

pub fn Kept.new(entry: Entry, progress: Progress) -> Kept { Kept { entry, progress } }

// A sample is still one with another title or number of seats.
fn is_own(entry: Entry) -> Bool {
  claim result == every sample in samples { entry.ballots != sample.ballots }

  samples.all(sample => sample.ballots != entry.ballots)
}

pub fn Kept.last_own(self) -> Entry? {
  if @set_aside is none and is_own(@entry) { @entry } else { @set_aside }
}

pub fn Kept.start(edit self, entry: Entry) {
  claim @entry == entry and @progress == Progress {}
  claim @rulings.is_empty() and @stand_in_rulings.is_empty()
  claim @last_own() == if is_own(entry) { some(entry) } else { old @last_own() }

  @show(entry, Progress {}, [])
  if is_own(entry) { @set_aside = none }
}

// A move, a ruling, an Undo or a Redo starts nothing.
pub fn Kept.show(
  edit self,
  entry: Entry,
  progress: Progress,
  upheld: List<Ruling>,
  on_stand_in: List<Ruling> = [],
) {
  claim @entry == entry and @progress == progress
  claim @rulings == upheld and @stand_in_rulings == on_stand_in
  claim if old @last_own() is not none or not is_own(entry) { @last_own() == old @last_own() }

  own = @last_own()
  self = Kept {
    entry,
    progress,
    rulings: upheld,
    stand_in_rulings: on_stand_in,
    set_aside: if own == entry and is_own(entry) { none } else { own },
  }
}
