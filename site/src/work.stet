// What's on the table, which is all that Undo covers.
import json { Json }
import ./entry { Entry }
import ./progress { Progress }
import ./rulings { Ruling }

// If the entry can't be counted, a sample stands in for it. Each has its own rulings.
pub data Work {
  entry: Entry,
  progress: Progress,
  rulings: List<Ruling> = [],
  stand_in_rulings: List<Ruling> = [],
}

pub Work is Json

// The rulings of the contest that's being counted, to read or to change.
pub fn Work.rulings_on_table(self, has_stand_in: Bool) -> edit List<Ruling> {
  if has_stand_in { @stand_in_rulings } else { @rulings }
}
