// What a person has chosen to look for and to be shown. It's saved in the browser, apart from the
// count, and isn't a step of Undo.
import json { Json }
import storage
import ./contest { Candidate }
import ./kinds { Kind }
import ./session
import ./trials { Few }
import ./votes { Precision }

// A candidate is watched by name, so that they still are after the ballots are edited.
data Interests {
  few: Few = 3,
  watched: Text? = none,
  kind: Kind = :ruling_out,
  shows_whole_votes: Bool = false,
}

Interests is Json

live chosen = storage.slot("interests", Interests {})

pub live few = @chosen.value.few
pub live kind = @chosen.value.kind

pub live precision = if @chosen.value.shows_whole_votes { Precision.whole } else { Precision.exact }

pub live watched =
  session.names.find_where(name => name == @chosen.value.watched).map(at => Candidate(at))

pub fn set_few(few: Few) { @chosen.set(Interests { ..@chosen.value, few }) }

pub fn set_kind(kind: Kind) { @chosen.set(Interests { ..@chosen.value, kind }) }

pub fn show_whole_votes(is_on: Bool) {
  @chosen.set(Interests { ..@chosen.value, shows_whole_votes: is_on })
}

// A number that's no candidate's stands for nobody in particular.
pub fn watch(candidate: Int) {
  @chosen.set(Interests { ..@chosen.value, watched: session.names.get(candidate) })
}
