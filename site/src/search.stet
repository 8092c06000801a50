// Runs the search for challenges. A large contest needs thousands of recounts, so it goes in slices
// and the table can be used meanwhile.
import ./challenges { Challenge, shortlist, try_challenge }
import ./interests
import ./session
import ./trials { trials }

// A recount looks at each ranking about once for each candidate. This many looks take about a
// frame.
const looks_in_a_slice = 100_000

// The best so far. A search can find thousands, and the list is worked out again for each one.
var found = List<Challenge>()

// The challenge whose recount is open. It stays, even if a better one takes its place in the list.
pub var opened: Challenge? = none

// How far the search has got, until it ends.
pub var percent_done: Int? = none

pub live lookouts = challenges.lookouts(session.complete, @found)

pub fn open_recount(take challenge: Challenge?) { @opened = challenge }

// A task restarts before the page is drawn again, so nothing shows from an earlier search.
task find_challenges {
  restart on session.ruled, interests.kind, interests.few

  (@found, @opened) = ([], none)
  proposed = trials(session.contest, session.ruled.free, interests.kind, interests.few)
  rankings = session.contest.ballots.size + session.contest.rejected.size
  slice = max(looks_in_a_slice / (rankings * session.names.size), 1)
  for at, changes in proposed {
    if try_challenge(session.contest, session.complete, changes) is some(challenge) {
      @found = shortlist(session.complete, @found + [challenge])
    }

    if (at + 1) % slice == 0 {
      @percent_done = 100 * at / proposed.size
      await sleep(1ms)
    }
  }

  @percent_done = none
}
