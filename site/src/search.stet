// Runs the search for challenges. A large contest needs thousands of recounts, so it goes in slices
// and the table can be used meanwhile.
import ./challenges { Challenge, try_challenge }
import ./session
import ./trials { trials }

// A recount looks at each ranking about once for each candidate. This many looks take about a
// frame.
const looks_in_a_slice = 100_000

var found = List<Challenge>()

// How far the search has got, until it ends.
pub var percent_done: Int? = none

pub live lookouts = challenges.lookouts(session.complete, @found)

task find_challenges {
  restart on session.contest, session.few

  @found = []
  proposed = trials(session.contest, session.few)
  slice = max(looks_in_a_slice / (session.contest.ballots.size * session.names.size), 1)
  var so_far = List<Challenge>()
  for at, papers in proposed {
    if try_challenge(session.contest, session.complete, papers) is some(challenge) {
      so_far.push(challenge)
    }

    if (at + 1) % slice == 0 {
      @percent_done = 100 * at / proposed.size
      await sleep(1ms)
    }
  }

  (@found, @percent_done) = (so_far, none)
}
