// A button for the end of each round, with a flag on those that are close.
import ./challenges { Lookout }
import ./hand
import ./interests
import ./search
import ./session

pub view RoundTrack() {
  <div class="round-track" role="group" aria-label="Rounds">
    for lookout in search.lookouts { <RoundButton lookout={lookout}/> }
  </div>
}

view RoundButton(lookout: Lookout) {
  round = lookout.round
  done = session.count.rounds.size
  current = if session.count.is_carrying() { done + 1 } else { done }
  is_close = lookout.is_close(interests.few)

  <button
    class.done={round <= done}
    class.close={is_close}
    class.seat={lookout.changes_seat()}
    aria-current={round == current}
    aria-label="Go to the end of round {round}"
    data-tip={if is_close { "End of round {round}, a close one" } else { "End of round {round}" }}
    on.click={hand.go_to(round)}
  >
    "{round}"
  </button>
}
