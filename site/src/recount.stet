// The whole count as it would go without some challenged papers.
import widgets/dialog
import ./advice { change_in_words, objection_in_words }
import ./challenges { Challenge, recount_with }
import ./commentary { are_elected, papers_in_words }
import ./count_sheet { CountSheet }
import ./rulings { Objection }
import ./session
import ./votes { brief }

pub view Recount(challenge: Challenge, on.close) {
  var objection: Objection? = none

  live recount = recount_with(session.contest, challenge.papers)
  live struck = challenge.papers.map(change => change_in_words(change, session.names))

  // Whoever opened the recount closes it when the rulings change.
  fn uphold() {
    @objection = session.uphold(challenge.papers)
    Window.scroll_into_view("table")
  }

  <dialog.Dialog class="recount" aria-labelledby="recount-title" on.close={on.close()}>
    <h2 id="recount-title">"The recount, with {papers_in_words(challenge.size())} ruled out"</h2>
    <p id="recount-summary">
      "Without {@struck.join(" and ")}, the quota is {brief(@recount.quota)}, and the count takes"
      " another turn after round {challenge.round}. "
      <b>"{are_elected(@recount.winners(), session.names)}."</b>
    </p>
    <CountSheet count={@recount} names={session.names} label="Recount sheet"/>
    if @objection is some(objection) {
      <p class="danger" role="alert">{objection_in_words(objection)}</p>
    }
    <footer>
      <button on.click={on.close()}>"Close"</button>
      <button class="primary" on.click={uphold()}>"Uphold"</button>
    </footer>
  </dialog.Dialog>
}
