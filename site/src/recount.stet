// The whole count as it would go if a challenge were upheld.
import widgets/dialog
import ./advice { change_in_words, comparison, demand, objection_in_words }
import ./challenges { challenge_from, recount_with }
import ./commentary { are_elected }
import ./count_sheet { CountSheet }
import ./interests
import ./rulings { Objection, Ruling }
import ./session
import ./votes { brief }

// Whoever draws this has to stop when the contest or its rulings change, as they do on upholding.
pub view Recount(changes: Ruling, on.close) {
  var objection: Objection? = none

  live recount = recount_with(session.contest, changes)
  live turn = challenge_from(session.complete, @recount, changes)?.round
  live asked = changes.map(change => change_in_words(change, session.names))
  live opening = if changes.all(change => change.to is :rejected(_)) { "Without" } else { "With" }

  fn uphold() {
    @objection = session.uphold(changes)
    Window.scroll_into_view("table")
  }

  <dialog.Dialog class="recount" aria-labelledby="recount-title" on.close={on.close()}>
    <h2 id="recount-title">"The recount, with {demand(changes)}"</h2>
    <p id="recount-summary">
      "{@opening} {@asked.join(" and ")}, the quota is {brief(@recount.quota)}"
      if @turn is some(round) { ", and the count takes another turn after round {round}" }
      ". "
      <b>"{are_elected(@recount.winners(), session.names)}."</b>
    </p>
    <p id="recount-changes">{comparison(session.complete, @recount, session.names)}</p>
    <CountSheet
      count={@recount}
      names={session.names}
      precision={interests.precision}
      label="Recount sheet"
    />
    if @objection is some(objection) {
      <p class="danger" role="alert">{objection_in_words(objection)}</p>
    }
    <footer>
      <button on.click={on.close()}>"Close"</button>
      <button class="primary" on.click={uphold()}>"Uphold"</button>
    </footer>
  </dialog.Dialog>
}
