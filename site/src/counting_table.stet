// The table itself, with its columns and the sum that shows they add up.
import ./columns { Columns }
import ./session
import ./votes { brief, exact }

pub view CountingTable() {
  <section id="table" class="counting-table dark" aria-label="Counting table">
    <header>
      <h2>"Round {session.count.rounds.size}"</h2>
      <button disabled={session.count.is_over()} on.click={session.finish_round()}>
        "Finish round"
      </button>
    </header>
    <Columns/>
    <Ledger/>
  </section>
}

view Ledger() {
  totals = session.totals

  <footer>
    <p class="legend">"Quota {brief(session.count.quota)}"</p>
    <p id="ledger">
      <b>{exact(totals.in_columns())}</b> " in the columns + " <b>{exact(totals.lost)}</b>
      " lost to rounding = " <b>{totals.cast.with_commas()}</b>
    </p>
  </footer>
}
