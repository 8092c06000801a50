// The table itself, with its columns and the sum that shows they add up.
import ./columns { Columns }
import ./commands { Controls }
import ./commentary { heading }
import ./flight { FlyingParcel }
import ./round_track { RoundTrack }
import ./session
import ./tray { Tray }
import ./votes { brief, exact }

pub view CountingTable() {
  <section id="table" class="counting-table dark" aria-label="Counting table" tabindex="-1">
    <header>
      <h2>{heading(session.count, session.names)}</h2>
      <RoundTrack/>
      <Controls/>
    </header>
    <Columns/>
    <Tray/>
    <Ledger/>
    <FlyingParcel/>
  </section>
}

view Ledger() {
  totals = session.totals

  <footer>
    <p class="legend">"Quota {brief(session.count.quota)}"</p>
    <p id="ledger">
      <b>{exact(totals.in_columns())}</b> " in the columns + " <b>{exact(totals.lost)}</b>
      " lost to rounding = " <b>{totals.cast.with_commas()}</b>
    </p>
  </footer>
}
