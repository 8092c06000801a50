// The table itself, with its columns and the sum that shows they add up.
import ./columns { Columns }
import ./commands { Controls }
import ./commentary { heading }
import ./flight { FlyingParcel }
import ./interests
import ./round_track { RoundTrack }
import ./session
import ./tray { Tray }
import ./votes { brief, exact }

pub view CountingTable() {
  <section id="table" class="counting-table dark" aria-label="Counting table" tabindex="-1">
    <header>
      <h2>{heading(session.count, session.names)}</h2>
      <RoundTrack/>
      <Controls/>
    </header>
    <Columns/>
    <Tray/>
    <Ledger/>
    <FlyingParcel/>
  </section>
}

view Ledger() {
  (totals, precision) = (session.totals, interests.precision)
  shortfall = totals.shortfall(precision)

  <footer>
    <p class="legend">"Quota {brief(session.count.quota)}"</p>
    <p id="ledger">
      <b>{precision.write(totals.in_columns(precision))}</b> " in the columns + "
      <b>{precision.write(precision.round(totals.lost))}</b> " lost to rounding"
      if precision.exactly(totals.lost) is some(lost) { " (exactly " <b>{exact(lost)}</b> ")" }
      if shortfall != 0 {
        if shortfall > 0 { " + " } else { " − " }
        <b>{precision.write(shortfall.abs())}</b> " from whole-vote rounding"
      }
      " = " <b>{totals.cast.with_commas()}</b>
    </p>
  </footer>
}
