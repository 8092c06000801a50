// A practice table for counting ranked ballots.
import icons { Icon }
import widgets/tooltips
import ./commands
import ./count_sheet { SheetPanel }
import ./counting_table { CountingTable }
import ./editor { Editor }
import ./inspector { Inspector }
import ./rules { Rules }
import ./ruling_list { RulingList }
import ./session
import ./votes { brief }
import ./watch_list { WatchList }

view Page() {
  <main on.keydown={commands.press(event)}>
    <Masthead/>
    <CountingTable/>
    <div class="beside" tabindex="-1">
      if not session.ruled.rulings.is_empty() { <RulingList/> }
      <WatchList/>
    </div>
    <SheetPanel/>
    <Rules/>
    <Editor/>
    <Inspector/>
    <tooltips.Tooltips/>
  </main>
}

view Masthead() {
  <header class="masthead">
    <h1>"Preference Count " <span>"Practice Table"</span></h1>
    <p id="facts">
      <b>{session.entry.title}</b>
      " · {session.contest.seats.with_noun("seat", "seats")}"
      if session.rejected == 0 {
        " · {session.totals.cast.with_noun("paper", "papers")}"
      } else {
        " · {session.totals.cast.with_noun("valid paper", "valid papers")}"
        " · {session.rejected.with_commas()} rejected"
      }
      " · quota {brief(session.count.quota)}"
    </p>
    <div class="links">
      <a class="button ghost" href="#rules">"Rules"</a>
      <button class="primary" on.click={editor.open()}>
        <Icon name={icons.clipboard_paste}/> "Paste ballots"
      </button>
    </div>
    if session.has_stand_in {
      <p id="unread" class="danger">
        "The ballots saved as “{session.saved_entry.title}” can't be counted as they're written, so this"
        " is a sample. Press Paste ballots to mend them."
      </p>
    }
    if session.saved_rulings != session.ruled.rulings {
      <p id="unruled" class="danger">
        "The saved rulings don't fit these ballots, so this count has none."
      </p>
    }
  </header>
}
