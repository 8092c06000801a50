// The form's help on how to write ballots.

pub view Formats() {
  <div class="formats">
    <p>"Put one ranking on each line, with a number in front for several papers alike."</p>
    <pre>"12 x Ann > Bob > Cat\nBob, Ann"</pre>
    <p>"Put quotes round a name that holds a comma."</p>
    <pre>`"SMITH, Ann" > "JONES, Bob"`</pre>
    <p>"To catch misspelled names, list the candidates first."</p>
    <pre>"Candidates: Ann, Bob, Cat"</pre>
    <p>"Or paste a spreadsheet with names across the top and a paper in each row."</p>
    <pre>"Ann, Bob, Cat\n2,   1,   3"</pre>
  </div>
  <p class="formats">
    "A paper counts up to a skipped number or a tie, as in " <code>"Ann > Bob = Cat"</code>
    ". It's rejected if that leaves no first choice, or if its line begins "
    <code>"Rejected:"</code>
  </p>
}
