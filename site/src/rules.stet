// The rules of the count, as the page prints them. plain.tests follows these words in its plain
// count.
import ./interests
import ./session
import ./votes { brief }

pub view Rules() {
  papers = session.totals.cast.with_commas()

  <section id="rules" aria-labelledby="rules-title">
    <h2 id="rules-title">"The rules at this table"</h2>
    <ol>
      <Rule title="Quota">
        "Divide the valid papers by one more than the seats, drop any fraction, and add one. Here, "
        <span id="quota-sum">
          "{papers} ÷ {session.contest.seats + 1} gives a quota of {brief(session.count.quota)}"
        </span>
        "."
      </Rule>
      <Rule title="Election">
        "Each valid paper starts with its first choice, and is worth one vote. At the end of a round, everyone"
        " who has a quota is elected."
      </Rule>
      <Rule title="Surplus">
        "The largest surplus moves first. The winner keeps a quota, and all their papers move on, each at"
        " its value × surplus ÷ the winner's total. A winner with exactly a quota keeps their papers."
      </Rule>
      <Rule title="Elimination">
        "If there's no surplus, whoever has the fewest votes is out. Their papers move on at the value"
        " they have."
      </Rule>
      <Rule title="Next choice">
        "A paper goes to its highest choice who is continuing, which means neither elected nor"
        " eliminated. If it has none, it's exhausted."
      </Rule>
      <Rule title="Rounding">
        "A paper's value is rounded down to three decimal places. What that loses is shown, so each round"
        " adds up to the number of valid papers."
        if interests.precision == :whole {
          " Totals are shown to the nearest whole vote, but the count goes by the exact ones. If whole"
          " votes don't add up, the difference is shown as whole-vote rounding."
        }
      </Rule>
      <Rule title="Ties">
        "Whoever had more votes in the latest round that parted them is ahead. If none did, whoever is"
        " listed first is ahead, where a real count would draw lots."
      </Rule>
      <Rule title="The end">
        "The count stops when every seat is filled. If a round ends with only as many continuing"
        " candidates as empty seats, they're all elected."
      </Rule>
      <Rule title="Doubtful papers">
        "A paper counts up to its first skipped or repeated number. With no first choice, it's rejected."
        " A rejected paper has no value, and no parcel goes to that column."
      </Rule>
    </ol>
    <p>
      "These rules are simplified for practice. A real election's own rules may give another result."
    </p>
  </section>
}

view Rule(title: Str, children: view()) {
  <li><b>{title}</b> children()</li>
}
