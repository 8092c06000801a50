// The challenges that a person has upheld, and what they've done to the result.
import ./advice { change_in_words, change_of_winners, demand, objection_in_words }
import ./count { Count }
import ./difference { Difference }
import ./rulings { Objection, Ruling }
import ./session

pub view RulingList() {
  live with_none = Count.complete(session.as_cast)
  live effect = change_of_winners(Difference(@with_none, session.complete), session.names)

  <section id="rulings" aria-labelledby="rulings-title">
    <h2 id="rulings-title">"Your rulings"</h2>
    <p id="rulings-effect">
      "Compared with no rulings, {@effect else "the winners are the same"}."
    </p>
    <ol>
      for at, ruling in session.ruled.rulings key at { <RulingCard at={at} ruling={ruling}/> }
    </ol>
  </section>
}

view RulingCard(at: Size, ruling: Ruling) {
  var objection: Objection? = none

  task forget_objection {
    restart on session.ruled

    @objection = none
  }

  // The second half of a double click would land on the next ruling.
  fn withdraw(clicks: Int) {
    if clicks < 2 { @objection = session.withdraw(at) }
  }

  <li>
    <p class="ruling">
      <b>"{demand(ruling)}: "</b>
      {ruling.map(change => change_in_words(change, session.names)).join(" and ")}
    </p>
    <button
      class="small"
      aria-label="Withdraw ruling {at + 1}"
      on.click={withdraw(event.click_count)}
    >
      "Withdraw"
    </button>
    if @objection is some(objection) {
      <p class="danger" role="alert">{objection_in_words(objection)}</p>
    }
  </li>
}
