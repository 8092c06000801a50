// The list of rounds where a few challenged papers could matter.
import icons { Icon }
import ./advice { change_in_words, consequence, demand, margin_in_words, stake_of }
import ./challenges { Challenge, Lookout }
import ./commentary { papers_in_words }
import ./hand
import ./interests
import ./kinds { Kind }
import ./recount { Recount }
import ./search
import ./session
import ./trials { Few, all_tried_up_to, different_rankings, max_few }

pub view WatchList() {
  live close = search.lookouts.filter(lookout => lookout.is_close(interests.few))
  live tries_each = different_rankings(session.ruled.free) <= all_tried_up_to

  <aside class="watch-list" aria-labelledby="watch-title">
    <h2 id="watch-title">"Where to look"</h2>
    <Settings/>
    if search.percent_done is some(percent) {
      <label>
        "Still looking. Recounting for each set of papers…"
        <progress max="100" value={percent}></progress>
      </label>
    } else if @close.is_empty() {
      <p class="all-clear">
        "Every margin is wider than {interests.few.with_noun("vote", "votes")}, and no challenge that was"
        " tried changed the order of elimination or the winners."
      </p>
    }
    <ol>
      for lookout in @close { <CloseRound lookout={lookout}/> }
    </ol>
    <p class="small-print">
      "Each challenge is checked by a full recount. The search tries the papers that would close"
      " each margin, and some of each candidate's first choices"
      if @tries_each {
        ". It also tries each ranking by itself"
      } else {
        ". There are too many rankings here to try each one"
      }
      ". Another mix of papers could matter too."
      if not session.ruled.rulings.is_empty() { " Papers that have a ruling are left out." }
      " To make a challenge of your own, press the number of papers under any column."
    </p>
    if search.opened is some(challenge) {
      <Recount changes={challenge.changes} on.close={search.open_recount(none)}/>
    }
  </aside>
}

table label_of(kind: Kind) -> Str {
  :ruling_out => "Ruling papers out"
  :rereading  => "Rereading, first two choices swapped"
  :admitting  => "Admitting rejected papers"
}

view Settings() {
  <div class="settings">
    <label>
      "I'm watching for"
      <select value={interests.watched else -1} on.change={interests.watch(value)}>
        <option value="-1">"Everyone"</option>
        for candidate, name in session.names key candidate {
          <option value="{candidate}">{name}</option>
        }
      </select>
    </label>
    <label>
      "Challenging up to"
      <select
        value={Int(interests.few)}
        on.change={if Few.of(value) is some(few) { interests.set_few(few) }}
      >
        for few in 1..=max_few { <option value="{few}">{papers_in_words(few)}</option> }
      </select>
    </label>
    <label class="kind">
      "Kind of challenge"
      <select value={interests.kind} on.change={interests.set_kind(value)}>
        for kind in Kind.all { <option value={kind.name}>{label_of(kind)}</option> }
      </select>
    </label>
  </div>
}

view CloseRound(lookout: Lookout) {
  <li
    class="close-round"
    class.seat={lookout.changes_seat()}
    class.order={not lookout.challenges.is_empty()}
  >
    <header>
      <h3>
        <button class="link" on.click={hand.go_to(lookout.round)}>
          "End of round {lookout.round}"
        </button>
      </h3>
      if lookout.changes_seat() {
        <span class="badge danger">"A seat at stake"</span>
      } else if lookout.challenges.is_empty() {
        <span class="badge">"Narrow"</span>
      } else {
        <span class="badge warning">"Order at stake"</span>
      }
    </header>
    if lookout.margin is some(margin) and lookout.gap is some(gap) {
      <p class="margin">{margin_in_words(margin, gap, session.names)}</p>
    }
    for at, challenge in lookout.challenges key at { <Suggestion challenge={challenge}/> }
    if lookout.challenges.is_empty() and search.percent_done is none {
      <p class="harmless">"No challenge was found that turns the count here."</p>
    }
  </li>
}

view Suggestion(challenge: Challenge) {
  which = if interests.kind == :ruling_out {
    "without {papers_in_words(challenge.size())}"
  } else {
    "with {demand(challenge.changes)}"
  }

  <div class="challenge">
    <p>
      <b>"With {demand(challenge.changes)}: "</b>
      {consequence(challenge, session.names)}
    </p>
    <ul class="struck-papers">
      for at, change in challenge.changes key at {
        <li>{change_in_words(change, session.names)}</li>
      }
    </ul>
    if interests.watched is some(watched) and stake_of(watched, challenge) is some(stake) {
      <p class="stake" class.success={stake.is_welcome} class.danger={not stake.is_welcome}>
        <Icon name={icons.eye}/> "{session.names[watched]} {stake.words}."
      </p>
    }
    <button
      class="link"
      aria-label="See the recount {which}, for round {challenge.round}"
      on.click={search.open_recount(challenge)}
    >
      "See the recount"
    </button>
  </div>
}
