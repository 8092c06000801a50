// The front of the table. It spreads out the parcels that are waiting in a column, or else says how
// the latest round ended.
import icons { Icon }
import ./advice { warning }
import ./commentary { are_elected, outcome, papers_in_words, working }
import ./contest { Candidate }
import ./hand
import ./hues { hue_of }
import ./parcels { Parcels }
import ./race_chart { RaceChart }
import ./search
import ./session

pub view Tray() {
  live source = hand.in_hand?.parcel.from

  <div
    id="tray"
    class="tray tinted"
    class.open={@source is not none}
    style.--hue={hue_of(@source)}
    tabindex="-1"
  >
    if @source is some(source) { <Working source={source}/> <Parcels/> } else { <Interval/> }
    <div id="remark" role="status"><Remark/></div>
  </div>
}

view Working(source: Candidate) {
  papers = papers_in_words(session.totals.candidates[source].papers)
  parcels = hand.waiting.size.with_noun("parcel", "parcels")

  <p id="working">
    <b>"Still in {session.names[source]}'s column: {papers} in {parcels}. "</b>
    {working(session.count, session.names)}
  </p>
}

view Interval() {
  <div class="interval">
    <div class="words">
      <p id="outcome">{outcome(session.count, session.names)}</p>
      if session.count.is_over() { <Declaration/> } else { <Question/> }
      if warning(search.lookouts[session.count.rounds.size - 1]) is some(words) {
        <p id="warning"><Icon name={icons.flag}/>{words}</p>
      }
    </div>
    <RaceChart/>
  </div>
}

view Question() {
  <p class="question">"Whose papers move next?"</p>
  <p class="rule">
    "The largest surplus is shared first. If there's none, whoever has the fewest votes is"
    " eliminated. Choose a column above."
  </p>
}

view Declaration() {
  <p id="result" class="question">"{are_elected(session.count.winners(), session.names)}."</p>
  if session.count.rounds.size > 1 {
    <button on.click={hand.go_to(1)}><Icon name={icons.rotate_ccw}/> "Count it again"</button>
  }
}

view Remark() {
  if hand.remark is some(remark) {
    is_refusal = remark.refused_at is not none
    <p class="remark" class.refusal={is_refusal}>
      <Icon name={if is_refusal { icons.circle_x } else { icons.circle_check }}/>
      {remark.text}
    </p>
  } else if hand.in_hand is not none {
    <p class="remark prompt">
      <Icon name={icons.hand}/>
      "Drag each parcel to its next choice who's still continuing, or pick it and press that column."
    </p>
  }
}
