// The columns on the table: one for each candidate, one for exhausted papers, and one for any that
// are rejected.
import icons { Icon }
import ./commentary { papers_in_words }
import ./hand
import ./hues { hue_of }
import ./inspector { inspect }
import ./interests
import ./lettering { widest_word }
import ./papers { Column, Standing }
import ./piles { Pile, piles_in }
import ./session
import ./votes { Thousandths, brief, exact }

// A thinner pile has no room for its figures, and leaves them to its tooltip.
const least_labeled_percent = 8.0

// With more candidates or longer words the columns wrap, and are made shorter to leave the tray in
// sight.
const most_in_a_row = 9
const most_ems_in_a_row = 66.0

pub view Columns() {
  live word = widest_word(session.names)
  live ems = @word * F64(session.names.size + 1)

  <div
    class="columns-of-papers"
    class.crowded={session.names.size > most_in_a_row or @ems > most_ems_in_a_row}
    style.--word={@word}
    style.--digits={exact(session.tallest).size}
  >
    for candidate, _ in session.names key candidate {
      <PaperColumn column={:candidate(candidate)}/>
    }
    <div class="last-place" style.--columns={if session.rejected > 0 { 2 } else { 1 }}>
      <div class="set-aside">
        <PaperColumn column={:exhausted}/>
        if session.rejected > 0 { <PaperColumn column={:rejected}/> }
      </div>
    </div>
  </div>
}

view PaperColumn(column: Column) {
  live owner = column.owner()
  live standing = @owner.map(candidate => session.count.board.standings[candidate])
  live tally = session.totals.at(column)
  live is_source = @owner is not none and @owner == hand.in_hand?.parcel.from
  live name = column.name(session.names)

  // The second half of a double click would land on the next parcel, or on the next round.
  fn press(clicks: Int) {
    if clicks < 2 { hand.press(column) }
  }

  // allow(a11y): The keyboard has the button inside, whose click bubbles up to here.
  <section
    id="column-{column.place(session.names.size)}"
    class="column tinted"
    class.neutral={@owner is none}
    class.out={@standing == :eliminated}
    class.source={@is_source}
    class.watched={@owner is not none and @owner == interests.watched}
    class.aimed={hand.aimed == column}
    class.refused={hand.remark?.refused_at == column}
    style.--hue={hue_of(@owner)}
    aria-label={@name}
    on.click={press(event.click_count)}
  >
    <header>
      <h3 title={@name}>{@name}</h3>
      <StandingLine column={column} standing={@standing}/>
    </header>
    <Stack column={column} kept={@standing?.kept() else 0}/>
    if @tally is some(tally) {
      <p class="votes">{interests.precision.write(interests.precision.round(tally.votes))}</p>
    } else {
      <p class="no-votes" aria-hidden="true">"–"</p>
    }
    <PaperCount column={column} papers={@tally?.papers else session.rejected}/>
    <div class="action">
      if not @is_source and column != :rejected { <ColumnButton column={column}/> }
    </div>
  </section>
}

view PaperCount(column: Column, papers: Size) {
  fn open(click: PointerEvent) {
    // Looking at a column's papers isn't a press on the column.
    click.stop_propagation()
    inspect(column)
  }

  words = papers_in_words(papers)

  <p class="papers">
    if papers == 0 {
      {words}
    } else {
      <button
        class="link"
        aria-label="{words} with {column.name(session.names)}"
        on.click={open(event)}
      >
        {words}
      </button>
    }
  </p>
}

// It says what a press on the column will do, and lets the keyboard make one.
view ColumnButton(column: Column) {
  name = column.name(session.names)

  if hand.in_hand is not none {
    <button class="move" aria-label="Carry to {name}">"Put here"</button>
  } else if column.owner() is some(owner) and session.count.step_by(owner) is some(step) {
    if step is :share(_) {
      <button class="move" aria-label="Share {name}'s surplus">"Share"</button>
    } else {
      <button class="move" aria-label="Eliminate {name}">"Eliminate"</button>
    }
  }
}

view StandingLine(column: Column, standing: Standing?) {
  <p class="standing" class.seated={standing?.has_seat() else false}>
    match standing {
      none => if column == :rejected { "No value" } else { "No choices left" }
      some(:continuing) => if session.count.is_over() { "Not elected" } else { "Continuing" }
      some(:eliminated) => "Eliminated"
      else => { <Icon name={icons.award}/> "Elected" }
    }
  </p>
}

// The column's value, drawn to the same scale as the others.
view Stack(column: Column, kept: Thousandths) {
  live owner = column.owner()

  <div class="stack-of-piles" aria-hidden="true">
    if kept > 0 {
      <div class="pile kept" style.height="{percent(kept)}%">
        <span>"Keeps {brief(kept)}"</span>
      </div>
    }
    for pile in piles_in(session.count, column) key (pile.sender, pile.value) {
      <div
        class="pile tinted"
        style.--hue={hue_of(if pile.sender is none { @owner } else { pile.sender })}
        style.height="{percent(pile.worth())}%"
        data-tip={origin(pile)}
      >
        if percent(pile.worth()) >= least_labeled_percent {
          <span>"{pile.papers.with_commas()} × {brief(pile.value)}"</span>
        }
      </div>
    }
    if @owner is not none {
      <div class="quota" style.bottom="{percent(session.count.quota)}%"></div>
    }
  </div>
}

fn percent(votes: Thousandths) -> F64 { 100.0 * F64(votes) / F64(session.tallest) }

fn origin(pile: Pile) -> Text {
  papers = "{papers_in_words(pile.papers)} at {exact(pile.value)}"
  if pile.sender is some(sender) {
    "{papers}, from {session.names[sender]}"
  } else {
    "{papers}, first choices"
  }
}
