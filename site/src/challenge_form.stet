// A person's own challenge to some papers that are marked alike.
import icons { Icon }
import extra/sortable { Sortable }
import ./advice { objection_in_words, paper_in_words }
import ./changes { Change, ruled_out }
import ./commentary { papers_in_words }
import ./contest { Ballot, Candidate, Paper, Papers }
import ./preferences { up_to_break }
import ./recount { Recount }
import ./session

pub view ChallengeForm(paper: Paper, on.back) {
  var number: Int? = 1
  var is_reread = false
  var ranking = starting_ranking(paper)
  var refusal: Text? = none
  var asked: Change? = none

  live free = session.ruled.free.number_of(paper)

  task forget_refusal {
    restart on @number, @is_reread, @ranking

    @refusal = none
  }

  fn ask() {
    if (@number else 0) < 1 {
      @refusal = "Give a number of papers, from 1 up."
      return
    }

    papers = Papers.of(@number else 0) else {
      @refusal = objection_in_words(:too_few(@free))
      return
    }

    change = if paper is :valid(read_as) and not @is_reread {
      ruled_out(Ballot { ranking: read_as, papers })
    } else {
      Change { papers, from: paper, to: :valid(@ranking) }
    }

    @refusal = session.objection_to_upholding([change]).map(objection_in_words)
    if @refusal is none { @asked = change }
  }

  <form on.submit={ask()}>
    <h3>"Challenge papers marked " <b>{paper_in_words(paper, session.names)}</b></h3>
    <label>
      "Number of papers"
      <input
        aria-label="Number of papers"
        aria-describedby="free"
        inputmode="numeric"
        value={edit @number}
        autofocus
      />
      <small id="free">
        "Of {papers_in_words(session.contest.number_of(paper))}, {@free.with_noun("has", "have")} no ruling."
      </small>
    </label>
    if paper is :valid(_) {
      <div class="segmented" role="group" aria-label="What to ask for">
        <button type="button" aria-pressed={not @is_reread} on.click={@is_reread = false}>
          "Rule out"
        </button>
        <button type="button" aria-pressed={@is_reread} on.click={@is_reread = true}>
          "Reread"
        </button>
      </div>
      if @is_reread {
        <RankingField label="Read them as" ranking={edit @ranking}/>
      }
    } else {
      <RankingField label="Admit them as" ranking={edit @ranking}/>
    }
    if @refusal is some(words) { <p class="danger" role="alert">{words}</p> }
    <footer>
      <button type="button" on.click={on.back()}>"Back to the list"</button>
      <button class="primary">"Show the recount"</button>
    </footer>
  </form>
  if @asked is some(change) { <Recount changes={[change]} on.close={@asked = none}/> }
}

fn starting_ranking(paper: Paper) -> List<Candidate> {
  match paper {
    :valid(ranking) => ranking
    :rejected(marks) => up_to_break(marks)
  }
}

view RankingField(label: Str, edit ranking: List<Candidate>) {
  live choices = @ranking.map(candidate => (candidate, session.names[candidate]))

  <fieldset tabindex="-1">
    <legend>{label}</legend>
    <Sortable
      class="ranking"
      items={@choices}
      id={choice => choice.0}
      name={choice => choice.1}
      label="Choices, from the first"
      on.move={value.apply(edit @ranking, candidate => candidate)}
    >
      view row(choice) {
        <span class="choice">
          if @ranking.find(choice.0) is some(at) { "{at + 1}. " }
          {choice.1}
        </span>
        <button
          type="button"
          class="icon ghost small"
          aria-label="Remove {choice.1}"
          on.click={@ranking.retain(it => it != choice.0)}
        >
          <Icon name={icons.x}/>
        </button>
      }
    </Sortable>
    <div class="others">
      for candidate, name in session.names key candidate {
        if @ranking.has(candidate) { continue }
        <button
          type="button"
          class="small"
          aria-label="Add {name}"
          on.click={@ranking.push(candidate)}
        >
          <Icon name={icons.plus}/> {name}
        </button>
      }
    </div>
  </fieldset>
}
