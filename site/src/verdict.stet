// What the form says of its ballots: whom they're for, or why they can't be counted.
import ./commentary { in_series, papers_in_words }
import ./entry { Obstacle }
import ./mistakes { explain }
import ./reading { Reading }

const most_problems_shown = 4

pub view Verdict(reading: Reading, obstacle: Obstacle?, file_problem: Text?) {
  problems = reading.problems

  <div id="verdict" role="status">
    if file_problem is some(words) { <p class="danger">{words}</p> }
    for problem in problems.first_items(most_problems_shown) key problem.line {
      <p class="danger">"Line {problem.line}: {explain(problem.mistake)}"</p>
    }
    match obstacle {
      none => <p class="success">
        "{papers_read(reading)} for {reading.names.size} candidates: {in_series(reading.names)}."
      </p>
      some(:unread_lines) => if problems.size > most_problems_shown {
        <p class="danger">
          "And {(problems.size - most_problems_shown).with_noun("more line", "more lines")}."
        </p>
      }
      some(:no_papers) => <p>"Paste some ballots to count."</p>
      some(:all_rejected) => <p class="danger">
        "There are {papers_read(reading)}. A count needs a valid paper."
      </p>
      some(:one_candidate) => <p class="danger">"A contest needs at least two candidates."</p>
      some(:seats(most)) => <p class="danger">
        "There has to be at least 1 seat, and fewer seats than the {most + 1} candidates."
      </p>
    }
  </div>
}

fn papers_read(reading: Reading) -> Text {
  valid = reading.ballots.sum(ballot => ballot.papers)
  rejected = reading.rejected.values().sum()
  if reading.cut_short == 0 and rejected == 0 { return papers_in_words(valid) }
  "{valid.with_noun("valid paper", "valid papers")} ({reading.cut_short.with_commas()} cut short)"
    + " and {rejected.with_commas()} rejected"
}
