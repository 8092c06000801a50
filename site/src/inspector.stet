// A look through all the papers in one column, any of which can be challenged.
import fields
import extra/data_table { DataTable }
import widgets/dialog
import ./advice { as_marked, ranking_in_words }
import ./challenge_form { ChallengeForm }
import ./commentary { papers_in_words }
import ./contest { Paper }
import ./papers { Column }
import ./session
import ./votes { exact, in_words }

data Row { id: Int, paper: Paper, marks: Text, papers: Int, value: Int, round: Int? }
Row is fields.Fields

var inspected: Column? = none

pub fn inspect(column: Column) { @inspected = column }

// A ruling, or another tab, may put different papers on the table.
task close_on_new_contest {
  restart on session.ruled

  @inspected = none
}

pub view Inspector() {
  if @inspected is some(column) { <Papers column={column}/> }
}

view Papers(column: Column) {
  var challenged: Paper? = none

  live rows = rows_in(column)
  live is_rejected = column == :rejected
  live columns = [
    data_table.column("marks", if @is_rejected { "Marks" } else { "Choices" }, cell_class: "wrap"),
    data_table.column("papers", "Papers", searchable: false),
    data_table.column("value", "Value of each", hidden: @is_rejected, searchable: false),
    data_table.column("round", "Came in round", hidden: @is_rejected, searchable: false),
    data_table.actions_column("Challenge", width: 120),
  ]
  live table = data_table.table(@rows, row => "{row.id}", @columns, default_sort: "-papers")

  <dialog.Dialog class="inspector" aria-labelledby="inspector-title" on.close={@inspected = none}>
    <h2 id="inspector-title">
      "{column.name(session.names)}: {papers_in_words(@rows.sum(row => row.papers))},"
      if @is_rejected {
        " with no value"
      } else {
        " worth {in_words(@rows.sum(row => row.papers * row.value))}"
      }
    </h2>
    if @challenged is some(paper) {
      <ChallengeForm paper={paper} on.back={@challenged = none}/>
    } else {
      <data_table.Search table={@table} label="Find a ranking"/>
      <data_table.Table table={@table} label="Papers">
        view cell(row, field) {
          match field {
            "value" => "{exact(row.value)}"
            "actions" => <button
              class="small"
              aria-label="Challenge {row.marks}"
              on.click={@challenged = row.paper}
            >
              "Challenge"
            </button>
            else => "{@table.cell_text(row, field)}"
          }
        }
      </data_table.Table>
      <data_table.Footer table={@table}/>
      <footer><button on.click={@inspected = none}>"Close"</button></footer>
    }
  </dialog.Dialog>
}

fn rows_in(column: Column) -> List<Row> {
  var rows = List<Row>()
  if column == :rejected {
    for marks, papers in session.contest.rejected {
      rows.push(Row {
        id: rows.size,
        paper: :rejected(marks),
        marks: as_marked(marks, session.names),
        papers,
        value: 0,
        round: none,
      })
    }
  }

  for bundle in session.count.board.bundles {
    if bundle.column != column { continue }
    rows.push(Row {
      id: rows.size,
      paper: :valid(bundle.ranking),
      marks: ranking_in_words(bundle.ranking, session.names),
      papers: bundle.papers,
      value: bundle.value,
      round: session.count.round_of_arrival(bundle.sender),
    })
  }

  rows
}
