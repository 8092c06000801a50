// The count sheet, which has each round's totals side by side.
import icons { Icon }
import extra/data_table
import ./count { Count }
import ./hues { hue_of }
import ./interests
import ./session
import ./sheet { Figure, Row, caption, rows_of, signed }
import ./votes { Precision, exact }

// The longest sheet fits on one page of this size.
const whole_sheet = data_table.Query { page_size: 50 }

// It's further than any sheet can scroll.
const far_right = 1_000_000

// The sheet of the count that's on the table, which keeps its latest round in view.
pub view SheetPanel() {
  task show_latest_round {
    restart on session.count.rounds, interests.precision

    await next_draw()
    loop {
      Window.scroll("sheet-rounds", far_right, 0)
      width = Window.size().0
      while Window.size().0 == width { await Window.wait_for(["resize"]) }
    }
  }

  <section id="sheet" aria-labelledby="sheet-title">
    <header>
      <h2 id="sheet-title">"Count sheet"</h2>
      <label>
        <input
          type="checkbox"
          role="switch"
          checked={interests.precision == :whole}
          on.change={interests.show_whole_votes(checked)}
        />
        "Whole votes"
      </label>
    </header>
    <CountSheet
      id="sheet-rounds"
      count={session.count}
      names={session.names}
      precision={interests.precision}
      label="Count sheet"
    />
  </section>
}

pub view CountSheet(count: Count, names: List<Text>, precision: Precision, label: Str, ...div) {
  live columns = [data_table.column("label", "Round", sortable: false)] + List.filled_by(
    count.rounds.size,
    at => data_table.column(
      "{at}",
      "{at + 1}. {caption(count, at + 1, names)}",
      numeric: true,
      has_data: false,
    ),
  )
  live table =
    data_table.table(rows_of(count, names, precision), row => "{row.place}", @columns, whole_sheet)

  <div class="count-sheet">
    <data_table.Table table={@table} label={label} cards={false} class="pin-first" ...>
      view cell(row, field) {
        if field.to_int() is some(at) {
          if row.figures.get(at) is some(figure) {
            <Amount figure={figure} precision={precision}/>
          }
        } else {
          <Label row={row}/>
        }
      }
    </data_table.Table>
  </div>
}

view Label(row: Row) {
  <span
    class="line-label tinted"
    class.candidate={row.candidate is not none}
    style.--hue={hue_of(row.candidate)}
  >
    {row.label}
  </span>
}

view Amount(figure: Figure, precision: Precision) {
  <span class="figure" class.nothing={figure.votes == 0} data-mark={figure.mark}>
    if figure.change != 0 {
      <small class="change">{signed(figure.change, precision)}</small> " "
    }
    <span class="amount">
      match figure.mark {
        some(:elected) => <Icon name={icons.award} role="img" aria-label="Elected"/>
        some(:last) => <Icon name={icons.x} role="img" aria-label="Eliminated"/>
        none => {}
      }
      {precision.write(figure.votes)}
    </span>
    if figure.exactly is some(amount) {
      " " <small class="exactly">"exactly {exact(amount)}"</small>
    }
  </span>
}
