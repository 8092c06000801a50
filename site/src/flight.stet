// Shows a parcel traveling to its column. The move has been made by then, so this is only for the
// eye.
import page { Rect }
import ./ballot_paper { BallotPaper }
import ./papers { Column }
import ./piles { Waiting }
import ./session

data Flight { waiting: Waiting, from: Rect, to: Rect }

var flight: Flight? = none

// Call this before the page is drawn again, while the parcel is still where it was held.
pub action launch(waiting: Waiting, column: Column) {
  restart if running

  @flight = flight_of(waiting, column)
  await sleep(450ms)
  @flight = none
}

fn flight_of(waiting: Waiting, column: Column) -> Flight? {
  from = page.rect(".ghost-parcel") else try page.rect(".parcel[aria-pressed=true]")
  Flight { waiting, from, to: try page.rect("#column-{column.place(session.names.size)}") }
}

pub view FlyingParcel() {
  Flight { waiting, from, to } = @flight else return

  <div
    key={waiting.parcel}
    class="flying"
    style.left="{from.x}px"
    style.top="{from.y}px"
    style.--across="{to.x + to.width / 2.0 - from.x - from.width / 2.0}px"
    style.--down="{to.y + to.height / 2.0 - from.y - from.height / 2.0}px"
    aria-hidden="true"
  >
    <BallotPaper waiting={waiting}/>
  </div>
}
