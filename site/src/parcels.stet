// The parcels in the tray, and the dragging of one to a column.
import browser
import page
import extra/sortable/dragging { Point }
import ./ballot_paper { BallotPaper, describe }
import ./board { Parcel }
import ./hand
import ./papers { Column }
import ./piles { Waiting }
import ./session

pub view Parcels() {
  var dragged: Parcel? = none

  live drag = dragging.drag<Parcel>(
    on.lift: lift(value),
    on.follow: aim(),
    on.drop: put_down(),
    on.cancel: let_go(),
  )

  // A key or another tab may take the parcel away in the middle of a drag.
  live held = hand.waiting.first_where(waiting => waiting.parcel == @dragged)

  fn lift(parcel: Parcel) {
    @dragged = parcel
    hand.pick(parcel)
  }

  fn aim() { hand.aim_at(column_at(@drag.pointer)) }

  fn put_down() {
    if @held is some(held) and column_at(@drag.pointer) is some(column) { hand.carry(held, column) }
    let_go()
  }

  fn let_go() {
    @dragged = none
    hand.aim_at(none)
  }

  task abandon_on_escape {
    run while @drag.is_lifted

    await Window.wait_for_key("Escape")
    let_go()
    @drag.stop()
  }

  // On a small screen the right column may be out of sight when the drag begins.
  task follow_edges {
    run while @drag.is_lifted

    on_exit(() => hand.aim_at(none))
    var last_frame = await Window.next_frame()
    loop {
      now = await Window.next_frame()
      @drag.scroll_near_edges(document.body, now - last_frame)
      aim()
      last_frame = now
    }
  }

  <div
    class="parcels"
    role="group"
    aria-label="Parcels to carry"
    on.touchmove={if @drag.is_lifted { event.prevent_default() }}
  >
    for waiting in hand.waiting key waiting.parcel {
      <ParcelButton
        waiting={waiting}
        class.lifted={waiting.parcel == @dragged}
        on.pointerdown={@drag.begin(waiting.parcel, event.handle)}
      />
    }
  </div>
  if @held is some(held) {
    <div
      class="ghost-parcel"
      style.left="{@drag.pointer.x}px"
      style.top="{@drag.pointer.y}px"
      aria-hidden="true"
    >
      <BallotPaper waiting={held}/>
    </div>
  }
}

view ParcelButton(waiting: Waiting, ...button) {
  live is_in_hand = hand.in_hand?.parcel == waiting.parcel

  <button
    class="parcel plain"
    aria-label={describe(waiting)}
    aria-pressed={@is_in_hand}
    on.click={hand.pick(waiting.parcel)}
    ...
  >
    <BallotPaper
      waiting={waiting}
      shows_hint={@is_in_hand and hand.remark?.refused_at is not none}
    />
  </button>
}

fn column_at(point: Point) -> Column? {
  candidates = session.names.size
  for column in List.filled_by(candidates, at => Column.candidate(at)) + [:exhausted, :rejected] {
    box = page.rect("#column-{column.place(candidates)}") else continue
    if box.x <= point.x <= box.x + box.width and box.y <= point.y <= box.y + box.height {
      return column
    }
  }

  none
}
