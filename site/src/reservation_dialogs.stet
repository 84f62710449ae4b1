// What's shown of one reservation, with the ways to rename or cancel it.
import avatar { Avatar }
import calls
import editing { Draft }
import ../../share/terms { Label }
import ../../src/dated
import ../../src/rotation
import ./dialogs { confirm_cancel }
import ./layout { Field }

pub view RotatingDetails(reservation: rotation.Reservation, on.done) {
  live slot = reservation.slot
  live decision = calls.deciding_on(reservation)
  var draft = Draft.of(reservation.label.title)

  <Holder label={reservation.label}/>
  if reservation.label.is_mine {
    <form
      class="rename"
      edits={edit @draft}
      key={@slot}
      on.submit={await Server.rotation.rename(@slot, form)}
    >
      <Field label="What's it for?" value={edit @draft} required/>
      <button>"Rename"</button>
    </form>
  }
  if reservation.label.may_cancel {
    <button
      class="cancel"
      on.click={
        if await confirm_cancel(
          reservation.label.title,
          "The period becomes free on every Day {@slot.cycle_day}.",
        ) {
          await Server.rotation.cancel(@decision.seen)
          await on.done()
        }
      }
    >
      "Cancel every Day {@slot.cycle_day}"
    </button>
  }
}

pub view DatedDetails(reservation: dated.Reservation, on.change_date, on.done) {
  live place = reservation.place
  live decision = calls.deciding_on(reservation)
  var draft = Draft.of(reservation.label.title)

  <Holder label={reservation.label}/>
  if reservation.label.is_mine {
    <form
      class="rename"
      edits={edit @draft}
      key={@place}
      on.submit={await Server.dated.rename(@place, form)}
    >
      <Field label="What's it for?" value={edit @draft} required/>
      <button>"Rename"</button>
    </form>
    <div><button on.click={on.change_date()}>"Change the date"</button></div>
  }
  if reservation.label.may_cancel {
    <button
      class="cancel"
      on.click={
        if await confirm_cancel(
          reservation.label.title,
          "This gives up period {@place.period} of that date.",
        ) {
          await Server.dated.cancel(@decision.seen)
          await on.done()
        }
      }
    >
      "Cancel this reservation"
    </button>
  }
}

view Holder(label: Label) {
  <p class="row"><Avatar name={label.holder}/>"Reserved by {label.holder}"</p>
}
