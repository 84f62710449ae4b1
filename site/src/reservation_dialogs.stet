// What's shown of one reservation, with the ways to rename or cancel it.
import avatar { Avatar }
import calls { Edit, Seen }
import editing { Draft }
import ../../share/terms { Label, Title }
import ../../src/dated
import ../../src/rotation
import ./dialogs { confirm_cancel }
import ./layout { Field }

pub view RotatingDetails(reservation: rotation.Reservation, on.done) {
  live slot = reservation.slot

  <Details
    id={@slot}
    reservation={reservation}
    label={reservation.label}
    cancel_button="Cancel every Day {@slot.cycle_day}"
    cancel_detail="The period becomes free on every Day {@slot.cycle_day}."
    on.rename={await Server.rotation.rename(@slot, value)}
    on.cancel={
      await Server.rotation.cancel(value)
      await on.done()
    }
  ></Details>
}

pub view DatedDetails(reservation: dated.Reservation, on.change_date, on.done) {
  live place = reservation.place

  <Details
    id={@place}
    reservation={reservation}
    label={reservation.label}
    cancel_button="Cancel this reservation"
    cancel_detail="This gives up period {@place.period} of that date."
    on.rename={await Server.dated.rename(@place, value)}
    on.cancel={
      await Server.dated.cancel(value)
      await on.done()
    }
  >
    <div><button on.click={on.change_date()}>"Change the date"</button></div>
  </Details>
}

// What both kinds of reservation show. The children are anything else that only its holder may do.
view Details<Id: Copy + Owned + Key, Reservation: Copy + Owned + Equal>(
  id: Id,
  reservation: Reservation,
  label: Label,
  cancel_button: Str,
  cancel_detail: Str,
  on.rename: Edit<Title>,
  on.cancel: Seen<Reservation>,
  children: view(),
) {
  live decision = calls.deciding_on(reservation)
  var draft = Draft.of(label.title)

  <p class="row"><Avatar name={label.holder}/>"Reserved by {label.holder}"</p>
  if label.is_mine {
    <form class="rename" edits={edit @draft} key={id} on.submit={await on.rename(form)}>
      <Field label="What's it for?" value={edit @draft} required/>
      <button>"Rename"</button>
    </form>
    children()
  }
  if label.may_cancel {
    <button
      class="cancel"
      on.click={
        if await confirm_cancel(label.title, cancel_detail) { await on.cancel(@decision.seen) }
      }
    >
      {cancel_button}
    </button>
  }
}
