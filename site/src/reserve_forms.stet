// The forms that make a reservation. Their dialog keeps the title, so that it lasts through a
// switch from one kind to the other.
import widgets/toasts
import ../../share/terms { Place, Slot }
import ../../share/wording
import ../../src/dated
import ../../src/free_periods { Offer }
import ../../src/rotation { Outlook }
import ./layout { Field }
import ./parts { OfferedPeriod }

pub view RotatingForm(slot: Slot, edit title: Text, on.done) {
  live outlook = Server.rotation.outlook(slot)

  <form
    key={slot}
    on.submit={
      // allow(unchecked-edit): this only adds, and the title is just what has been typed so far.
      await Server.rotation.reserve(slot, form)
      toasts.show("Reserved: {wording.slot(slot)}.", kind: :success)
      on.done()
    }
  >
    <Field
      label="What's it for?"
      name="title"
      value={edit @title}
      placeholder={if slot.room is :gym { "2B physical education" } else { "2B reading" }}
      required
      autofocus
    />
    if @outlook?.holder is some(holder) {
      <p class="alert warning">"{holder} already has this period every Day {slot.cycle_day}."</p>
    } else if @outlook is some(known) {
      <OutlookNote outlook={known}/>
    }
    <footer><button class="primary">"Reserve every Day {slot.cycle_day}"</button></footer>
  </form>
}

view OutlookNote(outlook: Outlook) {
  if outlook.dates.first() is some(first) {
    <p class="muted">
      "{outlook.dates.size.with_noun("lesson", "lessons")} this year, from {wording.short_date(first)}. They follow the cycle if a closure shifts it."
    </p>
  }
  if not outlook.taken.is_empty() {
    <p class="alert warning">
      "The room is already taken on {outlook.taken.map(wording.month_and_day).join(", ")}. You can move or skip your lesson then."
    </p>
  }
}

// `free` has the day's free periods, since a visit often takes more than one.
pub view DatedForm(place: Place, free: List<Offer>, edit title: Text, on.done) {
  // A period stays listed if it's taken meanwhile, so that the server can say what happened.
  var offered = free.map(offer => offer.period)

  <form
    key={place}
    on.submit={
      // allow(unchecked-edit): this only adds, and the ticked period is the tile that was pressed.
      await Server.dated.reserve(place.date, place.room, form)
      toasts.show(
        "The {place.room.name} is reserved on {wording.short_date(place.date)}.",
        kind: :success,
      )
      on.done()
    }
  >
    <Field
      label="What's it for?"
      name="title"
      value={edit @title}
      placeholder="Author's visit"
      required
      autofocus
    />
    <fieldset class="periods">
      <legend>"Free periods that day"</legend>
      for period in @offered {
        <label>
          <input type="checkbox" name="periods" value="{period}" checked={period == place.period}/>
          <OfferedPeriod period={period} offers={free}/>
        </label>
      }
    </fieldset>
    <p class="muted">
      "It stays on this date, and keeps the room even if a closure shifts the cycle."
    </p>
    <footer><button class="primary">"Reserve {wording.month_and_day(place.date)}"</button></footer>
  </form>
}
