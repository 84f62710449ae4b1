// The forms that make a reservation.
import widgets/toasts
import ../../share/terms { Slot }
import ../../share/wording
import ../../src/rotation
import ./layout { Field }

pub view RotatingForm(slot: Slot, on.done) {
  <form
    key={slot}
    on.submit={
      await Server.rotation.reserve(slot, form)
      toasts.show("Reserved: {wording.slot(slot)}.", kind: :success)
      on.done()
    }
  >
    <Field
      label="What's it for?"
      name="title"
      placeholder="2B physical education"
      required
      autofocus
    />
    <footer><button class="primary">"Reserve every Day {slot.cycle_day}"</button></footer>
  </form>
}
