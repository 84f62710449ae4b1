// The secretary's forms for an event. Each shows what it would do to the lessons first.
import editing { Draft }
import widgets/toasts
import ../../share/terms { Plan, Room, Span, periods_through }
import ../../src/events
import ../../src/lessons { Lesson }
import ../../src/preview
import ../../src/setup { Settings }
import ./dialogs { TitledDialog }
import ./layout { Field }
import ./parts { lost_place }

pub view BookDialog(on.close) {
  live settings = Server.setup.current()

  <TitledDialog
    title="Book an event"
    subtitle="It takes the room from any lessons."
    on.close={on.close()}
  >
    if @settings is some(some(school)) { <BookForm school={school} on.done={on.close()}/> }
  </TitledDialog>
}

view BookForm(school: Settings, on.done) {
  var draft = Draft<Plan>.blank().preset((edit new) => {
    new.span.room.set(:gym)
    new.span.periods.set(periods_through(school.bells.size))
  })

  <form
    edits={edit @draft}
    key={1}
    on.submit={
      _ = await Server.events.reserve(form)
      toasts.show("The event is booked.", kind: :success)
      on.done()
    }
  >
    <PlanFields draft={edit @draft} last_period={school.bells.size}/>
    if @draft.span.value() is some(span) { <EventPreview id={none} span={span}/> }
    <footer><button class="primary">"Book the event"</button></footer>
  </form>
}

pub view ChangeForm(id: Text, plan: Plan, on.done) {
  live settings = Server.setup.current()

  // The day may have been shortened since the event ended.
  live last_period = max(
    plan.span.periods.max() else 0,
    if @settings is some(some(school)) { school.bells.size } else { 0 },
  )
  var draft = Draft.of(plan)

  <form
    edits={edit @draft}
    key={id}
    on.submit={
      await Server.events.change(id, form)
      toasts.show("The event is changed.", kind: :success)
      on.done()
    }
  >
    <PlanFields draft={edit @draft} last_period={@last_period}/>
    if @draft.span.value() is some(span) { <EventPreview id={id} span={span}/> }
    <footer><button class="primary">"Save the change"</button></footer>
  </form>
}

view PlanFields(edit draft: Draft<Plan>, last_period: Int) {
  // Until it's given more days, a new first day moves the whole event.
  var is_one_day = @draft.span.first.value() == @draft.span.last.value()

  <Field
    label="What's the event?"
    value={edit @draft.title}
    placeholder="Picture day"
    required
    autofocus
  />
  <label>
    "Room"
    <select value={edit @draft.span.room}>
      for room in Room.all { <option value={room.name}>{room.label}</option> }
    </select>
  </label>
  <div class="pair">
    <Field
      label="First day"
      type="date"
      value={edit @draft.span.first}
      on.change={
        if @is_one_day and @draft.span.first.value() is some(date) { @draft.span.last.set(date) }
      }
      required
    />
    <Field
      label="Last day"
      type="date"
      value={edit @draft.span.last}
      on.change={@is_one_day = @draft.span.first.value() == @draft.span.last.value()}
      required
    />
  </div>
  <fieldset class="periods">
    <legend>"Periods, on each of those weekdays"</legend>
    for period in periods_through(last_period) {
      <label>
        <input type="checkbox" value="{period}" checked={edit @draft.span.periods}/>
        "Period {period}"
      </label>
    }
  </fieldset>
}

view EventPreview(id: Text?, span: Span) {
  live effects = Server.preview.event(id, span)

  match @effects {
    none => {}
    some(:refused(why)) => <p class="alert warning" role="status">{why}</p>
    some(:puts_out(lessons)) => <Losses lessons={lessons}/>
  }
}

view Losses(lessons: List<Lesson>) {
  <div class="effects stack" role="status">
    <h3>
      match lessons.size {
        0 => "No lesson would lose its room"
        1 => "1 lesson would lose its room"
        else => "{lessons.size} lessons would lose their room"
      }
    </h3>
    <ul class="consequences">
      for lesson in lessons {
        <li>
          <b>"{lesson.label.title} ({lesson.label.holder})"</b> " "
          if lesson.offers.is_empty() {
            <span class="badge danger">"No free period"</span>
          } else {
            <span class="badge success">"Has a free period"</span>
          }
          <small>{lost_place(lesson)}</small>
        </li>
      }
    </ul>
  </div>
}
