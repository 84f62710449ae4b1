// The secretary's dialogs for closing days and reopening them. Each shows what it would do first.
import calls
import router
import time { Date }
import widgets/toasts
import ../../share/terms { Day, Label }
import ../../share/wording
import ../../src/closures { Closure }
import ../../src/preview { Preview }
import ./dialogs { TitledDialog }
import ./layout { Field }
import ./parts { DayBadge, lost_place }

pub view CloseDialog(date: Date, on.close) {
  var first: Date? = date
  var last: Date? = none
  live effects = Server.preview.closing(@first else date, @last else @first else date)

  <TitledDialog
    title="Enter a closure"
    subtitle="The following days are renumbered."
    on.close={on.close()}
  >
    <form
      key={date}
      on.submit={
        // allow(unchecked-edit): this only adds, and the date is just the tile that was pressed.
        new_clashes = await Server.closures.close(form)
        on.close()
        report(new_clashes)
      }
    >
      <Field label="Reason" name="reason" value="Snow day" required/>
      <div class="pair">
        <Field label="Date" name="first" type="date" value={edit @first} required/>
        <Field label="Through (optional)" name="last" type="date" value={edit @last}/>
      </div>
      if @first is not none and @effects is some(known) { <Effects effects={known}/> }
      <footer><button class="primary">"Close school"</button></footer>
    </form>
  </TitledDialog>
}

pub view ReopenDialog(closure: Closure, on.close) {
  live decision = calls.deciding_on(closure)
  live effects = Server.preview.reopening(closure)

  <TitledDialog
    title="Reopen {wording.date_range(closure.first, closure.last)}"
    subtitle="It's closed for: {closure.reason}"
    on.close={on.close()}
  >
    <form
      on.submit={
        new_clashes = await Server.closures.reopen(@decision.seen)
        on.close()
        report(new_clashes)
      }
    >
      if @effects is some(known) { <Effects effects={known}/> }
      <footer><button class="primary">"Reopen school"</button></footer>
    </form>
  </TitledDialog>
}

fn report(new_clashes: Int) {
  toasts.show("The calendar is updated, with {clash_count(new_clashes)}.", kind: :success)
  if new_clashes > 0 { router.push("/clashes") }
}

fn clash_count(count: Int) -> Text {
  if count == 0 { "no new clashes" } else { count.with_noun("new clash", "new clashes") }
}

view Effects(effects: Preview) {
  <div class="effects stack" role="status">
    <ol class="shifts">
      for shift in effects.shifts key shift.after.date {
        <li>
          <small>{wording.short_date(shift.after.date)}</small>
          <DayName day={shift.after}/>
          <small class="muted">"was {wording.day_name(shift.before)}"</small>
        </li>
      }
    </ol>
    <h3>"This makes {clash_count(effects.new_clashes.size)}"</h3>
    <ul class="consequences">
      for id, label in events_in(effects) key id { <EventEffects label={label} effects={effects}/> }
      for lesson in effects.new_clashes if lesson.rival?.event_id is none {
        <li>
          <b>"{lesson.label.title} ({lesson.label.holder})"</b>
          " gives way to {lesson.rival?.title else "another lesson"}"
          <small>{lost_place(lesson)}</small>
        </li>
      }
      for held in effects.stranded if held.label.event_id is none {
        <li>
          <b>"{held.label.title} ({held.label.holder})"</b>
          " stays on a closed day"
          <small>{wording.place(held.place)}</small>
        </li>
      }
      if effects.ended_clashes > 0 {
        <li>"{effects.ended_clashes.with_noun("clash goes", "clashes go")} away"</li>
      }
      if effects.moves_set_aside > 0 {
        <li>
          "{effects.moves_set_aside.with_noun("move or skip is", "moves or skips are")} set aside"
        </li>
      }
      if effects.moves_brought_back > 0 {
        <li>
          "{effects.moves_brought_back.with_noun("move or skip comes", "moves or skips come")} back"
        </li>
      }
      if effects.dropped_moves > 0 {
        <li>
          "{effects.dropped_moves.with_noun("move loses its period", "moves lose their periods")} for good"
        </li>
      }
    </ul>
  </div>
}

// Each event that the change would strand or put in a lesson's way, by its id.
fn events_in(effects: Preview) -> Map<Text, Label> {
  var events = Map<Text, Label>()
  for label in effects.stranded.map(it => it.label)
      + effects.new_clashes.filter_map(it => it.rival) {
    if label.event_id is some(id) { events[id] = label }
  }

  events
}

// An event is named once, with all the lessons that would give way to it.
view EventEffects(label: Label, effects: Preview) {
  live is_stranded = effects.stranded.any(held => held.label.event_id == label.event_id)
  live lessons = effects.new_clashes.filter(lesson => lesson.rival?.event_id == label.event_id)

  <li>
    <b>"{label.title} ({label.holder})"</b>
    if @is_stranded { " stays on a closed day" }
    if not @lessons.is_empty() {
      if @is_stranded { ", and" }
      " keeps the room from {@lessons.size.with_noun("lesson", "lessons")}"
    }
    for lesson in @lessons {
      <small>"{lesson.label.title} ({lesson.label.holder}): {lost_place(lesson)}"</small>
    }
  </li>
}

view DayName(day: Day) {
  if day.kind is :school(number) { <DayBadge number={number}/> } else { <b>"Closed"</b> }
}
