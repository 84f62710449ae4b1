// The secretary's dialogs for closing days and reopening them. Each shows what it would do first.
import calls
import router
import time { Date }
import widgets/toasts
import ../../share/terms { Day }
import ../../share/wording
import ../../src/closures { Closure }
import ../../src/preview { Preview }
import ./layout { Field }
import ./parts { DayBadge, TitledDialog }

pub view CloseDialog(date: Date, on.close) {
  var first: Date? = date
  var last: Date? = none
  live effects = Server.preview.closing(@first else date, @last else @first else date)

  <TitledDialog
    title="Enter a closure"
    subtitle="The following days are renumbered."
    on.close={on.close()}
  >
    <form
      key={date}
      on.submit={
        // allow(unchecked-edit): this only adds, and the date is just the tile that was pressed.
        new_clashes = await Server.closures.close(form)
        on.close()
        report(new_clashes)
      }
    >
      <Field label="Reason" name="reason" value="Snow day" required/>
      <div class="pair">
        <Field label="Date" name="first" type="date" value={edit @first} required/>
        <Field label="Through (optional)" name="last" type="date" value={edit @last}/>
      </div>
      if @first is not none and @effects is some(known) { <Effects effects={known}/> }
      <footer><button class="primary">"Close school"</button></footer>
    </form>
  </TitledDialog>
}

pub view ReopenDialog(closure: Closure, on.close) {
  live decision = calls.deciding_on(closure)
  live effects = Server.preview.reopening(closure)

  <TitledDialog
    title="Reopen {wording.date_range(closure.first, closure.last)}"
    subtitle="It's closed for: {closure.reason}"
    on.close={on.close()}
  >
    <form
      on.submit={
        new_clashes = await Server.closures.reopen(@decision.seen)
        on.close()
        report(new_clashes)
      }
    >
      if @effects is some(known) { <Effects effects={known}/> }
      <footer><button class="primary">"Reopen school"</button></footer>
    </form>
  </TitledDialog>
}

fn report(new_clashes: Int) {
  toasts.show("The calendar is updated, with {clash_count(new_clashes)}.", kind: :success)
  if new_clashes > 0 { router.push("/clashes") }
}

fn clash_count(count: Int) -> Text {
  if count == 0 { "no new clashes" } else { count.with_noun("new clash", "new clashes") }
}

view Effects(effects: Preview) {
  <div class="effects stack" role="status">
    <ol class="shifts">
      for shift in effects.shifts key shift.after.date {
        <li>
          <small>{wording.short_date(shift.after.date)}</small>
          <DayName day={shift.after}/>
          <small class="muted">"was {wording.day_name(shift.before)}"</small>
        </li>
      }
    </ol>
    <h3>"This makes {clash_count(effects.new_clashes.size)}"</h3>
    <ul class="consequences">
      for lesson in effects.new_clashes {
        slot = lesson.id.slot
        <li>
          <b>"{lesson.label.title} ({lesson.label.holder})"</b>
          " gives way to {lesson.rival?.title else "another lesson"}"
          <small>
            "{slot.room.label}, {wording.short_date(lesson.id.date)}, period {lesson.rival_period}"
          </small>
        </li>
      }
      for event in effects.stranded {
        <li>
          <b>"{event.label.title} ({event.label.holder})"</b>
          " stays on a closed day"
          <small>{wording.place(event.place)}</small>
        </li>
      }
      if effects.ended_clashes > 0 {
        <li>"{effects.ended_clashes.with_noun("clash goes", "clashes go")} away"</li>
      }
      if effects.moves_set_aside > 0 {
        <li>
          "{effects.moves_set_aside.with_noun("move or skip is", "moves or skips are")} set aside"
        </li>
      }
      if effects.moves_brought_back > 0 {
        <li>
          "{effects.moves_brought_back.with_noun("move or skip comes", "moves or skips come")} back"
        </li>
      }
      if effects.dropped_moves > 0 {
        <li>
          "{effects.dropped_moves.with_noun("move loses its period", "moves lose their periods")} for good"
        </li>
      }
    </ul>
  </div>
}

view DayName(day: Day) {
  if day.kind is :school(number) { <DayBadge number={number}/> } else { <b>"Closed"</b> }
}
