// What's shown of one event, with a secretary's ways to change it, cancel it or skip its clashes.
import avatar { Avatar }
import calls
import widgets/toasts
import ../../share/wording
import ../../src/event_list { Entry }
import ../../src/events { Booking, Stuck }
import ./dialogs { TitledDialog, confirm_cancel }
import ./event_forms { ChangeForm }

// It asks for its event itself, so that it follows other people's changes.
pub view EventDialog(id: Text, starts_changing: Bool = false, on.close) {
  live found = Server.event_list.one(id)
  live plan = if @found is some(some(entry)) { some(entry.plan) } else { none }
  var is_changing = starts_changing

  <TitledDialog
    title={@plan?.title else "Event"}
    subtitle={@plan.map(it => wording.span(it.span)) else ""}
    on.close={on.close()}
  >
    match @found {
      none => {}
      some(none) => <p>
        "This event has been canceled. It keeps the periods that had already ended."
      </p>
      some(some(entry)) if @is_changing => <ChangeForm
        id={id}
        plan={entry.plan}
        on.done={on.close()}
      />
      some(some(entry)) => {
        <p class="row"><Avatar name={entry.holder}/>"Booked by {entry.holder}"</p>
        <EventStatus entry={entry}/>
        <EventButtons entry={entry} on.change={@is_changing = true} on.canceled={await on.close()}/>
      }
    }
  </TitledDialog>
}

pub view EventStatus(entry: Entry) {
  <div class="row">
    <span class="status" class.danger={entry.unsettled > 0} class.success={entry.unsettled == 0}>
      {entry.unsettled.with_noun("unsettled clash", "unsettled clashes")}
    </span>
    match entry.outlook {
      :over => <span class="badge">"Over"</span>
      :stranded => <span class="badge warning">"No school day left"</span>
      :coming => {}
    }
    if entry.may_change and entry.stuck > 0 { <SkipButton entry={entry}/> }
  </div>
}

view SkipButton(entry: Entry) {
  live decision = calls.deciding_on(Stuck { event_id: entry.id, count: entry.stuck })
  live words = "Skip {entry.stuck} with no free period"

  <button
    class="small"
    aria-label="{@words}, for {entry.plan.title}"
    on.click={
      message = "{entry.stuck.with_noun("lesson is", "lessons are")} skipped."
      await Server.events.skip_stuck(@decision.seen)
      toasts.show(message, kind: :success)
    }
  >
    {@words}
  </button>
}

pub view EventButtons(entry: Entry, on.change, on.canceled) {
  live decision = calls.deciding_on(Booking { id: entry.id, plan: entry.plan })

  if entry.may_change {
    <div class="row">
      <button class="small" aria-label="Change {entry.plan.title}" on.click={on.change()}>
        "Change"
      </button>
      if entry.outlook is not :over {
        <button
          class="small cancel"
          aria-label="Cancel {entry.plan.title}"
          on.click={
            detail = "It gives up its periods that haven't ended. Lessons that were moved or skipped stay so."
            if await confirm_cancel(entry.plan.title, detail) {
              await Server.events.cancel(@decision.seen)
              await on.canceled()
            }
          }
        >
          "Cancel event"
        </button>
      }
    </div>
  }
}
