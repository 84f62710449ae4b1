// The events that are still to come. A secretary books them here.
import fields
import icons { Icon }
import time { Date }
import extra/data_table
import ../../share/wording
import ../../src/account
import ../../src/event_list { Entry }
import ./event_forms { BookDialog }
import ./shell { Shell }

data Row { entry: Entry, title: Text, room: Text, first: Date, unsettled: Int }

Row is fields.Fields

fn Row.new(entry: Entry) -> Row {
  span = entry.plan.span
  Row {
    entry,
    title: entry.plan.title,
    room: span.room.label,
    first: span.first,
    unsettled: entry.unsettled,
  }
}

view EventsScreen() at "/events" in Shell {
  live events = await Server.event_list.coming()
  live me = await Server.account.me()
  live columns = [
    data_table.column("title", "Event"),
    data_table.column("room", "Room"),
    data_table.column("first", "When"),
    data_table.column("unsettled", "Clashes"),
  ]
  live table =
    data_table.table(@events.map(Row.new), row => row.entry.id, @columns, default_sort: "first")
  var is_booking = false

  <title>"Events"</title>
  <header>
    <hgroup>
      <h1>"Events"</h1>
      <p>
        "An event stays on its dates, and takes the room from any lessons. The office books them."
      </p>
    </hgroup>
    if @me.is_secretary {
      <button class="primary" on.click={@is_booking = true}>
        <Icon name={icons.plus}/>"Book an event"
      </button>
    }
  </header>
  <data_table.Table table={@table} label="Events" empty="There are no events to come.">
    view cell(row, field) { <EventCell entry={row.entry} field={field}/> }
  </data_table.Table>
  <data_table.Footer table={@table}/>
  if @is_booking { <BookDialog on.close={@is_booking = false}/> }
}

view EventCell(entry: Entry, field: Str) {
  live span = entry.plan.span

  match field {
    "title" => <div class="two-lines"><b>{entry.plan.title}</b><small>{entry.holder}</small></div>
    "room" => "{@span.room.label}"
    "first" => <div class="two-lines">
      <a href="/?date={@span.first}&room={@span.room.name}">
        {wording.date_range(@span.first, @span.last)}
      </a>
      <small>{wording.periods(@span.periods)}</small>
    </div>
    else => <EventStatus entry={entry}/>
  }
}

view EventStatus(entry: Entry) {
  <div class="row">
    <span class="status" class.danger={entry.unsettled > 0} class.success={entry.unsettled == 0}>
      {entry.unsettled.with_noun("unsettled clash", "unsettled clashes")}
    </span>
    if entry.outlook is :stranded { <span class="badge warning">"No school day left"</span> }
  </div>
}
