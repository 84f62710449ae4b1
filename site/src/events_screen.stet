// The events that are still to come. A secretary books, changes and cancels them here.
import fields
import icons { Icon }
import time { Date }
import extra/data_table
import ../../share/wording
import ../../src/account
import ../../src/event_list { Entry }
import ./event_dialog { EventButtons, EventDialog, EventStatus }
import ./event_forms { BookDialog }
import ./shell { Shell }

data Row { entry: Entry, title: Text, first: Date }

Row is fields.Fields

fn Row.new(entry: Entry) -> Row {
  Row { entry, title: entry.plan.title, first: entry.plan.span.first }
}

view EventsScreen() at "/events" in Shell {
  live events = await Server.event_list.coming()
  live me = await Server.account.me()
  live columns = [
    data_table.column("title", "Event"),
    data_table.column("first", "When and where"),
    data_table.column("unsettled", "Clashes", sortable: false, has_data: false),
    data_table.actions_column("Actions", width: 220),
  ].filter(column => @me.is_secretary or not column.is_actions)
  live table =
    data_table.table(@events.map(Row.new), row => row.entry.id, @columns, default_sort: "first")
  var is_booking = false
  var changing: Text? = none

  <title>"Events"</title>
  <header>
    <hgroup>
      <h1>"Events"</h1>
      <p>
        "An event stays on its dates, and takes the room from any lessons. The office books them."
      </p>
    </hgroup>
    if @me.is_secretary {
      <button class="primary" on.click={@is_booking = true}>
        <Icon name={icons.plus}/>"Book an event"
      </button>
    }
  </header>
  <data_table.Table table={@table} label="Events" empty="There are no events to come.">
    view cell(row, field) {
      <EventCell entry={row.entry} field={field} on.change={@changing = row.entry.id}/>
    }
  </data_table.Table>
  <data_table.Footer table={@table}/>
  if @is_booking { <BookDialog on.close={@is_booking = false}/> }
  if @changing is some(id) {
    <EventDialog id={id} starts_changing={true} on.close={@changing = none}/>
  }
}

view EventCell(entry: Entry, field: Str, on.change) {
  live span = entry.plan.span

  match field {
    "title" => <div class="two-lines"><b>{entry.plan.title}</b><small>{entry.holder}</small></div>
    "first" => <div class="two-lines">
      <a href="/?date={@span.first}&room={@span.room.name}">
        {wording.date_range(@span.first, @span.last)}
      </a>
      <small>"{@span.room.label}, {wording.periods(@span.periods)}"</small>
    </div>
    "unsettled" => <EventStatus entry={entry}/>
    else => <EventButtons entry={entry} on.change={on.change()} on.canceled={}/>
  }
}
