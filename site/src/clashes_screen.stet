// Every clash that's still to come, and whether its teacher has dealt with it.
import fields
import icons { Icon }
import time { Date }
import extra/data_table { DataTable }
import ../../share/terms { Room }
import ../../share/wording
import ../../src/clashes { Clash }
import ./shell { Shell }

// The search only reads fields, so every word that a cell shows is in one.
data Row {
  date: Date,
  day: Text,
  badge: Text,
  room: Room,
  place: Text,
  lesson: Text,
  teacher: Text,
  rival: Text,
  rival_holder: Text,
  status: Text,
  is_waiting: Bool,
  is_new: Bool,
}

Row is fields.Fields

fn Row.new(clash: Clash) -> Row {
  lesson = clash.lesson
  Row {
    date: lesson.id.date,
    day: wording.short_date(lesson.id.date),
    badge: if clash.is_new { "New" } else { "" },
    room: lesson.id.slot.room,
    place: "{lesson.id.slot.room.label}, period {lesson.id.slot.period}",
    lesson: lesson.label.title,
    teacher: lesson.label.holder,
    rival: lesson.rival?.title else "Another lesson",
    rival_holder: lesson.rival?.holder else "",
    status: match lesson.standing {
      :moved(period) => "Moved to period {period}"
      :skipped => "Skipped"
      else => "Needs a period"
    },
    is_waiting: lesson.standing is :clash,
    is_new: clash.is_new,
  }
}

view ClashesScreen() at "/clashes" in Shell {
  live report = await Server.clashes.report()
  live rows = @report.clashes.map(Row.new)
  live rooms = Room.all.map(room => data_table.FilterOption { value: room.name, label: room.label })
  live columns = [
    data_table.column("date", "Date", also_shows: ["day", "badge"]),
    data_table.column("room", "Room", filter: true, options: @rooms, also_shows: ["place"]),
    data_table.column("lesson", "Lesson", also_shows: ["teacher"]),
    data_table.column("rival", "Who keeps the room", also_shows: ["rival_holder"]),
    data_table.column("status", "Status", filter: true),
  ]
  live table =
    data_table.table(@rows, row => "{row.date} {row.place}", @columns, default_sort: "date")

  <title>"Clashes"</title>
  <hgroup>
    <h1>"Clashes"</h1>
    <p>
      "A dated reservation keeps the room for that day only. The lesson's teacher picks another period."
    </p>
  </hgroup>
  <dl class="stats">
    <div><dt>"New"</dt><dd>"{@rows.count(row => row.is_new)}"</dd></div>
    <div><dt>"Still need a period"</dt><dd>"{@rows.count(row => row.is_waiting)}"</dd></div>
    <div><dt>"Moved or skipped"</dt><dd>"{@rows.count(row => not row.is_waiting)}"</dd></div>
  </dl>
  if @report.latest_change is some(summary) {
    <p class="alert latest-change"><Icon name={icons.snowflake}/>"Latest change: {summary}"</p>
  }
  <DataTable
    table={@table}
    label="Clashes"
    empty="There are no clashes. Every lesson has its room."
  >
    view cell(row, field) { <ClashCell row={row} field={field}/> }
  </DataTable>
}

view ClashCell(row: Row, field: Str) {
  match field {
    "date" => {
      <a href="/?date={row.date}&room={row.room.name}">{row.day}</a>
      if row.is_new { " " <span class="badge primary">{row.badge}</span> }
    }
    "room" => "{row.place}"
    "lesson" => <div class="two-lines"><b>{row.lesson}</b><small>{row.teacher}</small></div>
    "rival" => <div class="two-lines">
      <span>{row.rival}</span><small>{row.rival_holder}</small>
    </div>
    else => <span class="status" class.danger={row.is_waiting} class.success={not row.is_waiting}>
      {row.status}
    </span>
  }
}
