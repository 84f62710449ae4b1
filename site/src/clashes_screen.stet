// Every clash that's still to come, and whether it has been dealt with.
import fields
import icons { Icon }
import time { Date }
import extra/data_table { DataTable }
import ../../share/terms { CycleDay, LessonId, Period, Room, Slot }
import ../../share/wording
import ../../src/clashes { Clash }
import ../../src/lessons { Lesson }
import ./dialogs { SubjectDialog }
import ./lesson_mover { ThisLesson }
import ./shell { Shell }

// The search only reads fields, so every word that a cell shows is in one.
data Row {
  date: Date,
  day: Text,
  badge: Text,
  room: Room,
  cycle_day: CycleDay,
  period: Period,
  place: Text,
  lesson: Text,
  teacher: Text,
  rival: Text,
  rival_holder: Text,
  status: Text,
  action: Text,  // This is empty for someone who can't move the lesson.
  is_waiting: Bool,
  is_new: Bool,
}

Row is fields.Fields

fn Row.new(clash: Clash) -> Row {
  lesson = clash.lesson
  usual = lesson.id.slot.period
  moved_from: Text = if lesson.rival_period == usual { "" } else { " (moved from {usual})" }
  Row {
    date: lesson.id.date,
    day: wording.short_date(lesson.id.date),
    badge: if clash.is_new { "New" } else { "" },
    room: lesson.id.slot.room,
    cycle_day: lesson.id.slot.cycle_day,
    period: lesson.id.slot.period,
    place: "{lesson.id.slot.room.label}, period {lesson.rival_period}{moved_from}",
    lesson: lesson.label.title,
    teacher: lesson.label.holder,
    rival: lesson.rival?.title else "Another lesson",
    rival_holder: lesson.rival?.holder else "",
    status: match lesson.standing {
      :moved(period) => "Moved to period {period}"
      :skipped => "Skipped"
      else => "Needs a period"
    },
    action: if not lesson.may_move {
      ""
    } else if lesson.standing is :clash {
      "Settle"
    } else {
      "Change"
    },
    is_waiting: lesson.standing is :clash,
    is_new: clash.is_new,
  }
}

fn Row.id(self) -> LessonId {
  LessonId { date: @date, slot: Slot { cycle_day: @cycle_day, room: @room, period: @period } }
}

view ClashesScreen() at "/clashes" in Shell {
  live report = await Server.clashes.report()
  live rows = @report.clashes.map(Row.new)
  live rooms = Room.all.map(room => data_table.FilterOption { value: room.name, label: room.label })
  live columns = [
    data_table.column("date", "Date", also_shows: ["day", "badge"]),
    data_table.column("room", "Room", filter: true, options: @rooms, also_shows: ["place"]),
    data_table.column("lesson", "Lesson", also_shows: ["teacher"]),
    data_table.column("rival", "Who keeps the room", also_shows: ["rival_holder"]),
    data_table.column("status", "Status", filter: true, also_shows: ["action"]),
  ]
  live table =
    data_table.table(@rows, row => "{row.date} {row.place}", @columns, default_sort: "date")
  var opened: LessonId? = none

  <title>"Clashes"</title>
  <hgroup>
    <h1>"Clashes"</h1>
    <p>
      "A dated reservation or an event keeps the room for that day only. The lesson's teacher, or the office, picks another period."
    </p>
  </hgroup>
  <dl class="stats">
    <div><dt>"New"</dt><dd>"{@rows.count(row => row.is_new)}"</dd></div>
    <div><dt>"Still need a period"</dt><dd>"{@rows.count(row => row.is_waiting)}"</dd></div>
    <div><dt>"Moved or skipped"</dt><dd>"{@rows.count(row => not row.is_waiting)}"</dd></div>
  </dl>
  if @report.latest_change is some(summary) {
    <p class="alert latest-change"><Icon name={icons.snowflake}/>"Latest change: {summary}"</p>
  }
  <DataTable
    table={@table}
    label="Clashes"
    empty="There are no clashes. Every lesson has its room."
  >
    view cell(row, field) {
      <ClashCell row={row} field={field} on.open={@opened = row.id()}/>
    }
  </DataTable>
  if @opened is some(id) {
    <ClashDialog id={id} clashes={@report.clashes} on.close={@opened = none}/>
  }
}

// It asks for its lesson itself, since the list drops a clash at midnight, settled or not.
view ClashDialog(id: LessonId, clashes: List<Clash>, on.close) {
  live answer = Server.lessons.one(id)

  <SubjectDialog
    answer={@answer.map(found => if_a_clash(found))}
    on_screen={copy clashes.first_where(clash => clash.lesson.id == id)?.lesson}
    title={lesson => "{lesson.label.title} ({lesson.label.holder})"}
    subtitle={wording.slot(id.slot)}
    noun="Lesson"
    gone="This clash is gone."
    on.close={on.close()}
  >
    view details(lesson) { <ThisLesson lesson={lesson} on.done={on.close()}/> }
  </SubjectDialog>
}

// A clash that has been settled still counts, while something else has the lesson's usual period.
fn if_a_clash(found: Lesson?) -> Lesson? {
  lesson = try found
  if lesson.standing is :clash or lesson.rival is not none { lesson } else { none }
}

view ClashCell(row: Row, field: Str, on.open) {
  match field {
    "date" => {
      <a href="/?date={row.date}&room={row.room.name}">{row.day}</a>
      if row.is_new { " " <span class="badge primary">{row.badge}</span> }
    }
    "room" => "{row.place}"
    "lesson" => <div class="two-lines"><b>{row.lesson}</b><small>{row.teacher}</small></div>
    "rival" => <div class="two-lines">
      <span>{row.rival}</span><small>{row.rival_holder}</small>
    </div>
    else => <div class="row">
      <span class="status" class.danger={row.is_waiting} class.success={not row.is_waiting}>
        {row.status}
      </span>
      if not row.action.is_empty() {
        <button
          class="small end"
          aria-label="{row.action} {row.lesson}, {row.day}, {row.place}"
          on.click={on.open()}
        >
          {row.action}
        </button>
      }
    </div>
  }
}
