// The first screen: one room's week, on the real dates.
import icons { Icon }
import time { Date }
import ../../share/terms { Day, Room }
import ../../share/wording
import ../../src/agenda
import ../../src/notices
import ../../src/week { Week }
import ./parts { DayBadge }
import ./shell { Shell }
import ./timetable { RoomTabs, Timetable }
import ./week_column { WeekColumn }
import ./week_dialogs { Opened, WeekDialog }

view WeekScreen(edit room: Room = :gym, edit date: Date? = none) at "/" in Shell {
  live week = await Server.week.around(@room, @date)
  live clash_count = await Server.agenda.clash_count()
  live unread = await Server.notices.mine()
  var opened: Opened? = none

  // A phone shows two days at a time. Coming back from Friday puts today first.
  task show_today {
    restart on @week.monday

    Window.scroll_into_view("heading-{@week.friday}")
    is_this_week = @week.monday <= @week.today.date <= @week.friday
    Window.scroll_into_view("heading-{if is_this_week { @week.today.date } else { @week.monday }}")
  }

  <title>"{@room.label}, week of {wording.month_and_day(@week.monday)}"</title>
  <header>
    <Today day={@week.today}/>
    if @clash_count > 0 {
      <a class="button danger" href="/mine">
        <Icon name={icons.triangle_alert}/>
        "Settle your {@clash_count.with_noun("clash", "clashes")}"
      </a>
    } else if not @unread.is_empty() {
      <a class="button primary" href="/mine">
        <Icon name={icons.megaphone}/>
        "Read {@unread.size.with_noun("notice", "notices")}"
      </a>
    }
  </header>
  <div class="week-bar">
    <RoomTabs room={edit @room}/>
    <WeekPicker week={@week} date={edit @date}/>
  </div>
  <Timetable bells={@week.bells}>
    for column in @week.columns key column.day.date {
      <WeekColumn
        column={column}
        is_today={column.day.date == @week.today.date}
        on.open={@opened = value}
      />
    }
  </Timetable>
  if @opened is some(opened) {
    <WeekDialog opened={opened} columns={@week.columns} on.close={@opened = none}/>
  }
}

view Today(day: Day) {
  <hgroup>
    <h1>
      match day.kind {
        :school(number) => { "Today is " <DayBadge number={number}/> }
        :closed(reason) => "Closed today: {reason}"
        :no_school => "No school today"
      }
    </h1>
    <p>{wording.long_date(day.date)}</p>
  </hgroup>
}

view WeekPicker(week: Week, edit date: Date?) {
  <div class="row week-picker">
    if @date is not none {
      <button class="ghost" on.click={@date = none}>"This week"</button>
    }
    <button
      class="icon"
      aria-label="Previous week"
      disabled={week.previous is none}
      on.click={@date = week.previous}
    >
      <Icon name={icons.chevron_left}/>
    </button>
    <b>"{wording.month_and_day(week.monday)} – {wording.month_and_day(week.friday)}"</b>
    <button
      class="icon"
      aria-label="Next week"
      disabled={week.next is none}
      on.click={@date = week.next}
    >
      <Icon name={icons.chevron_right}/>
    </button>
  </div>
}
