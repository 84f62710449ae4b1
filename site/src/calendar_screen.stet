// The school year, with each day's number. The secretary closes and reopens days here, and
// for a teacher a day leads to its week.
import icons { Icon }
import router
import time { Date, YearMonth }
import ../../share/terms { Day }
import ../../share/wording
import ../../src/closures { Closure, Year }
import ./closure_dialogs { CloseDialog, ReopenDialog }
import ./shell { Shell }

type Opened = nothing | closing(Date) | reopening(Closure)

view CalendarScreen(edit whole_year: Bool = false) at "/calendar" in Shell {
  live year = await Server.closures.year()
  live months = months_of(@year.days)
  live coming = @months.filter(month => month >= @year.today.year_month())
  live shown = if @whole_year or @coming.is_empty() { @months } else { @coming }
  var opened = Opened.nothing

  fn pick(day: Day) {
    if not @year.may_change { return router.push("/?date={day.date}") }

    @opened = match day.kind {
      :closed(reason) => :reopening(Closure { first: day.date, last: day.date, reason })
      else => :closing(day.date)
    }
  }

  <title>"Calendar"</title>
  <header>
    <hgroup>
      <h1>"Calendar"</h1>
      <p>{summary(@year)}</p>
    </hgroup>
    if @shown.size < @months.size {
      <button class="ghost" on.click={@whole_year = true}>"Show earlier months"</button>
    }
    if @year.may_change {
      <button class="primary" on.click={@opened = :closing(next_school_day(@year))}>
        <Icon name={icons.snowflake}/>"Enter a closure"
      </button>
    }
  </header>
  <div class="year">
    <div class="months">
      for month in @shown key month {
        <Month month={month} year={@year} on.pick={pick(value)}/>
      }
    </div>
    <ClosureList year={@year} on.reopen={@opened = :reopening(value)}/>
  </div>
  match @opened {
    :nothing => {}
    :closing(date) => <CloseDialog date={date} on.close={@opened = :nothing}/>
    :reopening(closure) => <ReopenDialog closure={closure} on.close={@opened = :nothing}/>
  }
}

fn months_of(days: [Day]) -> List<YearMonth> {
  (some(first), some(last)) = (days.first(), days.last()) else return []
  first.date.year_month().through(last.date.year_month())
}

fn next_school_day(year: Year) -> Date {
  year.days.first_where(day => day.date >= year.today and day.kind is :school(_))?.date
    else year.today
}

fn summary(year: Year) -> Text {
  open = year.days.count(day => day.kind is :school(_))
  "{open.with_noun("school day", "school days")}, {year.days.size - open} closed. Closed days never use up a number."
}

view Month(month: YearMonth, year: Year, on.pick: Day) {
  <div class="month">
    <h2>"{wording.month(month.first_day())} {month.year}"</h2>
    <div class="month-grid">
      for name in ["Mon", "Tue", "Wed", "Thu", "Fri"] { <small aria-hidden="true">{name}</small> }
      for day in year.days if day.date.year_month() == month {
        <button
          class="plain date-tile weekday-{day.date.weekday()}"
          class.past={day.date < year.today}
          aria-label="{wording.long_date(day.date)}: {describe(day)}"
          aria-current={if day.date == year.today { "date" }}
          title={describe(day)}
          on.click={on.pick(day)}
        >
          <span>{day.date.day}</span>
          match day.kind {
            :school(number) => <b class="cycle-{number}">"Day {number}"</b>
            else => <b class="shut">"Closed"</b>
          }
        </button>
      }
    </div>
  </div>
}

fn describe(day: Day) -> Text {
  match day.kind {
    :school(number) => "Day {number}"
    :closed(reason) => reason
    :no_school => "No school"
  }
}

view ClosureList(year: Year, on.reopen: Closure) {
  <aside class="card stack closures">
    <h2>"Closures"</h2>
    if year.closures.is_empty() { <p class="muted">"There are none this year."</p> }
    <ul class="list" tabindex="-1">
      for closure in year.closures {
        dates = wording.date_range(closure.first, closure.last)
        <li>
          <div>{closure.reason}<small>{dates}</small></div>
          if year.may_change {
            <button class="ghost small" aria-label="Reopen {dates}" on.click={on.reopen(closure)}>
              "Reopen"
            </button>
          }
        </li>
      }
    </ul>
    <small class="muted">
      if year.may_change {
        "Pick a day to close or reopen it. You'll see the new clashes before anything is saved."
      } else {
        "Only the secretary changes closures. Pick a day to see its week."
      }
    </small>
  </aside>
}
