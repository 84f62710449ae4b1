// One date's column in the week's timetable.
import icons { Icon }
import ../../share/terms { Day }
import ../../share/wording
import ../../src/dated { Reservation }
import ../../src/lessons { Lesson }
import ../../src/week { Cell, Column }
import ./parts { DayBadge }
import ./timetable { FreeTile, HeldTile }
import ./week_dialogs { Opened }

pub view WeekColumn(column: Column, is_today: Bool, on.open: Opened) {
  live day = column.day

  <div class="day" class.today={is_today} class.shut={@day.kind is not :school(_)}>
    <h2 id="heading-{@day.date}" aria-current={if is_today { "date" }}>
      <span>{wording.short_date(@day.date)}</span>
      match @day.kind {
        :school(number) => <DayBadge number={number}/>
        :closed(reason) => <span class="closed-badge">
          <Icon name={icons.snowflake}/><span>{reason}</span>
        </span>
        :no_school => <small>"No school"</small>
      }
    </h2>
    for cell in column.cells {
      <WeekCell cell={cell} day={@day} on.open={on.open(value)}/>
    }
  </div>
}

view WeekCell(cell: Cell, day: Day, on.open: Opened) {
  live time = "{wording.short_date(day.date)}, period {cell.place.period}"
  live is_open = day.kind is :school(_)

  <div class="cell" class.over={cell.is_over}>
    if cell.dated is some(label) and label.event_id is some(id) {
      <HeldTile time={@time} label={label} class="event" on.click={on.open(:event(id))}>
        <span class="tag">
          <Icon name={icons.star}/>if @is_open { "School event" } else { "School is closed" }
        </span>
      </HeldTile>
    } else if cell.dated is some(label) {
      <HeldTile
        time={@time}
        label={label}
        class="dated"
        on.click={on.open(:dated(Reservation { place: cell.place, label }))}
      >
        <span class="tag">
          <Icon name={icons.pin}/>if @is_open { "This date only" } else { "School is closed" }
        </span>
      </HeldTile>
    } else if cell.lesson is some(lesson) {
      <HeldTile time={@time} label={lesson.label} on.click={on.open(:lesson(lesson))}>
        if lesson.standing is :moved(_) {
          <span class="tag">
            <Icon name={icons.arrow_up_down}/>"From period {lesson.id.slot.period}"
          </span>
        }
      </HeldTile>
    } else if @is_open and not cell.is_over {
      <FreeTile time={@time} on.click={on.open(:free(cell.place))}/>
    } else {
      <div class="tile blank"></div>
    }
    if cell.absent is some(lesson) {
      <AbsentNote lesson={lesson} on.click={on.open(:lesson(lesson))}/>
    }
  </div>
}

view AbsentNote(lesson: Lesson, ...button) {
  <button class="plain absent" class.clash={lesson.standing is :clash} ...>
    <span>
      match lesson.standing {
        :moved(period) => "{lesson.label.title} moved to period {period}"
        :skipped => "{lesson.label.title} skipped"
        :clash
          if lesson.rival_period
            != lesson.id.slot.period => "Clash in period {lesson.rival_period}: {lesson.label.title}"
        else => "Clash: {lesson.label.title}"
      }
    </span>
  </button>
}
