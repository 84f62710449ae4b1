// A teacher's own screen, where they settle their clashes and see what they have next.
import icons { Icon }
import ../../share/wording
import ../../src/agenda { AgendaDay, Entry, FixedDate, OwnEvent }
import ../../src/lessons { Lesson }
import ../../src/notices
import ../../src/rotation
import ./lesson_mover { LessonMover }
import ./notice_list { NoticeList }
import ./parts { DayBadge }
import ./shell { Shell }

view AgendaScreen() at "/mine" in Shell {
  live agenda = await Server.agenda.mine()
  live unread = await Server.notices.mine()

  <title>"My lessons"</title>
  <hgroup>
    <h1>"My lessons"</h1>
    <p>
      match @agenda.clashes.size {
        0 => "You have no clashes."
        1 => "One of your lessons needs another period."
        else => "{@agenda.clashes.size} of your lessons need another period."
      }
    </p>
  </hgroup>
  <NoticeList unread={@unread}/>
  <div class="clash-cards" tabindex="-1">
    for lesson in @agenda.clashes { <ClashCard lesson={lesson}/> }
  </div>
  <div class="columns">
    <section>
      <h2>"Coming up"</h2>
      if @agenda.days.is_empty() {
        <p class="empty">
          "You have nothing in the next few days. Pick a free period in "
          <a href="/">"the week"</a> "."
        </p>
      }
      for day in @agenda.days { <ComingDay day={day}/> }
    </section>
    <section><RotatingList reservations={@agenda.rotating}/></section>
    <section><DatedList dated={@agenda.dated} events={@agenda.events}/></section>
  </div>
}

view ClashCard(lesson: Lesson) {
  <div class="card stack clash-card">
    <h2><Icon name={icons.triangle_alert}/>{lesson.label.title}</h2>
    <p class="row">
      <b>{wording.long_date(lesson.id.date)}</b><DayBadge number={lesson.id.slot.cycle_day}/>
    </p>
    <LessonMover lesson={lesson} on.done={}/>
  </div>
}

view ComingDay(day: AgendaDay) {
  <div class="coming-day">
    <h3><span>{wording.short_date(day.date)}</span><DayBadge number={day.cycle_day}/></h3>
    <ul>
      for i, entry in day.entries key i { <ComingEntry entry={entry}/> }
    </ul>
  </div>
}

view ComingEntry(entry: Entry) {
  <li>
    <div class="two-lines">
      <a href="/?date={entry.place.date}&room={entry.place.room.name}">{entry.title}</a>
      <small>
        "{entry.place.room.label}, period {entry.place.period}, {wording.bell(entry.bell)}"
      </small>
    </div>
    match entry.standing {
      none if entry.is_event => <span class="badge primary">"School event"</span>
      none => <span class="badge warning">"This date only"</span>
      some(:clash) => <span class="badge danger">"Clash"</span>
      some(:moved(_)) => <span class="badge primary">"Moved"</span>
      some(:skipped) => <span class="badge">"Skipped"</span>
      some(:as_usual) => {}
    }
  </li>
}

view RotatingList(reservations: List<rotation.Reservation>) {
  <h2>"Every cycle"</h2>
  if reservations.is_empty() { <p class="muted">"You have no rotating reservations."</p> }
  <ul class="list own-rotating">
    for held in reservations {
      <li>
        <div>
          <a href="/rotation?room={held.slot.room.name}">{held.label.title}</a>
          <small>"{held.slot.room.label}, period {held.slot.period}"</small>
        </div>
        <DayBadge number={held.slot.cycle_day}/>
      </li>
    }
  </ul>
}

view DatedList(dated: List<FixedDate>, events: List<OwnEvent>) {
  <h2>"On fixed dates"</h2>
  if dated.is_empty() and events.is_empty() {
    <p class="muted">"You have no dated reservations to come."</p>
  }
  <ul class="list own-events">
    for event in events {
      span = event.plan.span
      <li>
        <div>
          <a href="/?date={span.first}&room={span.room.name}">{event.plan.title}</a>
          <small>{wording.span(span)}</small>
        </div>
        if not event.has_school { <span class="badge danger">"No school"</span> }
      </li>
    }
    for held in dated {
      <li>
        <div>
          <a href="/?date={held.place.date}&room={held.place.room.name}">{held.title}</a>
          <small>{wording.place(held.place)}</small>
        </div>
        if not held.has_school { <span class="badge danger">"No school"</span> }
      </li>
    }
  </ul>
}
