// What a tile of the week opens.
import ../../share/terms { Place, Slot }
import ../../share/wording
import ../../src/dated
import ../../src/lessons { Lesson }
import ../../src/rotation
import ../../src/week { Column }
import ./dialogs { SubjectDialog, TitledDialog }
import ./event_dialog { EventDialog }
import ./lesson_mover { ThisLesson }
import ./reservation_dialogs { DatedDetails, RotatingDetails }
import ./reserve_forms { DatedForm, RotatingForm }
import ./visit_form { ChangeDate }

pub type Opened = free(Place) | dated(dated.Reservation) | event(Text) | lesson(Lesson)

pub view WeekDialog(opened: Opened, columns: List<Column>, on.close) {
  match opened {
    :free(place) => <ReservePlaceDialog place={place} columns={columns} on.close={on.close()}/>
    :dated(pressed) => <DatedDialog pressed={pressed} on.close={on.close()}/>
    :event(id) => <EventDialog id={id} on.close={on.close()}/>
    :lesson(pressed) => <LessonDialog pressed={pressed} on.close={on.close()}/>
  }
}

view ReservePlaceDialog(place: Place, columns: List<Column>, on.close) {
  var repeats = false
  var title = ""

  // The screen may move on to another week. This one only lacks the date if the school year does.
  live own_week = Server.week.around(place.room, place.date)
  live column = (@own_week?.columns else columns).first_where(it => it.day.date == place.date)

  <TitledDialog
    title="Reserve the {place.room.name}"
    subtitle="{wording.long_date(place.date)}, period {place.period}"
    on.close={on.close()}
  >
    if @column?.day.kind is some(:school(cycle_day)) {
      <div class="segmented kinds" role="group" aria-label="How often">
        <button aria-pressed={not @repeats} on.click={@repeats = false}>"This date only"</button>
        <button aria-pressed={@repeats} on.click={@repeats = true}>"Every Day {cycle_day}"</button>
      </div>
      if @repeats {
        <RotatingForm
          slot={Slot { cycle_day, room: place.room, period: place.period }}
          title={edit @title}
          on.done={on.close()}
        />
      } else {
        <DatedForm
          place={place}
          free={@column?.offers else []}
          title={edit @title}
          on.done={on.close()}
        />
      }
    } else {
      <p class="alert warning" role="status">"There's no school that day."</p>
    }
  </TitledDialog>
}

view DatedDialog(pressed: dated.Reservation, on.close) {
  live place = pressed.place
  live answer = Server.dated.at(pressed.place)
  var is_changing_date = false

  <SubjectDialog
    answer={@answer}
    on_screen={some(pressed.label)}
    title={label => label.title}
    subtitle={wording.place(@place)}
    noun="Reservation"
    gone="This reservation has been canceled, or given a new date."
    on.close={on.close()}
  >
    view details(label) {
      if @is_changing_date and label.is_mine {
        <ChangeDate place={@place} on.done={await on.close()}/>
      } else {
        <DatedDetails
          reservation={dated.Reservation { place: @place, label }}
          on.change_date={@is_changing_date = true}
          on.done={on.close()}
        />
      }
    }
  </SubjectDialog>
}

view LessonDialog(pressed: Lesson, on.close) {
  live answer = Server.lessons.one(pressed.id)

  <SubjectDialog
    answer={@answer}
    on_screen={some(copy pressed)}
    title={lesson => lesson.label.title}
    subtitle={wording.slot(pressed.id.slot)}
    noun="Lesson"
    gone="This lesson is no longer on {wording.long_date(pressed.id.date)}."
    on.close={on.close()}
  >
    view details(lesson) {
      <ThisLesson lesson={lesson} on.done={on.close()}/>
      <RotatingDetails
        reservation={rotation.Reservation { slot: lesson.id.slot, label: lesson.label }}
        on.done={on.close()}
      />
    }
  </SubjectDialog>
}
