// The repeating timetable: who has each room on each day of the cycle.
import ../../share/terms { Label, Room, Slot }
import ../../share/wording
import ../../src/rotation { Board, Column, Reservation }
import ./dialogs { SubjectDialog, TitledDialog }
import ./parts { DayBadge }
import ./reservation_dialogs { RotatingDetails }
import ./reserve_forms { RotatingForm }
import ./shell { Shell }
import ./timetable { FreeTile, HeldTile, RoomTabs, Timetable }

view RotationScreen(edit room: Room = :gym) at "/rotation" in Shell {
  live board = await Server.rotation.board(@room)
  var reserving: Slot? = none
  var viewing: Reservation? = none

  <title>"Rotation"</title>
  <header>
    <hgroup>
      <h1>"Rotation"</h1>
      <p>
        "These reservations follow the {@board.columns.size}-day cycle, wherever a closure moves it."
      </p>
    </hgroup>
  </header>
  <RoomTabs room={edit @room}/>
  <Timetable bells={@board.bells}>
    for column in @board.columns {
      <CycleColumn column={column} on.reserve={@reserving = value} on.view={@viewing = value}/>
    }
  </Timetable>
  if @reserving is some(slot) {
    <ReserveSlotDialog slot={slot} on.close={@reserving = none}/>
  }
  if @viewing is some(pressed) {
    <HeldDialog pressed={pressed} on.close={@viewing = none}/>
  }
}

// It asks for its own room's board, since Back may take the screen to the other room.
view HeldDialog(pressed: Reservation, on.close) {
  live board = Server.rotation.board(pressed.slot.room)

  <SubjectDialog
    answer={@board.map(known => label_in(known, pressed.slot))}
    on_screen={some(pressed.label)}
    title={label => label.title}
    subtitle={wording.slot(pressed.slot)}
    noun="Reservation"
    gone="This reservation has been canceled."
    on.close={on.close()}
  >
    view details(label) {
      <RotatingDetails reservation={Reservation { ..pressed, label }} on.done={on.close()}/>
    }
  </SubjectDialog>
}

fn label_in(board: Board, slot: Slot) -> Label? {
  board.columns.flat_map(column => column.cells).first_where(cell => cell.slot == slot)?.label
}

view ReserveSlotDialog(slot: Slot, on.close) {
  var title = ""

  <TitledDialog
    title="Reserve the {slot.room.name}"
    subtitle="Every Day {slot.cycle_day}, period {slot.period}"
    on.close={on.close()}
  >
    <RotatingForm slot={slot} title={edit @title} on.done={on.close()}/>
  </TitledDialog>
}

view CycleColumn(column: Column, on.reserve: Slot, on.view: Reservation) {
  <div class="day">
    <h2>
      <DayBadge number={column.cycle_day}/>
      if column.next_date is some(date) { <small>"Next: {wording.short_date(date)}"</small> }
    </h2>
    for cell in column.cells {
      time = "Day {column.cycle_day}, period {cell.slot.period}"
      if cell.label is some(label) {
        <HeldTile
          time={time}
          label={label}
          on.click={on.view(Reservation { slot: cell.slot, label })}
        ></HeldTile>
      } else {
        <FreeTile time={time} on.click={on.reserve(cell.slot)}/>
      }
    }
  </div>
}
