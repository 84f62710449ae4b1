// The repeating timetable: who has each room on each day of the cycle.
import ../../share/terms { Room, Slot }
import ../../share/wording
import ../../src/rotation { Column, Reservation }
import ./parts { DayBadge, TitledDialog }
import ./reservation_dialogs { Gone, RotatingDetails }
import ./reserve_forms { RotatingForm }
import ./shell { Shell }
import ./timetable { FreeTile, HeldTile, RoomTabs, Timetable }

view RotationScreen(edit room: Room = :gym) at "/rotation" in Shell {
  live board = await Server.rotation.board(@room)
  live cells = @board.columns.flat_map(column => column.cells)
  var reserving: Slot? = none
  var viewing: Slot? = none

  <title>"Rotation"</title>
  <header>
    <hgroup>
      <h1>"Rotation"</h1>
      <p>
        "These reservations follow the {@board.columns.size}-day cycle, wherever a closure moves it."
      </p>
    </hgroup>
  </header>
  <RoomTabs room={edit @room}/>
  <Timetable bells={@board.bells}>
    for column in @board.columns {
      <CycleColumn column={column} on.reserve={@reserving = value} on.view={@viewing = value}/>
    }
  </Timetable>
  if @reserving is some(slot) {
    <ReserveDialog slot={slot} on.close={@reserving = none}/>
  }
  if @viewing is some(slot) {
    found = @cells.first_where(cell => cell.slot == slot)?.label
    <TitledDialog
      title={found?.title else "Reservation"}
      subtitle={wording.slot(slot)}
      on.close={@viewing = none}
    >
      if found is some(label) {
        <RotatingDetails reservation={Reservation { slot, label }} on.done={@viewing = none}/>
      } else {
        <Gone/>
      }
    </TitledDialog>
  }
}

view ReserveDialog(slot: Slot, on.close) {
  var title = ""

  <TitledDialog
    title="Reserve the {slot.room.name}"
    subtitle="Every Day {slot.cycle_day}, period {slot.period}"
    on.close={on.close()}
  >
    <RotatingForm slot={slot} title={edit @title} on.done={on.close()}/>
  </TitledDialog>
}

view CycleColumn(column: Column, on.reserve: Slot, on.view: Slot) {
  <div class="day">
    <h2>
      <DayBadge number={column.cycle_day}/>
      if column.next_date is some(date) { <small>"Next: {wording.short_date(date)}"</small> }
    </h2>
    for cell in column.cells {
      time = "Day {column.cycle_day}, period {cell.slot.period}"
      if cell.label is some(label) {
        <HeldTile time={time} label={label} on.click={on.view(cell.slot)}></HeldTile>
      } else {
        <FreeTile time={time} on.click={on.reserve(cell.slot)}/>
      }
    }
  </div>
}
