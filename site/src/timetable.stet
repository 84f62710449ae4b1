// The timetable that the week and the rotation are both drawn on: a column for each day, and a row
// for each period.
import icons { Icon }
import widgets/tabs
import ../../share/terms { Bell, Label, Room }
import ../../share/wording

pub view RoomTabs(edit room: Room) {
  <tabs.Tabs
    id="rooms"
    aria-label="Room"
    items={Room.all}
    selected={@room}
    on.select={@room = value}
  >
    view label(tab) {
      <Icon name={if tab is :gym { icons.volleyball } else { icons.book_open }}/>
      {tab.label}
    }
  </tabs.Tabs>
}

// Each child is a `<div class="day">`, with a heading and then a tile for each period.
pub view Timetable(bells: List<Bell>, children: view()) {
  <tabs.Panel
    id="rooms"
    class="timetable"
    style.grid-template-rows="auto repeat({bells.size}, auto)"
  >
    <div class="day bells">
      <span></span>
      for i, bell in bells key i {
        <p>
          <b><span class="wide-only">"Period "</span>"{i + 1}"</b>
          <small>{wording.bell(bell)}</small>
        </p>
      }
    </div>
    children()
  </tabs.Panel>
}

// `time` says which tile this is, for someone who can't see its row and column.
pub view FreeTile(time: Str, ...button) {
  <button class="plain tile free" aria-label="Reserve {time}" ...>
    <span><Icon name={icons.plus}/>"Reserve"</span>
  </button>
}

pub view HeldTile(time: Str, label: Label, children: view(), ...button) {
  <button
    class="plain tile held"
    class.mine={label.is_mine}
    aria-label="{time}: {label.title}, {label.holder}"
    ...
  >
    <b>{label.title}</b>
    <small>
      if label.is_mine { "You" } else { {label.holder} }
    </small>
    children()
  </button>
}
