// Who may see and do what. Everyone who is signed in may read the whole book, so most of this is
// about who may change a row. An export that's only for a secretary takes `Staff`.
import calls
import server/backend { Tx, User }
import server/private_rows { Private }
import ../share/terms { Label, Place, Slot, Title }
import ./account
import ./roles
import ./school { School }
import ./state { Dated, Event, Rotating, State }

// The page offers the secretary the setup form when a query is refused with this code.
pub fn school(db: State) -> School {
  db.school
    else fail calls.not_found("The room book hasn't been set up yet.").with_code("not_set_up")
}

// Returns none if the row is someone else's.
pub fn own<T>(user: User, stored: Private<T>) -> read T? {
  from stored

  claim if result is not none { stored.owner == user.id }

  stored.read(private_rows.read_as(user.id))
}

// To move is to move or skip one lesson of a rotating reservation.
pub type Action = change | move | cancel

// The screens ask this too, so they offer only what the server would allow.
table may(action: Action, is_holder: Bool, is_secretary: Bool) -> Bool {
  _                | true | _    => true
  :move or :cancel | _    | true => true
  _                | _    | _    => false
}

pub fn label(db: State, user: User, holder_id: Str, title: Title) -> Label {
  is_mine = holder_id == user.id
  Label {
    title,
    holder: account.name_of(db, holder_id),
    is_mine,
    may_cancel: may(:cancel, is_mine, roles.is_secretary(user.role)),
  }
}

pub fn may_move(user: User, label: Label) -> Bool {
  may(:move, label.is_mine, roles.is_secretary(user.role))
}

pub fn dated_label(db: State, user: User, place: Place) -> Label? {
  saved = try db.dated.get(place.id())
  own_label = label(db, user, saved.holder_id, saved.title)
  if saved.event_id is none { return own_label }
  Label { ..own_label, may_cancel: false, event_id: saved.event_id }
}

pub fn rotating_label(db: State, user: User, slot: Slot) -> Label? {
  saved = try db.rotating.get(slot.id())
  label(db, user, saved.holder_id, saved.title)
}

// Returns the reservation if the caller may do `action` to it.
pub fn rotating(db: State, tx: Tx, slot: Slot, action: Action) -> Rotating {
  saved =
    db.rotating.get(slot.id()) else fail calls.not_found("That reservation has been canceled.")
  permit(db, tx, saved.holder_id, action)
  saved
}

pub fn dated(db: State, tx: Tx, place: Place, action: Action) -> Dated {
  saved = db.dated.get(place.id())
    else fail calls.not_found("That reservation has been canceled, or given a new date.")
  if saved.event_id is not none {
    fail calls.forbidden(
      "That's part of an event, which a secretary changes or cancels as a whole."
    )
  }

  permit(db, tx, saved.holder_id, action)
  saved
}

// Any secretary may change any event, so the exports that do so take `Staff`.
pub fn may_change_events(user: User) -> Bool { roles.is_secretary(user.role) }

pub fn event(db: State, id: Text) -> Event {
  db.events.get(id) else fail calls.not_found("That event has been canceled.")
}

fn permit(db: State, tx: Tx, holder_id: Str, action: Action) {
  if not may(action, holder_id == tx.user_id, roles.is_secretary(tx.role)) {
    fail calls.forbidden("That reservation belongs to {account.name_of(db, holder_id)}.")
  }
}
