// Who may see and do what. Everyone who is signed in may read the whole book, so most of this is
// about who may change a row. An export that's only for a secretary takes `Staff`.
import calls
import ./school { School }
import ./state { State }

// The page offers the secretary the setup form when a query is refused with this code.
pub fn school(db: State) -> School {
  db.school
    else fail calls.not_found("The room book hasn't been set up yet.").with_code("not_set_up")
}
