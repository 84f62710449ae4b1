// What all the screens share, whether or not anyone is signed in.
import icons { Icon }
import ./parts { DayBadge }
import ./sign_in { SignInAgain }

pub view Layout(children: view()) {
  <title>"Day Four in the Gym"</title>
  if Server.session_ended { <SignInAgain/> }

  // An invisible screen keeps its typing and its scroll position.
  <div class.signed-out={Server.session_ended}>children()</div>

  // The last title wins, and the screen's may be private.
  if Server.session_ended { <title>"Sign in again"</title> }
}

// Goes around the screens that need no account.
pub view Lobby(children: view()) in Layout { <Entrance>children()</Entrance> }

pub view Entrance(children: view()) {
  <main class="entrance">
    <div class="stack">
      <p class="wordmark"><Icon name={icons.volleyball}/>"Day Four in the Gym"</p>
      <p class="muted">"The school's room book, which keeps up with snow days."</p>
      <p class="row" aria-hidden="true">
        <DayBadge number={2}/>
        <DayBadge number={3}/>
        <Icon name={icons.snowflake}/>
        <DayBadge number={4}/>
        <DayBadge number={5}/>
      </p>
    </div>
    children()
  </main>
}

// An input and its label. If what's typed is refused, Stet puts the reason after the label, inside
// the div.
pub view Field(label: Str, ...input) {<div><label>{label} <input .../></label></div>}
