// The frame around every screen that needs an account.
import avatar { Avatar }
import icons { Icon }
import router
import widgets/dialog
import widgets/toasts
import ../../src/account
import ../../src/agenda
import ./layout { Layout }

pub view Shell(children: view()) in Layout {
  live me = await Server.account.me()
  live clash_count = await Server.agenda.clash_count()

  // A snow day changes everyone's screens, so they follow what other people do.
  task live { await Server.follow_changes() }

  // Periods end and days turn over with nothing being saved.
  task follow_clock {
    loop {
      await sleep(5m)
      Server.refresh()
    }
  }

  <div class="shell side">
    <header>
      <a class="brand" href="/">
        <Icon name={icons.volleyball}/>{@me.school_name else "Room book"}
      </a>
      <nav aria-label="Main">
        <NavLink to="/" section=""><Icon name={icons.calendar_days}/>"Week"</NavLink>
        <NavLink to="/mine" section="mine">
          <Icon name={icons.backpack}/>"My lessons"
          if @clash_count > 0 { <span class="count">"{@clash_count}"</span> }
        </NavLink>
        <NavLink to="/rotation" section="rotation"><Icon name={icons.repeat}/>"Rotation"</NavLink>
        <NavLink to="/calendar" section="calendar">
          <Icon name={icons.snowflake}/>"Calendar"
        </NavLink>
        <NavLink to="/events" section="events"><Icon name={icons.star}/>"Events"</NavLink>
        <NavLink to="/clashes" section="clashes">
          <Icon name={icons.triangle_alert}/>"Clashes"
        </NavLink>
        if @me.is_secretary {
          <NavLink to="/people" section="people"><Icon name={icons.users}/>"People"</NavLink>
          <NavLink to="/settings" section="settings">
            <Icon name={icons.settings}/>"Settings"
          </NavLink>
        }
      </nav>
      <a class="account-link" href="/account" aria-label="Your account">
        <Avatar name={@me.name}/>
        <span class="wide-only">{@me.name}</span>
      </a>
    </header>
    <main class="flow">children()</main>
  </div>
  <dialog.ConfirmDialog/>
  <toasts.ToastList/>
}

view NavLink(to: Href, section: Str, children: view()) {
  live is_current = (router.segments().first() else "") == section

  <a href={to} aria-current={if @is_current { "page" }}>
    children()
  </a>
}
