// The secretary's settings for the school year, the cycle and the periods.
import editing { Draft }
import icons { Icon }
import locale
import router
import text_search
import time { TimeOfDay }
import widgets/combobox
import widgets/toasts
import ../../share/terms { Bell, max_periods }
import ../../src/setup { Settings }
import ./layout { Field }
import ./shell { Shell }

view SettingsScreen() at "/settings" in Shell {
  live zones = await Server.setup.zone_names()
  live saved = await Server.setup.current()

  <title>"Settings"</title>
  if @saved is some(settings) {
    <SettingsForm settings={settings} zones={@zones}/>
  } else {
    <SetupForm zones={@zones}/>
  }
}

view SettingsForm(settings: Settings, zones: List<Text>) {
  var draft = Draft.of(settings)

  <hgroup>
    <h1>"Settings"</h1>
    <p>
      "A new first day or cycle renumbers the whole year. Teachers are told of any new clashes."
    </p>
  </hgroup>
  <form
    class="settings"
    edits={edit @draft}
    key={1}
    on.submit={
      await Server.setup.update(form)
      toasts.show("The settings are saved.", kind: :success)
    }
  >
    <SchoolFields draft={edit @draft} zones={zones} zone={settings.zone else ""}/>
    <BellFields draft={edit @draft}/>
    <footer><button class="primary">"Save settings"</button></footer>
  </form>
}

view SetupForm(zones: List<Text>) {
  live own_zone: Text = locale.zone_name() else "UTC"
  var draft = Draft<Settings>.blank().preset((edit new) => {
    new.zone.set(@own_zone)
    new.cycle_length.set(6)
    new.bells.set(usual_bells())
  })

  <hgroup>
    <h1>"Set up the room book"</h1>
    <p>"You can change all of this later."</p>
  </hgroup>
  <form
    class="settings"
    edits={edit @draft}
    key={1}
    on.submit={
      await Server.setup.start(form)
      router.push("/calendar")
    }
  >
    <SchoolFields draft={edit @draft} zones={zones} zone={@own_zone}/>
    <BellFields draft={edit @draft}/>
    <footer><button class="primary">"Open the room book"</button></footer>
  </form>
}

// Six periods of 45 minutes, with an hour for lunch after the fourth.
fn usual_bells() -> List<Bell> {
  morning = TimeOfDay.of(8, 30, 0) else panic("that's a time of day")
  List.filled_by(6, i => {
    starts = morning.plus(50m * i + if i < 4 { 0m } else { 1h })
    Bell { starts, ends: starts.plus(45m) }
  })
}

view SchoolFields(edit draft: Draft<Settings>, zones: List<Text>, zone: Str) {
  var typed = ""
  live matches = zones.map(zone_option).filter(it => text_search.contains(it.label, @typed))

  <div class="card stack">
    <h2>"School year"</h2>
    <Field label="School's name" value={edit @draft.name} required/>
    <div class="pair">
      <Field label="First day" type="date" value={edit @draft.first_day} required/>
      <Field label="Last day" type="date" value={edit @draft.last_day} required/>
    </div>
    <Field label="Days in the cycle" type="number" value={edit @draft.cycle_length} required/>
    <p class="muted">"The first school day is Day 1. Weekends and closures are skipped."</p>
    <div>
      <label for="zone">"Time zone"</label>
      <combobox.SelectField
        id="zone"
        value={edit @draft.zone}
        saved={zone_option(zone)}
        options={some(@matches[..min(@matches.size, 50)].map(it => it))}
        on.search={@typed = value}
      />
    </div>
  </div>
}

fn zone_option(name: Text) -> combobox.Option {
  combobox.Option { value: name, label: name.replace("_", " ") }
}

// Periods are only added and removed at the end, since reservations know them by number.
view BellFields(edit draft: Draft<Settings>) {
  <div class="card stack">
    <h2>"Periods"</h2>
    for i, _ in @draft.bells key i {
      <div class="bell">
        <span><span class="wide-only">"Period "</span>"{i + 1}"</span>
        <div>
          <input
            type="time"
            aria-label="Period {i + 1} starts"
            value={edit @draft.bells[i].starts}
            required
          />
        </div>
        <span class="muted">"to"</span>
        <div>
          <input
            type="time"
            aria-label="Period {i + 1} ends"
            value={edit @draft.bells[i].ends}
            required
          />
        </div>
      </div>
    }
    <div class="row">
      <button
        type="button"
        disabled={@draft.bells.size >= max_periods}
        on.click={_ = @draft.bells.add()}
      >
        <Icon name={icons.plus}/>"Add a period"
      </button>
      <button
        type="button"
        class="ghost"
        disabled={@draft.bells.size <= 1}
        on.click={_ = @draft.bells.pop()}
      >
        "Remove the last"
      </button>
    </div>
  </div>
}
