// Scenes run the real main on a simulated network, disk and clock.
import test_tabs { css, open_tab }
import server/scenarios { checkpoint, wait }

// `signed_in` is for stet eval.
import ./testing/accounts { mailed_code, sign_in_by_form, signed_in }
import ./testing/readings { mailed }

// Starts the server and runs a scene. A scene starts on Monday 2027-03-01, just after 09:00 UTC.
pub fn play(scene: fn()) {
  settings: [Str] = [
    "ADMIN_EMAIL=office@example.com",
    "ADMIN_PASSWORD=a-password",
    "SMTP={scenarios.mail_relay_address("smtp")}",
    "MAIL_FROM=app@example.com",
    "SITE_URL=https://app.example",
  ]

  scenarios.run(main, settings: settings, scene)
}

test "README.md's snow day goes as it says" with scenarios, test_tabs {
  play(() => {
    office = open_tab("/")
    sign_in_by_form(office, "office", "a-password")
    office.click("Set it up")
    office.type("School's name", "Maple Street")
    office.type("First day", "2032-03-01")
    office.type("Last day", "2032-03-31")
    office.click("Open the room book")

    since = checkpoint()
    office.click("People")
    office.click("Invite someone")
    office.type("Their name", "Ann")
    office.type("Their email", "ann@example.com")
    office.click("Invite")
    ann = open_tab("/reset#{mailed_code("Ann", since)}", browser: "private")
    ann.type("Password", "her-own-password")
    ann.click("Set password")
    ann.click("Sign in with it")
    sign_in_by_form(ann, "Ann", "her-own-password")

    ann.click("Reserve Thu, Mar 4, period 2")
    ann.type("What's it for?", "2B PE")
    ann.click("Every Day 4")
    ann.click("Reserve every Day 4")

    office.click("Week")
    office.click("Reserve Fri, Mar 5, period 2")
    office.type("What's it for?", "Author's visit")
    office.click("Reserve Mar 5")

    office.click("Calendar")
    office.click("Tuesday, March 2: Day 2")
    expect office.is_visible("This makes 1 new clash")
    office.click("Close school")
    expect office.texts(css("td .status")) == ["Needs a period"]
    wait(15s)
    expect mailed(since, "ann").last()
      == "2B PE (Gym, Fri, Mar 5, period 2) now clashes, and needs another period."

    ann.click("Settle your 1 clash")
    ann.click("Move 2B PE on Fri, Mar 5 to period 3")
    ann.click("Week")
    expect ann.is_visible("Fri, Mar 5, period 2: Author's visit, School office")
    expect ann.is_visible("Fri, Mar 5, period 3: 2B PE, Ann")
    ann.click("Next week")
    ann.click("Next week")
    expect ann.is_visible("Mon, Mar 15, period 2: 2B PE, Ann")
  })
}
