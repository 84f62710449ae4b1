import tasks
import test_tabs { BrowserTab, css }
import server/scenarios { becomes_true, wait }
import ./main { play }
import ./testing/accounts { invited }
import ./testing/acts { cancel_every, reserve_every, snow_day }
import ./testing/readings { reservation_in }
import ./testing/sample { gym_every }
import ./testing/staffrooms { open_school }

fn titles(tab: BrowserTab) -> List<Text> { tab.texts(css(".tile.held b")) }

test "a teacher reserves the library for Day 4, renames it and cancels it"
    with scenarios, test_tabs {
  play(() => {
    _ = open_school()
    tab = invited("Ann").0.open_tab("/rotation")
    tab.click("Library")
    tab.click("Reserve Day 4, period 2")
    tab.type("What's it for?", " ")
    tab.click("Reserve every Day 4")
    expect tab.is_visible("Say what it's for, in up to 60 characters.")
    tab.type("What's it for?", "2B redding")
    tab.click("Reserve every Day 4")
    tab.click("Gym")
    expect titles(tab) == [] and tab.count(css(".tile.free")) == 24

    tab.click("Library")
    tab.click("Day 4, period 2: 2B redding, Ann")
    tab.type("What's it for?", "2B reading")
    tab.click("Rename")
    expect titles(tab) == ["2B reading"]
    tab.click("Cancel every Day 4")
    tab.click("Yes, cancel it")
    expect titles(tab) == [] and tab.count(css("dialog")) == 0
  })
}

test "each cycle day shows its next date, after the closures" with scenarios, test_tabs {
  play(() => {
    office = open_school()
    snow_day(office, 3)
    wait(24h)
    expect office.open_tab("/rotation").texts(css("h2 small")) == [
      "Next: Wed, Mar 10", "Next: Tue, Mar 2", "Next: Thu, Mar 4", "Next: Fri, Mar 5",
      "Next: Mon, Mar 8", "Next: Tue, Mar 9",
    ]
  })
}

test "a colleague can't take, rename or cancel a reservation, but the secretary can cancel it"
    with scenarios, test_tabs {
  play(() => {
    (office, (ann, _), (bo, _)) = (open_school(), invited("Ann"), invited("Bo"))
    slot = gym_every(4, 2)
    reserve_every(ann, slot, "2B PE")
    tab = bo.open_tab("/rotation")
    tab.click("Day 4, period 2: 2B PE, Ann")
    expect not tab.is_visible("Rename") and not tab.is_visible("Cancel every Day 4")

    expect reserve_every(bo, slot, "4A PE") fails e
      and e.message == "Ann already has that period every Day 4."
    expect cancel_every(bo, slot) fails e and e.message == "That reservation belongs to Ann."
    renaming = Server.rotation.rename(slot, Edit.of("2B PE", "Mine"))
    expect bo.send(renaming) fails e and e.kind is :forbidden
    expect office.send(renaming) fails e and e.kind is :forbidden
    cancel_every(office, slot)
    expect becomes_true(15s, () => titles(tab) == [])
  })
}

test "a screen that's out of date can't cancel the slot's next holder" with scenarios {
  play(() => {
    (office, (ann, _), (bo, _)) = (open_school(), invited("Ann"), invited("Bo"))
    slot = gym_every(4, 2)
    reserve_every(ann, slot, "PE")
    seen = Seen.of(reservation_in(office, slot))
    cancel_every(ann, slot)
    reserve_every(bo, slot, "PE")
    expect office.send(Server.rotation.cancel(seen)) fails e and e.code == "changed_elsewhere"
  })
}

test "a day or a period that the school doesn't have is refused" with scenarios {
  play(() => {
    office = open_school()
    reserve_every(office, gym_every(6, 4), "Assembly")
    for slot in [gym_every(7, 1), gym_every(1, 5)] {
      expect reserve_every(office, slot, "Assembly") fails e and e.message.contains("no such day")
    }
  })
}

test "three teachers race for one slot, and exactly one gets it" with scenarios {
  play(() => {
    _ = open_school()
    teachers = ["Ann", "Bo", "Cy"].map(name => invited(name).0)
    call = Server.rotation.reserve(gym_every(4, 2), "PE")
    replies = simulate(only: [], () => tasks.map_index(3, i => teachers[i].post_call(call)))
    expect replies.count(reply => reply.status() == 200) == 1
  })
}
