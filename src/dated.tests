import tasks
import server/scenarios { wait }
import ./main { play }
import ./setup
import ./testing/accounts { invited, signed_in }
import ./testing/acts { cancel_once, refusal, reserve_every, reserve_once, snow_day }
import ./testing/readings { reservation_at }
import ./testing/sample { gym_every, gym_on, march, sample_settings }
import ./testing/staffrooms { open_school }

test "only a free period of a school day can be reserved" with scenarios {
  play(() => {
    (office, (ann, _)) = (open_school(), invited("Ann"))
    snow_day(office, 2)
    reserve_every(ann, gym_every(4, 2), "2B PE")

    // The snow day has taken Day 4 from March 4 to March 5.
    expect refusal(() => reserve_once(office, gym_on(5, 2), "Play"))
      == "The gym is already taken in period 2 that day."
    expect refusal(() => reserve_once(office, Place { ..gym_on(5, 2), room: :library }, "Play"))
      == "accepted"
    expect refusal(() => reserve_once(office, gym_on(4, 2), "Play")) == "accepted"
    expect refusal(() => reserve_once(ann, gym_on(4, 2), "Play"))
      == "The gym is already taken in period 2 that day."
    expect refusal(() => reserve_once(ann, gym_on(2, 2), "Play")) == "There's no school that day."
    expect refusal(() => reserve_once(ann, gym_on(6, 2), "Play")) == "There's no school that day."
    expect refusal(() => reserve_once(ann, gym_on(4, 5), "Play")) == "The school has no period 5."
  })
}

test "a period can be reserved until it ends" with scenarios {
  play(() => {
    office = open_school()
    wait(30m)
    expect refusal(() => reserve_once(office, gym_on(1, 1), "Play"))
      == "Period 1 of that day is already over."
    expect refusal(() => reserve_once(office, gym_on(1, 2), "Play")) == "accepted"
    wait(23h)
    expect refusal(() => reserve_once(office, gym_on(1, 4), "Play"))
      == "Period 4 of that day is already over."
  })
}

test "whether a period is over goes by the school's clock" with scenarios {
  play(() => {
    office = signed_in("office")
    office.send(Server.setup.start(setup.Settings { ..sample_settings(), zone: "America/Chicago" }))

    // It's 3 in the morning there.
    expect refusal(() => reserve_once(office, gym_on(1, 1), "Play")) == "accepted"
  })
}

test "of several periods, none is reserved if one is taken" with scenarios {
  play(() => {
    office = open_school()
    reserve_once(office, gym_on(9, 3), "Picture day")
    expect office.send(Server.dated.reserve(march(9), :gym, [2, 3], "Play")) fails e
      and e.message.contains("period 3")
    expect office.send(Server.dated.reserve(march(9), :gym, [], "Play")) fails e
      and e.message == "Choose at least one period."
    expect refusal(() => reserve_once(office, gym_on(9, 2), "Play")) == "accepted"
  })
}

test "a request that names more periods than a day can have is refused" with scenarios {
  play(() => {
    office = open_school()
    for (count, status) in [(13, 400), (20_000, 400), (12, 200)] {
      periods = List.filled(count, "2").join(",")
      body = `{"date":"2027-03-31","room":"gym","title":"Play","periods":[` + periods + "]}"
      expect office.post("/_calls/dated/reserve", body).status() == status
    }
  })
}

test "three teachers race for one date, and exactly one gets it" with scenarios {
  play(() => {
    _ = open_school()
    teachers = ["Ann", "Bo", "Cy"].map(name => invited(name).0)
    call = Server.dated.reserve(march(9), :library, [2, 3], "Author's visit")
    replies = simulate(only: [], () => tasks.map_index(3, i => teachers[i].post_call(call)))
    expect replies.count(reply => reply.status() == 200) == 1
  })
}

test "a screen that's out of date can't cancel the period's next holder" with scenarios {
  play(() => {
    (office, (ann, _), place) = (open_school(), invited("Ann"), gym_on(9, 3))
    reserve_once(office, place, "Play")
    seen = Seen.of(reservation_at(office, place))
    cancel_once(office, place)
    reserve_once(ann, place, "Play")
    expect office.send(Server.dated.cancel(seen)) fails e and e.code == "changed_elsewhere"
  })
}
