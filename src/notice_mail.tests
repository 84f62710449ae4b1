import server/scenarios { becomes_true, checkpoint, kill, last_as_reply, set_peer, start, wait }
import ../share/terms { Place, Slot }
import ./closures
import ./main { play }
import ./people
import ./testing/accounts { id_of }
import ./testing/acts { cancel_once, reserve_every, reserve_once, snow_day, undo_snow_day }
import ./testing/readings { mailed, notice_lines }
import ./testing/sample { gym_on, march }
import ./testing/staffrooms { Staffroom, before_the_snow }

test "only the teacher with a new clash is mailed, even if the server stops right then"
    with scenarios {
  play(() => {
    Staffroom { office, .. } = before_the_snow()
    since = checkpoint()
    snow_day(office, 2)
    kill()
    start([])
    expect becomes_true(5m, () => not since.outgoing_calls("MAIL ann@example.com").is_empty())
    body = last_as_reply(since.outgoing_calls("MAIL ann@example.com")).body
    expect body.contains("2B PE (Gym, Fri, Mar 5, period 2) now clashes")
    expect body.contains("https://app.example/mine")
    expect since.outgoing_calls("MAIL bo@example.com").is_empty()
  })
}

test "a teacher with two new clashes gets one mail that has both" with scenarios {
  play(() => {
    Staffroom { office, ann, bo } = before_the_snow()
    reserve_every(ann, Slot { cycle_day: 5, room: :library, period: 3 }, "2B reading")
    reserve_once(bo, Place { date: march(8), room: :library, period: 3 }, "Poet")
    since = checkpoint()
    snow_day(office, 2)
    wait(5m)
    mails = since.outgoing_calls("MAIL ann@example.com")
    body = last_as_reply(mails).body
    expect mails.size == 1 and body.contains("2B PE (Gym, Fri, Mar 5, period 2) now clashes")
    expect body.contains("2B reading (Library, Mon, Mar 8, period 3) now clashes")
  })
}

test "someone who has been disabled isn't mailed" with scenarios {
  play(() => {
    Staffroom { office, .. } = before_the_snow()
    office.send(Server.people.set_disabled(id_of(office, "Ann"), true))
    since = checkpoint()
    snow_day(office, 2)
    wait(5m)
    expect since.outgoing_calls("MAIL ann@example.com").is_empty()
  })
}

test "a line break in a closure's reason doesn't stop the mail" with scenarios {
  play(() => {
    Staffroom { office, .. } = before_the_snow()
    since = checkpoint()
    _ = office.send(Server.closures.close(march(2), none, "Snow\r\nBcc: mal@example.com"))
    expect becomes_true(5m, () => not since.outgoing_calls("MAIL ann@example.com").is_empty())
    expect since.outgoing_calls("MAIL mal@example.com").is_empty()
  })
}

// ## The order of the mails

test "a closure's mail that was held up doesn't arrive after the reopening's" with scenarios {
  play(() => {
    Staffroom { office, .. } = before_the_snow()
    since = checkpoint()
    set_peer("smtp", :down)
    snow_day(office, 2)
    wait(20m)
    set_peer("smtp", :ok)
    undo_snow_day(office, 2)
    wait(30m)
    mails = since.outgoing_calls("MAIL ann@example.com")
    expect mails.map(it => Text(it.body.lines()[0])) == [
      "2B PE (Gym, Fri, Mar 5, period 2) now clashes, and needs another period.",
      "2B PE (Gym, Fri, Mar 5, period 2) is no longer on that date, so its clash is gone.",
    ]
  })
}

test "a mail that has been given up doesn't hold up the next" with scenarios {
  play(() => {
    Staffroom { office, .. } = before_the_snow()
    set_peer("smtp", :down)
    snow_day(office, 2)
    wait(80h)
    since = checkpoint()
    set_peer("smtp", :ok)
    undo_snow_day(office, 2)
    wait(30m)
    expect mailed(since, "ann")
      == ["2B PE (Gym, Fri, Mar 5, period 2) is no longer on that date, so its clash is gone."]
  })
}

type Relay = working | down | slow
type Pause = none_at_all | seconds | minutes | restart
data Round { relay: Relay, is_for_ann: Bool, pause: Pause }

test "whatever the relay does, each teacher's mails come in the order of their notices" (
  rounds: [Round; 8],
) with scenarios {
  set_time_limit(5m)
  play(() => {
    Staffroom { office, ann, bo } = before_the_snow()
    since = checkpoint()
    for i, round in rounds {
      set_peer("smtp", response_of(round.relay), optional: true)
      reserve_once(if round.is_for_ann { ann } else { bo }, gym_on(9, 1), "Event {i}")
      cancel_once(office, gym_on(9, 1))
      match round.pause {
        :none_at_all => {}
        :seconds => wait(5s)
        :minutes => wait(5m)
        :restart => {
          kill()
          start([])
        }
      }
    }

    set_peer("smtp", :ok, optional: true)
    wait(30m)
    expect mailed(since, "ann") == notice_lines(ann).reversed()
    expect mailed(since, "bo") == notice_lines(bo).reversed()
  })
}

table response_of(relay: Relay) -> scenarios.PeerResponse {
  :working => :ok
  :down    => :down
  :slow    => :slow(3s)
}
