// What becomes of moves and skips when the calendar changes, and changes back.
import server/scenarios { TestClient, kill, start }
import ../share/terms { Period, Standing }
import ./agenda
import ./clashes
import ./closures { Closure, snow_day, undo_snow_day }
import ./dated { gym_on }
import ./lessons { Staffroom, after_the_snow, anns_lesson, move_lesson }
import ./main { play }
import ./notices { told }
import ./preview
import ./school { march }
import ./week { gym_day }

const lesson = "2B PE (Gym, Fri, Mar 5, period 2)"

// Ann has settled her clash on March 5, and a second snow day has then taken her lesson to March 8.
fn after_a_second_snow_day(to: Period? = 4) -> Staffroom {
  people = after_the_snow()
  move_lesson(people.ann, anns_lesson(5), :clash, to)
  snow_day(people.office, 3)
  people
}

fn preview_reopening(office: TestClient) -> preview.Preview {
  closure = Closure { first: march(3), last: march(3), reason: "Snow day" }
  office.send(Server.preview.reopening(closure))
}

test "a move or a skip comes back when its closure is taken back, even after a restart"
    with scenarios {
  (to, period_four, news) = each(
    (some(Period(4)), "2B PE", "your move to period 4 is back."),
    (none, "", "your skip is back."),
  )
  play(() => {
    Staffroom { office, ann, bo } = after_a_second_snow_day(to: to)
    expect gym_day(bo, 5) == ["", "Picture day", "", ""] and gym_day(bo, 8) == ["", "2B PE", "", ""]
    kill()
    start([])

    expect preview_reopening(office).new_clashes.is_empty()
    undo_snow_day(office, 3)
    expect gym_day(bo, 5) == ["", "Picture day", "", period_four]
    expect [ann, bo].all(it => it.send(Server.agenda.clash_count()) == 0)
    expect ann.send(Server.notices.mine()).map(it => it.lines) == [
      ["{lesson} is on that date again, so {news}"],
      ["{lesson} is no longer on that date, so your move or skip is set aside."],
      ["{lesson} now clashes, and needs another period."],
    ]
  })
}
