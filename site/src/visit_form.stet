// The form in which its holder gives a visit a new date.
import calls
import time { Date }
import widgets/toasts
import ../../share/terms { Period, Periods, Place }
import ../../share/wording
import ../../src/free_periods { Offer }
import ../../src/visits { Visit }
import ./layout { Field }
import ./parts { OfferedPeriod }

pub view ChangeDate(place: Place, on.done) {
  live found = Server.visits.at(place)

  if @found is some(some(visit)) { <VisitForm visit={visit} on.done={await on.done()}/> }
}

view VisitForm(visit: Visit, on.done) {
  live decision = calls.deciding_on(visit)
  var date: Date? = none
  live offer = Server.visits.offer(visit.place, @date else visit.place.date)

  fn save(new_date: Date, periods: Periods) {
    message = "{visit.title} is now on {wording.short_date(new_date)}."
    await Server.visits.change_date(@decision.seen, new_date, periods)
    toasts.show(message, kind: :success)
    await on.done()
  }

  <form
    on.submit={
      // allow(unchecked-edit): the ticks are only suggested, and the decision guards the visit.
      await save(form)
    }
  >
    <p>
      "This gives up {wording.periods(visit.periods)} of {wording.long_date(visit.place.date)}."
    </p>
    <Field label="New date" name="new_date" type="date" value={edit @date} required autofocus/>
    match @offer {
      none => {}
      some(:refused(_)) if @date is none => {}
      some(:refused(why)) => <p class="alert warning" role="status">{why}</p>
      some(:free(offers)) => <PeriodBoxes key={@date} offers={offers} old_periods={visit.periods}/>
    }
    <footer>
      <button class="primary" disabled={@offer is not some(:free(_))}>"Save the new date"</button>
    </footer>
  </form>
}

view PeriodBoxes(offers: List<Offer>, old_periods: List<Period>) {
  live free = offers.map(offer => offer.period)
  var ticked = @free.filter(period => old_periods.has(period))

  // A ticked period stays listed if it's taken meanwhile, or the visit would be saved without it.
  live listed = (@free + @ticked.filter(period => not @free.has(period))).sorted()

  <fieldset class="periods">
    <legend>"Free periods that day"</legend>
    for period in @listed {
      <label>
        <input
          type="checkbox"
          name="periods"
          value="{period}"
          checked={@ticked.has(period)}
          on.change={
            if checked { @ticked.push(period) } else { @ticked.retain(it => it != period) }
          }
        />
        <OfferedPeriod period={period} offers={offers}/>
      </label>
    }
  </fieldset>
}
