// The day that's planned, and the six after it.
import icons { Icon }
import locale
import worker
import ../rules/advice { Advice }
import ../rules/week { Later, later_days }
import ../store
import ../words
import ./hours { minutes_to_offer }

// No work is begun while the hours slider is still moving.
const settling = 150ms

// Six more plans would hold up the slider on a large book, so they're made on another thread.
fn days_after(plan: Advice, minutes: Size) -> List<Later> {
  (fleet, lessons, waters) = (store.fleet, store.lessons, store.waters)
  found = await worker.run(() => week.days_after(plan, fleet, lessons, waters, minutes))

  // With no network, the worker's script may not load.
  found else week.days_after(plan, fleet, lessons, waters, minutes)
}

pub view WeekAhead(plan: Advice, minutes: Size) {
  var later = List<Later>()

  task look_ahead {
    restart on plan, minutes, store.fleet, store.lessons

    @later = []
    await sleep(settling)
    @later = await days_after(plan, minutes)
  }

  <section class="week" aria-busy={@later.is_empty()}>
    <hgroup>
      <h2>"The week ahead"</h2>
      <p>"With {words.duration(minutes)} a day, if each day's plan is followed."</p>
    </hgroup>
    <ol>
      <DayAhead day={plan.day} plan={plan}/>
      for day in plan.day + 1..=plan.day + later_days {
        <DayAhead day={day} plan={@later.first_where(it => it.day == day)?.plan}/>
      }
    </ol>
  </section>
}

view DayAhead(day: Int, plan: read Advice?) {
  is_in_port = store.fleet.in_port.has(day)
  has_warning = plan is some(it) and (it.is_long_stay or not it.missed.is_empty())

  <li class="day" class.stays-in={is_in_port} class.stands-out={has_warning}>
    <h3>
      {words.brief_date(day)}
      if has_warning { <Icon name={icons.triangle_alert}/> }
    </h3>
    <div>
      if plan is some(found) {
        if is_in_port { <p class="muted">"Marked in port"</p> }
        <Trip plan={found}/>
      } else {
        <p class="muted">
          if is_in_port { "In port" } else { "Planning…" }
        </p>
      }
    </div>
  </li>
}

view Trip(plan: Advice) {
  sketch = store.sketch
  unmet = plan.unmet_choices().map(string => string.name)

  if not plan.missed.is_empty() {
    <p class="trouble">
      <strong>"Won't fit: {locale.list(plan.missed.map(string => string.name))}."</strong>
      " Hauling every due string needs {words.duration(minutes_to_offer(plan) else plan.minutes_for_due)}."
    </p>
  }
  if plan.is_long_stay {
    <p class="trouble"><strong>"A long stay."</strong>" {words.long_stay(plan.next_sailing)}"</p>
  }
  if not unmet.is_empty() {
    <p class="unmet">"Chosen, but no time: {locale.list(unmet)}."</p>
  }
  if plan.visits.is_empty() {
    <p class="muted">
      if plan.is_short_of_time() { "No time to haul a string" } else { "Nothing worth hauling" }
    </p>
  } else {
    <p class="length">"{words.strings(plan.visits.size)} in {words.duration(plan.minutes)}"</p>
    <ul>
      for visit in plan.visits key visit.string.id {
        <li>
          {visit.string.name}
          <small>
            " on {sketch.name_of(visit.string.ground)}"
            if visit.shift is some(shift) { ", move to {sketch.name_of(shift.berth.ground)}" }
          </small>
        </li>
      }
    </ul>
  }
}
