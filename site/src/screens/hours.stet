// The slider for the hours on the water, and the plan's totals for them.
import json { Json }
import storage
import ../rules/advice { Advice }
import ../words

const step_minutes = 30
const longest_trip = 16 * 60

type TripMinutes = Int where step_minutes <= it <= longest_trip
data Wishes is Json { minutes: TripMinutes = 360 }

live wishes = storage.slot("trip", Wishes {})

pub live trip_minutes = @wishes.value.minutes

pub fn set_minutes(minutes: Int) {
  @wishes.set(Wishes { minutes: TripMinutes.of(minutes) else return })
}

// The least that the slider can be set to with time for every due string, if it goes that far.
pub fn minutes_to_offer(plan: Advice) -> Int? {
  needed = plan.minutes_for_due.ceil_div(step_minutes) * step_minutes
  if needed <= longest_trip { needed } else { none }
}

pub view Hours(plan: Advice) {
  <div class="card stack hours">
    <div class="row">
      <label for="hours">"Hours on the water"</label>
      <output class="end" for="hours">{words.duration(@trip_minutes)}</output>
    </div>
    <input
      id="hours"
      type="range"
      min={step_minutes}
      max={longest_trip}
      step={step_minutes}
      aria-valuetext={words.duration(@trip_minutes)}
      value={Int(@trip_minutes)}
      on.input={set_minutes(value)}
    />
    <dl class="totals">
      <div>
        <dt>"Crabs expected"</dt>
        <dd>
          if plan.crabs() is some(crabs) { {crabs.with_commas()} } else { "Not known" }
        </dd>
      </div>
      <div><dt>"Home after"</dt><dd>{words.duration(plan.minutes)}</dd></div>
      <div><dt>"Miles run"</dt><dd>{plan.miles.to_fixed(1)}</dd></div>
    </dl>
  </div>
}
