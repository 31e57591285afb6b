// The first screen: which strings to haul, move and leave.
import icons { Icon }
import extra/zoomable { Zoomable }
import widgets/toasts
import ../app { Layout }
import ../calendar
import ../chart/chart { Buoy, Chart, Shift, Tone }
import ../rules/advice { Advice, CutOff, Visit }
import ../rules/book { Choice }
import ../rules/survey { Forecast }
import ../store
import ../words
import ./days_in_port { DaysInPort }
import ./first_steps { FirstSteps }
import ./hours { Hours, minutes_to_offer, set_minutes }
import ./week_ahead { WeekAhead }

// The string under the pointer in the lists is lit on the chart.
var lit: Int? = none

// The string may go to another list, so the focus follows it there.
fn set_chosen(choice: Choice, is_chosen: Bool) {
  problem =
    store.change(book => if is_chosen { book.choose_haul(choice) } else { book.take_back(choice) })
  if problem is some(message) { return toasts.show(message, kind: :warning) }
  @lit = none
  Window.focus("string-{choice.string_id}")
}

view PlanScreen(edit today: Bool = false) at "/" in Layout {
  live next_day = store.book.in_port.next_sailing(calendar.today)
  live is_tomorrow = @next_day == calendar.today + 1
  live day = if @today { calendar.today } else { @next_day }
  live surveyed = survey.survey(store.fleet, store.lessons, store.waters, @day)
  live plan = advice.advise(store.fleet, @surveyed, hours.trip_minutes)

  <title>"Plan · Crab Pot Haul Book"</title>
  <header>
    <hgroup>
      <h1>
        if @today {
          "Today's haul"
        } else if @is_tomorrow {
          "Tomorrow's haul"
        } else {
          "The next haul"
        }
      </h1>
      <p class="row">
        <span>{words.long_date(@day)}</span>
        if store.book.in_port.has(@day) { <span class="tag tone-due">"Marked in port"</span> }
      </p>
    </hgroup>
    <div class="segmented" role="group" aria-label="Day to plan">
      <button aria-pressed={@today} on.click={@today = true}>"Today"</button>
      <button aria-pressed={not @today} on.click={@today = false}>
        if @is_tomorrow { "Tomorrow" } else { {words.brief_date(@next_day)} }
      </button>
    </div>
  </header>
  <div class="beside-chart">
    <div class="chart-side">
      <div class="chart-frame">
        <Zoomable label="Chart of the trip" most={4.0}><PlanChart plan={@plan}/></Zoomable>
      </div>
      <Legend plan={@plan}/>
    </div>
    <div class="stack">
      <DaysInPort/>
      if @surveyed.strings.is_empty() {
        <FirstSteps/>
      } else {
        <Hours plan={@plan}/>
        if not @plan.missed.is_empty() { <Missed plan={@plan}/> }
        if @plan.is_long_stay { <LongStay plan={@plan}/> }
        if not @plan.cut_off.is_empty() { <OverLand strings={@plan.cut_off}/> }
        <ToHaul plan={@plan}/>
        if not @plan.left.is_empty() { <ToLeave plan={@plan}/> }
      }
    </div>
  </div>
  if not @surveyed.strings.is_empty() {
    <WeekAhead plan={@plan} minutes={hours.trip_minutes}/>
  }
}

fn tone_of(visit: Visit) -> Tone {
  if visit.is_due { :due } else { :haul }
}

view PlanChart(plan: Advice) {
  <Chart label="The trip's course, and each string">
    <polyline class="track" points={chart.points(plan.track)}/>
    for visit in plan.visits key visit.string.id {
      if visit.shift is some(shift) { <Shift way={shift.way}/> }
    }
    for left in plan.left key left.string.id { <StringBuoy string={left.string} tone={:idle}/> }
    for string in plan.missed { <StringBuoy string={string} tone={:missed} badge="!"/> }
    for i, visit in plan.visits key visit.string.id {
      <StringBuoy string={visit.string} tone={tone_of(visit)} badge="{i + 1}"/>
      if visit.shift is some(shift) {
        <Buoy spot={shift.berth.spot} name="" tone={:move} badge="{i + 1}"/>
      }
    }
  </Chart>
}

view StringBuoy(string: Forecast, tone: Tone, badge: Str = "") {
  <Buoy
    spot={string.spot}
    name={string.name}
    tone={tone}
    badge={badge}
    fill={string.fill}
    is_lit={@lit == string.id}
  />
}

view Legend(plan: Advice) {
  due = plan.visits.filter(visit => visit.is_due).map(visit => visit.string) + plan.missed

  <ul class="legend">
    <li class="tone-due">{due_words(due)}</li>
    if not plan.missed.is_empty() { <li class="tone-missed">"Won't fit"</li> }
    <li class="tone-haul">"Haul"</li>
    <li class="tone-move">"Move to"</li>
    <li class="tone-idle">"Leave"</li>
    <li class="note">"Rings show how full. Greener ground is richer."</li>
  </ul>
}

view Missed(plan: Advice) {
  <div class="missed" role="status">
    <h2><Icon name={icons.triangle_alert}/>"{due_words(plan.missed)}, and won't fit"</h2>
    <ul>
      for string in plan.missed {
        <li id="string-{string.id}" tabindex="-1">
          <strong>{string.name}</strong>
          ", {words.unbroken(words.days(string.soak))} on {store.sketch.name_of(string.ground)}"
          if is_under_limit(string) {
            " " <span class="tag tone-due">{words.unbroken(why_due(string, plan))}</span>
          }
          if plan.chosen.has(string.id) {
            " "
            <span class="tag tone-idle">"No time"</span> " "
            <YourChoice string={string} day={plan.day}/>
          }
        </li>
      }
    </ul>
    if minutes_to_offer(plan) is some(needed) {
      <button class="small" on.click={set_minutes(needed)}>
        "Allow {words.duration(needed)} to haul every due string"
      </button>
    } else {
      <p>"Hauling every due string would take {words.duration(plan.minutes_for_due)}."</p>
    }
  </div>
}

view LongStay(plan: Advice) {
  <div class="long-stay" role="status">
    <h2><Icon name={icons.triangle_alert}/>"A long stay in port"</h2>
    <p>{words.long_stay(plan.next_sailing)}</p>
  </div>
}

view OverLand(strings: [CutOff]) {
  <div class="over-land" role="status">
    <h2><Icon name={icons.triangle_alert}/>"No way found by water from the harbor"</h2>
    <ul>
      for string in strings {
        <li>
          "To " <strong>{string.name}</strong>
          if not string.at_string { "'s new spot" } else if string.at_berth { ", or its new spot" }
        </li>
      }
    </ul>
    <p>
      "The course is drawn straight over the land, so the hours may be too few. The sketch may be missing a channel."
    </p>
  </div>
}

view ToHaul(plan: Advice) {
  <div class="strings">
    <h2>"Haul, in this order"</h2>
    if plan.visits.is_empty() {
      <p class="muted">
        if plan.is_short_of_time() {
          "There isn't time to haul a string and get home."
        } else {
          "Nothing is worth the run yet. Stay in, and let the pots fish."
        }
      </p>
    }
    <ol class="to-haul">
      for i, visit in plan.visits key visit.string.id {
        <Row string={visit.string} tone={tone_of(visit)} badge="{i + 1}" arrives={visit.arrives}>
          if visit.is_due {
            <span class="tag tone-due">{words.unbroken(why_due(visit.string, plan))}</span>
          }
          if visit.shift is some(shift) {
            <span class="tag tone-move">
              "Move to {store.sketch.name_of(shift.berth.ground)}: about {shift.gain}\u{a0}more a haul"
            </span>
          }
          if plan.chosen.has(visit.string.id) { <YourChoice string={visit.string} day={plan.day}/> }
        </Row>
      }
    </ol>
  </div>
}

fn limit_words(soak: Int) -> Text {
  over = soak - store.book.boat.longest_soak
  if over > 0 { return "{words.days(over)} past the limit" }
  if over == 0 { "At the limit" } else { "Limit in {words.days(-over)}" }
}

fn is_under_limit(string: Forecast) -> Bool { string.soak < store.book.boat.longest_soak }

fn why_due(string: Forecast, plan: Advice) -> Text {
  if not is_under_limit(string) { return limit_words(string.soak) }
  soak_by_then = string.soak + plan.next_sailing - plan.day
  "Can't wait: {words.days(soak_by_then)} by {words.brief_date(plan.next_sailing)}"
}

fn due_words(due: [Forecast]) -> Str {
  if due.any(string => is_under_limit(string)) { "Due" } else { "At the soak limit" }
}

view ToLeave(plan: Advice) {
  <div class="strings">
    <h2>"Leave"</h2>
    <ul class="to-leave">
      for entry in plan.left key entry.string.id {
        <Row string={entry.string} tone={:idle}>
          <span class="tag tone-idle">
            match entry.reason {
              :still_filling => "Still filling"
              :nothing_expected => "Nothing expected"
              :no_time => "No time"
            }
          </span>
          if entry.string.soak + 2 >= store.book.boat.longest_soak {
            <span class="tag tone-due">{words.unbroken(limit_words(entry.string.soak))}</span>
          }
          if plan.chosen.has(entry.string.id) {
            <YourChoice string={entry.string} day={plan.day}/>
          } else if entry.string.soak > 0 {
            <ChoiceButton string={entry.string} day={plan.day} is_chosen={false}/>
          }
        </Row>
      }
    </ul>
  </div>
}

view YourChoice(string: Forecast, day: Int) {
  <span class="chosen">
    <span class="tag tone-haul">"Your choice"</span>
    <ChoiceButton string={string} day={day} is_chosen={true}/>
  </span>
}

view ChoiceButton(string: Forecast, day: Int, is_chosen: Bool) {
  label = if is_chosen { "Take back" } else { "Haul anyway" }

  <button
    class="small choice"
    aria-label="{label}: {string.name}"
    on.click={set_chosen(Choice { day, string_id: string.id }, not is_chosen)}
  >
    {label}
  </button>
}

view Row(string: Forecast, tone: Tone, badge: Str = "", arrives: Int? = none, children: view()) {
  <li
    id="string-{string.id}"
    tabindex="-1"
    class="string tone-{tone.name}"
    on.pointerenter={@lit = string.id}
    on.pointerleave={@lit = none}
  >
    <span class="order" aria-hidden="true">{badge}</span>
    <div>
      <div class="title"><strong>{string.name}</strong>children()</div>
      <small>
        {words.dotted(
          [
            store.sketch.name_of(string.ground),
            words.pots(string.pots),
            words.days(string.soak),
            "{words.percent(string.fill)} full",
          ].map(part => words.unbroken(part))
        )}
      </small>
    </div>
    <div class="figures">
      if string.crabs is some(crabs) {
        <span class="crabs">"~{crabs}"<span class="sr-only">" crabs"</span></span>
      }
      if arrives is some(minutes) { <span class="arrives">"{words.duration(minutes)} out"</span> }
    </div>
  </li>
}
