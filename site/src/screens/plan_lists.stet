// The plan's two lists: the strings to haul, and those to leave.
import ../chart/chart { Tone }
import ../rules/advice { Advice }
import ../rules/survey { Forecast }
import ../store
import ../words
import ./plan_chart { tone_of }
import ./plan_tags { ChoiceButton, LimitIfNear, Tag, WhyDue, WhyLeft, YourChoice }

pub view ToHaul(plan: Advice) {
  <div class="strings">
    <h2>"Haul, in this order"</h2>
    if plan.visits.is_empty() {
      <p class="muted">
        if plan.is_short_of_time() {
          "There isn't time to haul a string and get home."
        } else {
          "Nothing is worth the run yet. Stay in, and let the pots fish."
        }
      </p>
    }
    <ol class="to-haul">
      for i, visit in plan.visits key visit.string.id {
        <Row string={visit.string} tone={tone_of(visit)} badge="{i + 1}" arrives={visit.arrives}>
          if visit.is_due { <WhyDue string={visit.string} plan={plan}/> }
          if visit.shift is some(shift) {
            <Tag tone={:move}>
              "Move to {store.sketch.name_of(shift.berth.ground)}: about {shift.gain}\u{a0}more a haul"
            </Tag>
          }
          if plan.chosen.has(visit.string.id) { <YourChoice string={visit.string} day={plan.day}/> }
        </Row>
      }
    </ol>
  </div>
}

pub view ToLeave(plan: Advice) {
  <div class="strings">
    <h2>"Leave"</h2>
    <ul class="to-leave">
      for left in plan.left key left.string.id {
        <Row string={left.string} tone={:idle}>
          <WhyLeft reason={left.reason}/>
          <LimitIfNear string={left.string}/>
          if plan.chosen.has(left.string.id) {
            <YourChoice string={left.string} day={plan.day}/>
          } else if left.string.soak > 0 {
            <ChoiceButton string={left.string} day={plan.day} is_chosen={false}/>
          }
        </Row>
      }
    </ul>
  </div>
}

view Row(string: Forecast, tone: Tone, badge: Str = "", arrives: Int? = none, children: view()) {
  <li
    id="string-{string.id}"
    tabindex="-1"
    class="string tone-{tone.name}"
    on.pointerenter={plan_chart.light(string.id)}
    on.pointerleave={plan_chart.light(none)}
  >
    <span class="order" aria-hidden="true">{badge}</span>
    <div>
      <div class="title"><strong>{string.name}</strong>children()</div>
      <small>
        {words.dotted(
          [
            store.sketch.name_of(string.ground),
            words.pots(string.pots),
            words.days(string.soak),
            "{words.percent(string.fill)} full",
          ].map(part => words.unbroken(part))
        )}
      </small>
    </div>
    <div class="figures">
      if string.crabs is some(crabs) {
        <span class="crabs">"~{crabs}"<span class="sr-only">" crabs"</span></span>
      }
      if arrives is some(minutes) { <span class="arrives">"{words.duration(minutes)} out"</span> }
    </div>
  </li>
}
