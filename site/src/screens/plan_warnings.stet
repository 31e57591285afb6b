// What the family has to know before they follow a plan.
import icons { Icon }
import ../rules/advice { Advice, CutOff }
import ../store
import ../words
import ./hours
import ./plan_tags { WhyDue, WhyLeft, YourChoice }

pub view Warnings(plan: Advice) {
  if not plan.missed.is_empty() { <Missed plan={plan}/> }
  if plan.is_long_stay { <LongStay plan={plan}/> }
  if not plan.cut_off.is_empty() { <OverLand strings={plan.cut_off}/> }
}

view Warning(kind: Literal, title: Str, children: view()) {
  <div class={kind} role="status">
    <h2><Icon name={icons.triangle_alert}/>{title}</h2>
    children()
  </div>
}

view Missed(plan: Advice) {
  <Warning kind="missed" title="{words.due(plan.missed, store.book.boat)}, and won't fit">
    <ul>
      for string in plan.missed {
        <li id="string-{string.id}" tabindex="-1">
          <strong>{string.name}</strong>
          ", {words.unbroken(words.days(string.soak))} on {store.sketch.name_of(string.ground)}"
          if string.is_under_limit(store.book.boat) { " " <WhyDue string={string} plan={plan}/> }
          if plan.chosen.has(string.id) {
            " " <WhyLeft reason={:no_time}/> " " <YourChoice string={string} day={plan.day}/>
          }
        </li>
      }
    </ul>
    if hours.minutes_to_offer(plan) is some(needed) {
      <button class="small" on.click={hours.set_minutes(needed)}>
        "Allow {words.duration(needed)} to haul every due string"
      </button>
    } else {
      <p>"Hauling every due string would take {words.duration(plan.minutes_for_due)}."</p>
    }
  </Warning>
}

view LongStay(plan: Advice) {
  <Warning kind="long-stay" title="A long stay in port">
    <p>{words.long_stay(plan.next_sailing)}</p>
  </Warning>
}

view OverLand(strings: [CutOff]) {
  <Warning kind="over-land" title="No way found by water from the harbor">
    <ul>
      for string in strings {
        <li>
          "To " <strong>{string.name}</strong>
          if not string.at_string { "'s new spot" } else if string.at_berth { ", or its new spot" }
        </li>
      }
    </ul>
    <p>
      "The course is drawn straight over the land, so the hours may be too few. The sketch may be missing a channel."
    </p>
  </Warning>
}
