// The plan's course and strings on the chart, and the legend below it.
import ../chart/chart { Buoy, Chart, ShiftLine, Tone }
import ../rules/advice { Advice, Visit }
import ../rules/survey { Forecast }
import ../store
import ../words

// The string under the pointer in the lists is lit on the chart.
var lit: Int? = none

pub fn light(string: Int?) { @lit = string }

pub fn tone_of(visit: Visit) -> Tone {
  if visit.is_due { :due } else { :haul }
}

pub view PlanChart(plan: Advice) {
  <Chart label="The trip's course, and each string">
    <polyline class="track" points={chart.points(plan.track)}/>
    for visit in plan.visits key visit.string.id {
      if visit.shift is some(shift) { <ShiftLine way={shift.way}/> }
    }
    for left in plan.left key left.string.id { <StringBuoy string={left.string} tone={:idle}/> }
    for string in plan.missed { <StringBuoy string={string} tone={:missed} badge="!"/> }
    for i, visit in plan.visits key visit.string.id {
      <StringBuoy string={visit.string} tone={tone_of(visit)} badge="{i + 1}"/>
      if visit.shift is some(shift) {
        <Buoy spot={shift.berth.spot} name="" tone={:move} badge="{i + 1}"/>
      }
    }
  </Chart>
}

view StringBuoy(string: Forecast, tone: Tone, badge: Str = "") {
  <Buoy
    spot={string.spot}
    name={string.name}
    tone={tone}
    badge={badge}
    fill={string.fill}
    is_lit={@lit == string.id}
  />
}

pub view Legend(plan: Advice) {
  due = plan.visits.filter(visit => visit.is_due).map(visit => visit.string) + plan.missed

  <ul class="legend">
    <li class="tone-due">{words.due(due, store.book.boat)}</li>
    if not plan.missed.is_empty() { <li class="tone-missed">"Won't fit"</li> }
    <li class="tone-haul">"Haul"</li>
    <li class="tone-move">"Move to"</li>
    <li class="tone-idle">"Leave"</li>
    <li class="note">"Rings show how full. Greener ground is richer."</li>
  </ul>
}
