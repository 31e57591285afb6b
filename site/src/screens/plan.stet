// The first screen: which strings to haul, move and leave.
import extra/zoomable { Zoomable }
import ../app { Layout }
import ../calendar
import ../rules/advice
import ../rules/survey
import ../store
import ../words
import ./days_in_port { DaysInPort }
import ./first_steps { FirstSteps }
import ./hours { Hours }
import ./plan_chart { Legend, PlanChart }
import ./plan_lists { ToHaul, ToLeave }
import ./plan_tags { Tag }
import ./plan_warnings { Warnings }
import ./week_ahead { WeekAhead }

view PlanScreen(edit today: Bool = false) at "/" in Layout {
  live next_day = store.book.in_port.next_sailing(calendar.today)
  live is_tomorrow = @next_day == calendar.today + 1
  live day = if @today { calendar.today } else { @next_day }
  live surveyed = survey.survey(store.fleet, store.lessons, store.waters, @day)
  live plan = advice.advise(store.fleet, @surveyed, hours.trip_minutes)

  <title>"Plan · Crab Pot Haul Book"</title>
  <header>
    <hgroup>
      <h1>
        if @today {
          "Today's haul"
        } else if @is_tomorrow {
          "Tomorrow's haul"
        } else {
          "The next haul"
        }
      </h1>
      <p class="row">
        <span>{words.long_date(@day)}</span>
        if store.book.in_port.has(@day) { <Tag tone={:due}>"Marked in port"</Tag> }
      </p>
    </hgroup>
    <div class="segmented" role="group" aria-label="Day to plan">
      <button aria-pressed={@today} on.click={@today = true}>"Today"</button>
      <button aria-pressed={not @today} on.click={@today = false}>
        if @is_tomorrow { "Tomorrow" } else { {words.brief_date(@next_day)} }
      </button>
    </div>
  </header>
  <div class="beside-chart">
    <div class="chart-side">
      <div class="chart-frame">
        <Zoomable label="Chart of the trip" most={4.0}><PlanChart plan={@plan}/></Zoomable>
      </div>
      <Legend plan={@plan}/>
    </div>
    <div class="stack">
      <DaysInPort/>
      if @surveyed.strings.is_empty() {
        <FirstSteps/>
      } else {
        <Hours plan={@plan}/>
        <Warnings plan={@plan}/>
        <ToHaul plan={@plan}/>
        if not @plan.left.is_empty() { <ToLeave plan={@plan}/> }
      }
    </div>
  </div>
  if not @surveyed.strings.is_empty() {
    <WeekAhead plan={@plan} minutes={hours.trip_minutes}/>
  }
}
