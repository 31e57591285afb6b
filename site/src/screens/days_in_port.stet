// Where the family marks the days that they'll stay in. Each choice is saved as it's made.
import ../calendar
import ../rules/history { Day }
import ../rules/in_port { Weekday, weekday_of }
import ../store
import ../words

const days_to_mark = 14

pub view DaysInPort() {
  var problem: Text? = none

  live days = List.filled_by(days_to_mark, i => calendar.today + i)
  live marked = @days.count(day => store.book.in_port.has(day))

  fn mark(day: Day, stays_in: Bool) {
    @problem = store.change(book => book.mark_day(day, stays_in))
  }

  fn choose(weekday: Weekday, stays_in: Bool) {
    @problem = store.change(book => book.choose_weekday(weekday, stays_in))
  }

  <details class="in-port">
    <summary>
      "Days in port "
      <small>"{if @marked == 0 { "None" } else { "{@marked}" }} of the next {days_to_mark}"</small>
    </summary>
    <fieldset class="dates">
      <legend>"Mark the days that you won't sail"</legend>
      for day in @days {
        stays_in = store.book.in_port.has(day)
        <button
          aria-label="In port on {words.brief_date(day)}"
          aria-pressed={stays_in}
          on.click={mark(day, not stays_in)}
        >
          <small>{words.short_weekday(weekday_of(day))}</small>
          "{words.date_of(day).day}"
        </button>
      }
    </fieldset>
    <fieldset class="weekdays">
      <legend>"Always stay in on"</legend>
      for weekday in 1..=7 {
        stays_in = store.book.in_port.weekdays.has(weekday)
        <button
          aria-label="Always stay in on {words.weekday(weekday)}"
          aria-pressed={stays_in}
          on.click={choose(weekday, not stays_in)}
        >
          {words.short_weekday(weekday)}
        </button>
      }
    </fieldset>
    if @problem is some(message) { <p class="danger" role="alert">{message}</p> }
  </details>
}
