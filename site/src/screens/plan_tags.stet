// The tags and buttons that follow a string's name, in the plan's lists and its warnings.
import widgets/toasts
import ../chart/chart { Tone }
import ../rules/advice { Advice, Reason }
import ../rules/book { Choice }
import ../rules/survey { Forecast }
import ../store
import ../words
import ./plan_chart

// A string that's left has word of the limit once that's no more than this many days off.
const days_of_notice = 2

pub view Tag(tone: Tone, children: view()) { <span class="tag tone-{tone.name}">children()</span> }

pub view WhyDue(string: Forecast, plan: Advice) {
  <Tag tone={:due}>{words.unbroken(words.why_due(string, plan, store.book.boat))}</Tag>
}

pub view WhyLeft(reason: Reason) { <Tag tone={:idle}>{words.why_left(reason)}</Tag> }

pub view LimitIfNear(string: Forecast) {
  if store.book.boat.longest_soak - string.soak <= days_of_notice {
    <Tag tone={:due}>{words.unbroken(words.limit(string, store.book.boat))}</Tag>
  }
}

pub view YourChoice(string: Forecast, day: Int) {
  <span class="chosen">
    <Tag tone={:haul}>"Your choice"</Tag>
    <ChoiceButton string={string} day={day} is_chosen={true}/>
  </span>
}

pub view ChoiceButton(string: Forecast, day: Int, is_chosen: Bool) {
  label = if is_chosen { "Take back" } else { "Haul anyway" }

  <button
    class="small choice"
    aria-label="{label}: {string.name}"
    on.click={set_chosen(Choice { day, string_id: string.id }, not is_chosen)}
  >
    {label}
  </button>
}

// The string may go to another list, so the focus follows it there.
fn set_chosen(choice: Choice, is_chosen: Bool) {
  problem =
    store.change(book => if is_chosen { book.choose_haul(choice) } else { book.take_back(choice) })
  if problem is some(message) { return toasts.show(message, kind: :warning) }
  plan_chart.light(none)
  Window.focus("string-{choice.string_id}")
}
