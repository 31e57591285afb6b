// Writing a trip into the book, or correcting one.
import locale
import router
import time
import ../app { Layout }
import ../calendar
import ../rules/aftermath
import ../rules/book { Book }
import ../rules/draft { Draft, Entry }
import ../rules/history { Day }
import ../store
import ../unfinished
import ../words
import ./log_chart { LogChart }
import ./log_line { StringLine }

view LogScreen() at "/log" in Layout {
  live kept = unfinished.trip(store.book)

  task begin { unfinished.begin() }

  <title>"Log a trip · Crab Pot Haul Book"</title>
  <header>
    <hgroup>
      <h1>"Log a trip"</h1>
      <p>"Give the catch of each string that you hauled, and leave the others blank."</p>
    </hgroup>
  </header>
  <TripForm
    draft={@kept else Draft { day: calendar.today }}
    on.change={unfinished.keep_entries(value, store.book)}
    on.redate={unfinished.keep(value)}
    on.saved={
      unfinished.clear()
      router.push("/")
    }
  >
    <button type="button" disabled={@kept is none} on.click={unfinished.clear()}>
      "Clear the form"
    </button>
  </TripForm>
}

view CorrectionScreen(date: time.Date) at "/book/{date}" in Layout {
  // Only what's been changed is kept here, so the rest follows whatever another tab saves.
  var changes: Draft? = none
  var problem: Text? = none

  live saved_trip = Draft.of_trip(store.book, date.day_number())
  live if_removed = removal_remarks(store.book, date.day_number())

  fn remove_trip() {
    day = date.day_number()
    @problem = store.change(book => book.remove_trip(day))
    if @problem is none {
      store.report(
        "The trip's removal",
        "Removed the trip of {words.short_date(day)}.",
        kind: :info,
      )
      router.push("/book")
    }
  }

  <title>"Correct a trip · Crab Pot Haul Book"</title>
  <header>
    <hgroup>
      <h1>"The trip of {words.long_date(date.day_number())}"</h1>
      <p>"A change to a string's pots or position carries through to its later hauls."</p>
    </hgroup>
    if not @saved_trip.entries.is_empty() {
      <button class="ghost danger" on.click={remove_trip()}>"Remove this trip"</button>
    }
  </header>
  if not @if_removed.is_empty() {
    <p class="muted if-removed">"If this trip is removed: {@if_removed.join(" ")}"</p>
  }
  if @problem is some(message) { <p class="alert danger" role="alert">{message}</p> }
  if @saved_trip.entries.is_empty() {
    <div class="empty">
      <p>"The book has no trip on this day."</p><a href="/book">"Back to the book"</a>
    </div>
  } else {
    <TripForm
      draft={@changes?.over(@saved_trip) else @saved_trip}
      on.change={@changes = value.changes_from(@saved_trip)}
      on.redate={@changes = value.changes_from(@saved_trip)}
      on.saved={router.push("/book")}
    >
      <a class="button" href="/book">"Cancel"</a>
    </TripForm>
  }
}

fn removal_remarks(book: Book, day: Day) -> List<Text> {
  book.strings.flat_map(string => {
    found = aftermath.of_revision(string.history, day, none, book.sketch)
    words.aftermath(found, book.sketch, "later hauls", name: string.name)
  })
}

// `on.change` gets the draft with an entry changed, and `on.redate` gets it with another day.
view TripForm(draft: Draft, children: view(), on.change: Draft, on.redate: Draft, on.saved) {
  var problem: Text? = none
  var has_tried = false

  // The field has a var of its own, since a date that's half typed is no day at all.
  var date: time.Date? = words.date_of(draft.day)

  task show_the_day {
    restart on draft.day

    @date = words.date_of(draft.day)
  }

  live lines = draft.lines(store.book)
  live spots =
    store.book.in_water().map(it => it.setting.spot) + @lines.filter_map(line => line.spot())
  live already_logged =
    store.catches.filter(it => it.soak.haul.day == draft.day and draft.corrects != draft.day)
  live hauls = draft.hauls(store.book)
  live total =
    "{words.crabs(@hauls.sum(haul => Int(haul.crabs)))} from {words.strings(@hauls.size)}"

  fn change_entry(id: Int, entry: Entry) {
    var changed = copy draft
    changed.entries[id] = entry
    @problem = none
    on.change(changed)
  }

  fn change_day() {
    @problem = none
    if @date is some(chosen) { on.redate(Draft { ..draft, day: chosen.day_number() }) }
  }

  fn save() {
    (trip, summary) = (copy draft, copy @total)
    @has_tried = true
    @problem = store.change_today((book, today) => trip.write_into(edit book, today))
    if @problem is none {
      store.report("The trip", "Logged {summary}.")
      on.saved()
    }
  }

  <div class="beside-chart after-form">
    <form class="stack" on.submit={save()}>
      <label class="date">
        "Day of the trip"
        <input type="date" required value={edit @date} on.input={change_day()}/>
      </label>
      <div class="lines">
        for line in @lines {
          <StringLine
            line={line}
            aftermath={draft.aftermath(line, store.book)}
            day={draft.day}
            taken={@spots}
            is_redated={draft.corrects is some(day) and day != draft.day}
            has_tried={@has_tried}
            on.change={change_entry(line.id, value)}
          />
        }
      </div>
      if not @already_logged.is_empty() {
        <p class="muted already">
          "Already logged that day: {locale.list(@already_logged.map(it => it.string))}. "
          <a href="/book/{words.date_of(draft.day)}">"Correct that trip"</a>
        </p>
      } else if @lines.is_empty() {
        <p class="muted">"No string was waiting to be hauled on {words.long_date(draft.day)}."</p>
      }
      <div class="save-bar">
        if @problem is some(message) { <p class="danger" role="alert">{message}</p> }
        <output>{@total}</output>
        children()
        <button class="primary">"Save the trip"</button>
      </div>
    </form>
    <LogChart
      lines={@lines}
      day={draft.day}
      already_logged={@already_logged}
      on.place={change_entry(value.0, Entry { ..draft.entry(value.0), afterward: :moved(value.1) })}
    />
  </div>
}
