// The new trip that's half typed. It's kept so that it outlasts a look at another screen, or a
// reload.
import json { Json }
import storage
import ./calendar
import ./rules/book { Book }
import ./rules/draft { Draft }
import ./rules/history { Day }

data Unfinished is Json { draft: Draft? = none, typed_on: Day? = none }

live slot = storage.slot("unfinished-trip", Unfinished {})

// A form with nothing in it lapses overnight, or the next trip would be logged under its day.
pub fn trip(book: Book) -> Draft? {
  kept = try @slot.value.draft
  if @slot.value.typed_on != calendar.today and kept.is_blank(book) { none } else { kept }
}

// A form that's opened with nothing in it starts from the device's date.
pub fn begin() { calendar.catch_up() }

pub fn keep(draft: Draft?) {
  @slot.set(Unfinished { draft, typed_on: calendar.catch_up() })
}

// Keeps what's typed, but not the form's day. An empty one may have been drawn before the date
// changed.
pub fn keep_entries(typed: Draft, book: Book) {
  today = calendar.catch_up()
  draft = Draft { ..typed, day: trip(book)?.day else today }
  @slot.set(Unfinished { draft, typed_on: today })
}

pub fn clear() { keep(none) }

// Drops what's typed for any string that Undo or Redo takes away.
pub fn carry_over(from: Book, to: Book) {
  typed = trip(from) else return
  carried = typed.carried(from, to)
  if carried != typed { keep(carried) }
}
