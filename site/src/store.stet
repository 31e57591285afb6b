// The book that's saved in this browser, with its undo, and what's been learned from it.
import storage
import extra/undo
import widgets/toasts
import ./calendar
import ./rules/book { Book, Refusal }
import ./rules/example
import ./rules/geometry { Spot }
import ./rules/history { Day, Setting }
import ./rules/learning
import ./rules/save_state { SaveState }
import ./rules/waters { Waters }
import ./unfinished
import ./words

const book_key = "haul-book"

var first_book = example.example_book(calendar.today)

live slot = storage.slot(book_key, @first_book)

pub var save_state = SaveState.saved

var steps = undo.History<Book>.new(max_steps: 50)

// After a failed save, the slot keeps this tab's book and tells of no other tab's. So other tabs
// are followed by the saved text. This is how it was when this tab last looked.
var last_seen = saved_text()

live other_tabs = storage.watch(book_key, on.outside_change: heed_other_tabs())

// Undo forgets its steps when another tab saves, since going back would erase that tab's work.
fn heed_other_tabs() {
  text = saved_text()
  if text == @last_seen { return }
  @last_seen = text
  @steps.clear()
  @save_state = @save_state.after_other_tabs_save()
}

fn note_own_save() {
  @save_state = @save_state.after_own_save(@slot.has_failed)
  if @save_state == :saved { @last_seen = saved_text() }
}

pub live can_undo = @steps.can_undo()
pub live can_redo = @steps.can_redo()

pub live book = @slot.value
pub live is_unreadable = @slot.is_unreadable
pub live is_untouched = @book == @first_book
pub live fleet = @book.fleet()
pub live sketch = @book.sketch
pub live catches = @book.catches()
pub live lessons = learning.learn(@catches)

live land = @sketch.land
pub live waters = Waters(@land)

pub fn saved_text() -> Text { Storage.get(:local, book_key) else "" }

// A slot moves text that it can't read to this key, when something is saved in its place.
live unread = storage.slot<Text>("{book_key}.unread", "", from_text: as_it_is)

pub live set_aside = @unread.found

fn as_it_is(text: Str) -> Text? { text }

// Changes the book and saves it. If the change is refused, this returns why, in the page's words.
pub fn change(make_change: pure fn(edit Book) fails Refusal) -> Text? {
  heed_other_tabs()
  before = @slot.change(book => {
    unchanged = copy book
    make_change(edit book)
    unchanged
  }) catch refusal {
    return words.refusal(refusal)
  }

  // An overtaken tab's book lacks the other tab's work, so it's never one to go back to.
  if before != @slot.value and @save_state is not :overtaken(_) { @steps.record(before) }
  note_own_save()
  none
}

// The same, for a change that needs today's date.
pub fn change_today(make_change: pure fn(edit Book, Day) fails Refusal) -> Text? {
  today = calendar.catch_up()
  change(book => make_change(edit book, today))
}

// What's offered for a new string: it was set today, with as many pots as the last one.
pub fn new_setting(spot: Spot) -> Setting {
  Setting { day: calendar.catch_up(), spot, pots: @book.strings.last()?.history.first.pots else 20 }
}

// Says that the change that's just been made is `done`, or else that its `subject` isn't saved.
pub fn report(subject: Str, done: Str, kind: toasts.Kind = :success) {
  if @save_state == :saved { return toasts.show(done, kind: kind) }
  @save_state = @save_state.naming(subject)
}

// What was typed for the old book's strings would mean nothing in the new one.
pub fn replace_book(other: Book) {
  _ = change(book => book = copy other)
  unfinished.clear()
}

pub fn step_back() {
  heed_other_tabs()
  var restored = copy @book
  if @steps.undo(edit restored) { restore(restored) }
}

pub fn step_forward() {
  heed_other_tabs()
  var restored = copy @book
  if @steps.redo(edit restored) { restore(restored) }
}

fn restore(other: Book) {
  unfinished.carry_over(@book, other)
  @slot.change(book => book = copy other)
  note_own_save()

  // The change that was named may be the one that has just been taken back.
  @save_state = @save_state.naming(none)
}
