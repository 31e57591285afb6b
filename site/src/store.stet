// The book that's saved in this browser, and what's been learned from it.
import storage
import extra/undo
import widgets/toasts
import ./calendar
import ./rules/book { Book, Refusal }
import ./rules/example
import ./rules/geometry { Spot }
import ./rules/history { Day, Setting }
import ./rules/learning
import ./rules/waters { Waters }
import ./unfinished
import ./words

const book_key = "haul-book"

var first_book = example.example_book(calendar.today)

live slot = storage.slot(book_key, @first_book, on.outside_change: forget_own_changes())

// Undo forgets its steps when another tab saves, since going back would erase that tab's work.
var steps = undo.History<Book>.new(max_steps: 50)

// The last change that was reported as not saved, for as long as it's in this tab's book alone.
pub var unsaved: Text? = none

fn forget_own_changes() {
  @steps.clear()
  @unsaved = none
}

// After a failed save, the slot keeps this tab's book and tells of no other tab's. So the saved
// text is followed here too. This is how it was when this tab last looked.
var last_seen = saved_text()

// Another tab has saved since a save failed here. The slot's `change` won't write over that.
pub var is_overtaken = false

live other_tabs = storage.watch(book_key, on.outside_change: heed_other_tabs())

fn heed_other_tabs() {
  text = saved_text()
  if text == @last_seen { return }
  @last_seen = text
  @steps.clear()
  @is_overtaken = @slot.has_failed
}

fn note_own_save() {
  if @slot.has_failed { return }
  (@last_seen, @is_overtaken, @unsaved) = (saved_text(), false, none)
}

pub live can_undo = @steps.can_undo()
pub live can_redo = @steps.can_redo()

pub live book = @slot.value
pub live is_unreadable = @slot.is_unreadable
pub live is_untouched = @book == @first_book
pub live fleet = @book.fleet()
pub live sketch = @book.sketch
pub live catches = @book.catches()
pub live lessons = learning.learn(@catches)

live land = @sketch.land
pub live waters = Waters(@land)

pub fn saved_text() -> Text { Storage.get(:local, book_key) else "" }

// A slot moves text that it can't read to this key, when something is saved in its place.
live unread = storage.slot<Text>("{book_key}.unread", "", from_text: as_it_is)

pub live set_aside = @unread.found

fn as_it_is(text: Str) -> Text? { text }

// Changes the book and saves it. If the change is refused, this returns why, in the page's words.
pub fn change(make_change: pure fn(edit Book) fails Refusal) -> Text? {
  heed_other_tabs()
  before = @slot.change(book => {
    unchanged = copy book
    make_change(edit book)
    unchanged
  }) catch refusal {
    return words.refusal(refusal)
  }

  // An overtaken tab's book lacks the other tab's work, so it's never one to go back to.
  if before != @slot.value and not @is_overtaken { @steps.record(before) }
  note_own_save()
  none
}

// The same, for a change that needs today's date.
pub fn change_today(make_change: pure fn(edit Book, Day) fails Refusal) -> Text? {
  today = calendar.catch_up()
  change(book => make_change(edit book, today))
}

// What's offered for a new string: it was set today, with as many pots as the last one.
pub fn new_setting(spot: Spot) -> Setting {
  Setting { day: calendar.catch_up(), spot, pots: @book.strings.last()?.history.first.pots else 20 }
}

// Says that the change that's just been made is `done`, or else that its `subject` isn't saved.
pub fn report(subject: Str, done: Str, kind: toasts.Kind = :success) {
  if @slot.has_failed { @unsaved = subject } else { toasts.show(done, kind: kind) }
}

// What was typed for the old book's strings would mean nothing in the new one.
pub fn replace_book(other: Book) {
  _ = change(book => book = copy other)
  unfinished.clear()
}

pub fn step_back() {
  heed_other_tabs()
  var restored = copy @book
  if @steps.undo(edit restored) { restore(restored) }
}

pub fn step_forward() {
  heed_other_tabs()
  var restored = copy @book
  if @steps.redo(edit restored) { restore(restored) }
}

fn restore(other: Book) {
  unfinished.carry_over(@book, other)
  @slot.change(book => book = copy other)
  note_own_save()
  @unsaved = none
}
