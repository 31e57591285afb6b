// The book that's saved in this browser, and what's been learned from it.
import json { Json }
import storage
import extra/undo
import widgets/toasts
import ./device { Device }
import ./rules/book { Book, Refusal }
import ./rules/draft { Draft }
import ./rules/example
import ./words
import ./rules/history { Day }
import ./rules/learning
import ./rules/waters { Waters }

// The day that's shown. It can lag behind a device that has just woken, so anything that's written
// down is dated by `Device.today`.
pub var today = Device.today()

pub fn catch_up() { @today = Device.today() }

// The page may be left open overnight. Wherever it is, midnight comes on a whole minute.
task follow_the_date {
  loop {
    await sleep(1m - Duration.from_ms(Clock.now().ms() % 1m.ms()))
    catch_up()
  }
}

// Timers stand still while a device sleeps, and a page that's in front may not be told of its
// waking.
task notice_a_return {
  loop {
    await Window.wait_for([
      "visibilitychange", "focus", "pageshow", "pointerover", "pointerdown", "keydown",
    ])
    catch_up()
  }
}

const book_key = "haul-book"

var first_book = example.example_book(Device.today())

live slot = storage.slot(book_key, @first_book, on.outside_change: forget_own_changes())

// Undo forgets its steps when another tab saves, since going back would erase that tab's work.
var steps = undo.History<Book>.new(max_steps: 50)

// The last change that was reported as not saved, for as long as it's in this tab's book alone.
pub var unsaved: Text? = none

fn forget_own_changes() {
  @steps.clear()
  @unsaved = none
}

// After a failed save, the slot keeps this tab's book and tells of no other tab's. So the saved
// text is followed here too. This is how it was when this tab last looked.
var last_seen = saved_text()

// Another tab has saved since a save failed here. The slot's `change` won't write over that.
pub var is_overtaken = false

live other_tabs = storage.watch(book_key, on.outside_change: heed_other_tabs())

fn heed_other_tabs() {
  text = saved_text()
  if text == @last_seen { return }
  @last_seen = text
  @steps.clear()
  @is_overtaken = @slot.has_failed
}

fn note_own_save() {
  if @slot.has_failed { return }
  (@last_seen, @is_overtaken, @unsaved) = (saved_text(), false, none)
}

pub live can_undo = @steps.can_undo()
pub live can_redo = @steps.can_redo()

pub live book = @slot.value
pub live is_unreadable = @slot.is_unreadable
pub live is_untouched = @book == @first_book
pub live fleet = @book.fleet()
pub live sketch = @book.sketch
pub live catches = @book.catches()
pub live lessons = learning.learn(@catches)

live land = @sketch.land
pub live waters = Waters(@land)

pub fn saved_text() -> Text { Storage.get(:local, book_key) else "" }

// A slot moves text that it can't read to this key, when something is saved in its place.
live unread = storage.slot<Text>("{book_key}.unread", "", from_text: as_it_is)

pub live set_aside = @unread.found

fn as_it_is(text: Str) -> Text? { text }

// Changes the book and saves it. If the change is refused, this returns why, in the page's words.
pub fn change(make_change: pure fn(edit Book) fails Refusal) -> Text? {
  heed_other_tabs()
  before = @slot.change(book => {
    unchanged = copy book
    make_change(edit book)
    unchanged
  }) catch refusal {
    return words.refusal(refusal)
  }

  // An overtaken tab's book lacks the other tab's work, so it's never one to go back to.
  if before != @slot.value and not @is_overtaken { @steps.record(before) }
  note_own_save()
  none
}

// Says that the change that's just been made is `done`, or else that its `subject` isn't saved.
pub fn report(subject: Str, done: Str, kind: toasts.Kind = :success) {
  if @slot.has_failed { @unsaved = subject } else { toasts.show(done, kind: kind) }
}

// What was typed for the old book's strings would mean nothing in the new one.
pub fn replace_book(other: Book) {
  _ = change(book => book = copy other)
  keep_draft(none)
}

pub fn step_back() {
  heed_other_tabs()
  var restored = copy @book
  if @steps.undo(edit restored) { restore(restored) }
}

pub fn step_forward() {
  heed_other_tabs()
  var restored = copy @book
  if @steps.redo(edit restored) { restore(restored) }
}

fn restore(other: Book) {
  if @draft is some(typed) {
    carried = typed.carried(@book, other)
    if carried != typed { keep_draft(carried) }
  }

  @slot.change(book => book = copy other)
  note_own_save()
  @unsaved = none
}

// A trip that's half typed is kept too, so that it outlasts a look at another screen, or a reload.
data Unfinished is Json { draft: Draft? = none, typed_on: Day? = none }

// A form with nothing in it lapses overnight, or the next trip would be logged under its day.
fn Unfinished.draft_on(self, day: Day, current: Book) -> Draft? {
  kept = try @draft
  if @typed_on != day and kept.is_blank(current) { none } else { kept }
}

live unfinished = storage.slot("unfinished-trip", Unfinished {})

pub live draft = @unfinished.value.draft_on(@today, @book)

pub fn keep_draft(draft: Draft?) {
  catch_up()
  @unfinished.set(Unfinished { draft, typed_on: @today })
}
