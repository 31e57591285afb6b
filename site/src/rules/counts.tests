// The book's counts, against a log that's kept on paper by the rules in README.md.
import json
import ./book { Book }
import ./draft { Draft }
import ./fixtures { at, book_of, string }
import ./history { Setting }

// With so few days and pots, trips often land on each other, counts agree and the string runs out.
type SomeDay = Int where 1 <= it <= 5
type Count = Int where 0 <= it <= 5
type Few = Int where 0 <= it <= 2

// Without `pots`, that field is left as the form offered it.
data Typed { day: SomeDay, pots: Count?, added: Few }
type Step = log(Typed) | correct(SomeDay, Typed) | remove(SomeDay) | begin_with(Few) | reload

data Note { day: Int, own_count: Int?, added: Int }
data Paper { first_pots: Int, notes: List<Note> = [] }
data Row { day: Int, up: Int, lost: Int }

fn Paper.pots_before(self, day: Int) -> Int {
  var pots = @first_pots
  for note in @notes.filter(it => it.day < day) { pots = (note.own_count else pots) + note.added }
  pots
}

fn Paper.rows(self) -> List<Row> {
  @notes.map(note => {
    up = note.own_count else @pots_before(note.day)
    Row { day: note.day, up, lost: @pots_before(note.day) - up }
  })
}

fn Paper.is_possible(self) -> Bool {
  Set.of(@notes.map(it => it.day)).size == @notes.size
    and @rows().all(row => row.lost >= 0 and row.up + row.lost > 0)
}

fn Paper.write(edit self, typed: Typed, corrects: Int?) {
  was_own = @notes.first_where(it => it.day == corrects)?.own_count
  @notes.retain(it => it.day != corrects)
  offered = was_own else @pots_before(typed.day)
  own_count: Int? = if typed.pots is some(pots) and pots != offered { pots } else { was_own }
  @notes.push(Note { day: typed.day, own_count, added: typed.added })
  @notes.sort_by(it => it.day)
}

fn Paper.after(take self, step: Step) -> Paper {
  match step {
    :log(typed) => @write(typed, none)
    :correct(day, typed) => @write(typed, day)
    :remove(day) => @notes.retain(it => it.day != day)
    :begin_with(more) => @first_pots = 3 + more
    :reload => {}
  }

  self
}

fn save(edit book: Book, take form: Draft, typed: Typed) {
  var entry = form.entry(1)
  (entry.crabs, entry.added) = ("0", "{typed.added}")
  if typed.pots is some(pots) { entry.pots = "{pots}" }
  form.day = typed.day
  form.entries[1] = entry
  form.write_into(edit book, 9)
}

fn first_with(pots: Int) -> Setting { Setting { day: 0, spot: at(100, 100), pots } }

// Returns false if the step is refused.
fn carry_out(edit book: Book, step: Step) -> Bool {
  {
    match step {
      :log(typed) => save(edit book, Draft { day: typed.day }, typed)
      :correct(day, typed) => save(edit book, Draft.of_trip(book, day), typed)
      :remove(day) => book.remove_trip(day)
      :begin_with(more) => book.change_string(1, "Red", first_with(3 + more), 9)
      :reload => book = json.try_decode<Book>(json.encode(book)) else panic("it reads back")
    }

    true
  } catch _ {
    false
  }
}

test "whatever is logged, corrected or removed, the counts and losses are those on paper" (
  steps: List<Step>,
) {
  var book = book_of([string(1, "Red", first_with(4))]), paper = Paper { first_pots: 4 }
  opening: List<Step> = [
    :log(Typed { day: 2, pots: none, added: 1 }),
    :log(Typed { day: 4, pots: 4, added: 0 }),
  ]
  for step in opening + steps {
    changed = paper.after(step)
    is_taken = carry_out(edit book, step)
    expect is_taken == changed.is_possible()
    if is_taken { paper = changed }
    expect paper.rows() == book.strings[0].history.soaks.map(soak => {
      Row { day: soak.haul.day, up: soak.pots(), lost: soak.lost() }
    })
  }
}
