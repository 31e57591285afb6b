// The book that's saved in this browser, and what's been learned from it.
import locale
import storage
import time
import ./rules/example
import ./rules/history { Day }
import ./rules/learning
import ./rules/waters { Waters }

pub var today = local_day()

fn local_day() -> Day {
  now = Clock.now()
  (locale.local_date(now) else time.date(now)).day_number()
}

// The page may be left open overnight.
task follow_the_date {
  loop {
    await sleep(1m)
    @today = local_day()
  }
}

var first_book = example.example_book(local_day())

live slot = storage.slot("haul-book", @first_book)

pub live book = @slot.value
pub live sketch = @book.sketch
pub live catches = @book.catches()
pub live lessons = learning.learn(@catches)

live land = @sketch.land
pub live waters = Waters(@land)
