import ./fixtures { at, book_of, small_book, string }

fn draft(day: Int, id: Int, entry: Entry) -> Draft {
  Draft { day, entries: Map.of([id], it => (it, copy entry)) }
}

fn reading(entry: Entry, day: Int = 101, id: Int = 10) -> Reading? {
  draft(day, id, entry).lines(small_book(100)).first_where(line => line.id == id)?.reading
}

test "a count that's short is pots lost" {
  expect reading(Entry { crabs: " 80 ", pots: "18", added: "1" })
    == :hauled(Haul { day: 101, crabs: 80, counted: 18, added: 1 })
}

test "no catch typed isn't a catch of none" {
  expect reading(Entry {}) == :not_hauled and reading(Entry { pots: "20" }) == :not_hauled
  expect reading(Entry { crabs: "0" }) == :hauled(Haul { day: 101, crabs: 0 })
  expect reading(Entry { pots: "19" }) == :wrong(:no_catch)
  expect reading(Entry { added: "1" }) == :wrong(:no_catch)
  expect reading(Entry { afterward: :moved(at(5, 5)) }) == :wrong(:no_catch)
}

test "slips are told apart" {
  expect reading(Entry { crabs: each("-1", "1.5", "lots", "100000") }) == :wrong(:bad_catch)
  expect reading(Entry { crabs: "5", pots: "x" }) == :wrong(:bad_pots)
  expect reading(Entry { crabs: "5", pots: "21" }) == :wrong(:more_pots_than(20))
  expect reading(Entry { crabs: "5", pots: "0" }) == :wrong(:catch_without_pots)
  expect reading(Entry { crabs: "5", added: "-2" }) == :wrong(:bad_added)
  expect reading(Entry { crabs: "5" }, day: 97) == :wrong(:already_hauled)
  expect reading(Entry { crabs: "5" }, day: 95) == :wrong(:not_in_water)
}

test "a catch can have a comma after its thousands, and nowhere else" {
  expect reading(Entry { crabs: " 1,200 " }) == :hauled(Haul { day: 101, crabs: 1200 })
  for thousands in 1..=99 {
    for rest in [0, 7, 80, 999] {
      expect catch_in("{thousands},{rest.zero_pad(3)}") == 1000 * thousands + rest
    }
  }

  for crabs in ["1,2", "1,20", "1,2000", ",200", "0,200", "1200,", "1,,200", "-1,200", "100,000"] {
    expect reading(Entry { crabs }) == :wrong(:bad_catch)
  }
}

test "a trip isn't written if it's empty, unfinished or in the future" {
  var book = small_book(100)
  expect Draft { day: 100 }.write_into(edit book, 100) fails :no_hauls
  expect draft(100, 10, Entry { pots: "3" }).write_into(edit book, 100) fails :unfinished("Red")
  expect draft(101, 10, Entry { crabs: "3" }).write_into(edit book, 100) fails :in_future
}

test "a trip that's opened and saved again is unchanged" {
  var book = small_book(100)
  (pots, added) = each(("18", "4"), ("19", "1"))
  entry = Entry { crabs: "80", pots, added, afterward: :moved(at(500, 50)) }
  draft(99, 10, entry).write_into(edit book, 100)
  expect Draft.of_trip(book, 99).entry(10) == entry
  before = copy book
  Draft.of_trip(before, 99).write_into(edit book, 100)
  expect book == before
}

test "a correction can move a trip to another day" {
  var book = small_book(100)
  Draft { ..Draft.of_trip(book, 97), day: 99 }.write_into(edit book, 100)
  expect book.strings[0].history.hauls() == [Haul { day: 99, crabs: 100 }]
}

// With so few days and pots, trips often land on each other and strings run out.
type Few = Int where 0 <= it <= 3
type SomeDay = Int where 1 <= it <= 6
data Typed { is_blank: Bool, crabs: Few, lost: Few, added: Few, is_moved: Bool }
data Trip { day: SomeDay, corrects: SomeDay?, red: Typed?, blue: Typed? }

// Each haul's pots and losses, by its string and day.
fn counts(book: Book) -> Map<(Int, Int), (Int, Int)> {
  Map.of(
    book.catches(),
    it => ((it.string_id, Int(it.soak.haul.day)), (it.soak.pots(), it.soak.lost())),
  )
}

fn draft_of(trip: Trip, book: Book) -> Draft {
  var typed = if trip.corrects is some(day) {
    Draft.of_trip(book, day)
  } else {
    Draft { day: trip.day }
  }

  typed.day = trip.day
  for (id, found) in [(1, trip.red), (2, trip.blue)] {
    it = found else continue
    typed.entries[id] = if it.is_blank {
      Entry {}
    } else {
      Entry {
        crabs: "{it.crabs}",
        pots: "{6 - it.lost}",
        added: "{it.added}",
        afterward: if it.is_moved { :moved(at(500, 100)) } else { :reset },
      }
    }
  }

  typed
}

test "once a trip is saved, every count and loss is what the form said that it would be" (
  trips: List<Trip>,
) {
  first = Setting { day: 0, spot: at(100, 100), pots: 9 }
  var book = book_of([
    string(1, "Red", first, [Haul { day: 2, crabs: 1, counted: 7 }, Haul { day: 4, crabs: 1 }]),
    string(2, "Blue", first, [Haul { day: 2, crabs: 1 }, Haul { day: 5, crabs: 1, added: 1 }]),
  ])
  for trip in trips {
    typed = draft_of(trip, book)
    var promised = counts(book)
    promised.retain(((id, day), _) => day != trip.corrects or not typed.entries.has(id))
    for line in typed.lines(book) {
      for recount in typed.aftermath(line, book).recounts {
        place = (line.id, Int(recount.day()))
        expect promised.get(place) == some((recount.was.pots(), recount.was.lost()))
        promised[place] = (recount.was.pots() + recount.more_pots(), recount.now.lost())
      }

      if line.reading is :hauled(_) and line.before is some(before) {
        pots = line.entry.pots?.to_int() else before.pots
        promised[(line.id, trip.day)] = (pots, before.pots - pots)
      }
    }

    typed.write_into(edit book, 6) catch _ { continue }
    expect counts(book) == promised
  }
}

test "an entry is carried across a string's change of name or pots, and its removal" {
  (book, typed) = (small_book(100), draft(100, 10, Entry { crabs: "5" }))
  first = book.strings[0].history.first
  var changed = copy book
  match each("name", "pots", "removal") {
    "name" => changed.change_string(10, "Ruby", first, 100)
    "pots" => changed.change_string(10, "Red", Setting { ..first, pots: 9 }, 100)
    else => changed.remove_string(10)
  }

  expect typed.carried(changed, book) == typed
}
