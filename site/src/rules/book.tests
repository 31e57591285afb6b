import ./fixtures { at, book_of, box, small_book, string }

const on_reef = Setting { day: 10, spot: Spot { x: 100, y: 100 }, pots: 20 }

fn credits(book: Book) -> List<Text> {
  book.catches().map(it => "{it.soak.haul.crabs} {book.sketch.name_of(it.ground)}")
}

fn with_a_move() -> Book {
  book_of([
    string(10, "Red", on_reef, [
      Haul { day: 13, crabs: 60, afterward: :moved(at(500, 100)) },
      Haul { day: 15, crabs: 30, afterward: :moved(at(400, 100)) },
      Haul { day: 17, crabs: 10, afterward: :ashore },
    ]),
    string(11, "Blue", on_reef),
  ])
}

test "each catch is credited to the ground that it came from" {
  expect credits(with_a_move()) == ["60 Reef", "30 Sand", "10 Open water"]
}

test "a ground that's drawn later gets the catches that were made there" {
  var book = with_a_move()
  book.add_ground(" Gully ", 2, box(380, 50, 420, 150))
  expect credits(book) == ["60 Reef", "30 Sand", "10 Gully"]
}

test "removing a trip takes its move with it" {
  var book = with_a_move()
  book.remove_trip(13)
  expect credits(book) == ["30 Reef", "10 Open water"]
}

test "a name has to be there, and free" {
  var book = with_a_move()
  expect book.add_string(" ", on_reef, 20) fails :no_name
  expect book.add_string("blue", on_reef, 20) fails :name_taken("Blue")
  expect book.change_ground(1, "SAND", 3) fails :name_taken("Sand")
  expect book.add_ground("open water", 3, box(0, 0, 50, 50)) fails :name_taken("Open water")
  book.change_ground(1, "REEF", 3)
  book.add_string("Red", on_reef, 20)
  expect book.in_water().map(it => it.name) == ["Blue", "Red"]
}

test "a string isn't set on land, or in the future" {
  var book = with_a_move()
  expect book.add_string("Green", on_reef, 9) fails :in_future
  book.add_land(box(0, 0, 200, 200))
  expect book.add_string("Green", on_reef, 20) fails :on_land
}

test "a string's first setting can be corrected, but not to after a haul" {
  var book = with_a_move()
  book.change_string(10, "Red", Setting { day: 11, spot: at(600, 100), pots: 15 }, 20)
  expect credits(book)[0] == "60 Sand"
  expect book.change_string(10, "Red", Setting { ..on_reef, day: 14 }, 20) fails :impossible(
    "Red",
    _,
  )
}

test "a trip with one impossible haul isn't written at all" {
  var book = with_a_move()
  trip =
    [11, 10].map(id => Revision { string_id: id, dropped: none, haul: Haul { day: 20, crabs: 5 } })
  expect book.revise(trip) fails :impossible("Red", Impossible { day: 20, fault: :not_in_water })
  expect book == with_a_move()
}

// The small book's copy, with a piece of its text changed by hand.
fn tampered(was: Str, now: Str) -> Book {
  saved = json.encode(small_book(100))
  if not saved.contains(was) { panic("the copy has no {was}") }
  json.try_decode<Book>(saved.replace(was, now)) else panic("it's still a book")
}

test "a copy in which strings or grounds share an id opens with them told apart" {
  (was, now) = each((`"id":12,`, `"id":10,`), (`"id":2,`, `"id":1,`))
  book = tampered(was, now)
  expect book.strings.map(it => "{it.id} {it.name}") == ["1 Red", "2 Blue", "3 Green", "4 White"]
  expect credits(book) == ["100 Reef", "100 Reef", "40 Sand", "20 Sand"]
}

test "a new string gets an id of its own, whatever a copy says is next" {
  next_id = each(13, -5, Int.max_value())
  var book = tampered(`"next_id":100`, "\"next_id\":{next_id}")
  book.add_string("Pink", on_reef, 100)
  expect book.strings.map(it => it.id) == [1, 2, 3, 4, 5]
}

const first_release: Str = embed "first_release.json"

test "a book that was saved by the first release still opens, and is saved the same" {
  saved = first_release.trim()
  book = json.try_decode<Book>(saved) else panic("it's a book")
  expect credits(book) == ["60 Reef"] and json.encode(book) == saved
}

test "a string isn't brought back into the water under a name that's been given to another" {
  var book = with_a_move()
  book.add_string("red", Setting { ..on_reef, day: 18 }, 20)
  expect book.remove_trip(17) fails :name_retaken("Red")
  expect book.in_water().map(it => it.name) == ["Blue", "red"]
  book.remove_trip(15)
  book.change_string(10, "Old Red", on_reef, 20)
  book.remove_trip(17)
  expect book.in_water().map(it => it.name) == ["Old Red", "Blue", "red"]
}

test "a lost string isn't brought back at all by giving it more pots to begin with" {
  var book = book_of([string(10, "Red", on_reef, [Haul { day: 13, crabs: 0, counted: 0 }])])
  book.add_string("Red", on_reef, 20)
  book.change_string(10, "Red", Setting { ..on_reef, pots: 21 }, 20)
  expect book.in_water().map(it => it.id) == [100] and book.catches()[0].soak.lost() == 21
}

test "a book that already has two strings with one name still takes their hauls" {
  var book = book_of([string(10, "Red", on_reef), string(11, "Red", on_reef)])
  book.revise([Revision { string_id: 10, dropped: none, haul: Haul { day: 20, crabs: 5 } }])
  expect credits(book) == ["5 Reef"]
}

type Few = Int where 0 <= it <= 2

type Act =
  | set(name: Few)
  | haul(string: Few, day: Few, counted: Few?, is_landed: Bool)
  | mend(string: Few, name: Few, pots: Few)
  | remove_trip(day: Few)

fn carry_out(edit book: Book, act: Act) {
  (names, first) = (["Red", "RED ", "Blue"], Setting { ..on_reef, day: -1, pots: 2 })
  match act {
    :set(name) => book.add_string(names[name], first, 9)
    :haul(id, day, counted, is_landed) => {
      haul = Haul { day, crabs: 0, counted, afterward: if is_landed { :ashore } else { :reset } }
      book.revise([Revision { string_id: id + 1, dropped: day, haul }])
    }
    :mend(id, name, pots) =>
      book.change_string(id + 1, names[name], Setting { ..first, pots: pots + 1 }, 9)
    :remove_trip(day) => book.remove_trip(day)
  }
}

test "whatever is done to a book, no two strings in the water share a name" (acts: List<Act>) {
  var book = Book.blank()
  for act in acts {
    _ = carry_out(edit book, act) catch _ {}
    names = book.in_water().map(it => it.name.trim().lower_ascii())
    expect Set.of(names).size == names.size
  }
}

test "a patch that's circled twice inside Reef keeps its catches" {
  var book = small_book(100)
  book.add_ground("Patch", 3, Outline { corners: box(60, 30, 260, 200).corners.repeat(2) })
  expect book.sketch.name_at(at(100, 100)) == "Patch" and credits(book)[0] == "100 Patch"
}

test "a large figure of eight doesn't take the catches of a patch inside one lobe" {
  var book = book_of(small_book(100).strings, sketch: Sketch {})
  book.add_ground("Eight", 3, Outline {
    corners: [at(50, 20), at(750, 230), at(750, 20), at(50, 220)],
  })

  book.add_ground("Box", 3, box(60, 70, 140, 150))
  expect credits(book) == ["100 Box", "100 Eight", "40 Eight", "20 Eight"]
}

test "days in port are saved with the book, and an older book has none" {
  var book = json.try_decode<Book>(first_release.trim()) else panic("it's a book")
  expect book.in_port == InPort()
  book.choose_weekday(3, true)
  book.mark_day(6, false)
  book.mark_day(7, true)
  saved = json.encode(book)
  expect saved.contains(`"in_port":{"weekdays":[3],"dates":[[6,false],[7,true]]}`)
  expect json.try_decode<Book>(saved) == book
  expect json.try_decode<Book>(saved.replace(`"next_id":100`, `"next_id":0`))?.in_port
    == book.in_port
}

test "a book never stays in on all seven weekdays, even if its copy is changed by hand" {
  var book = small_book(100)
  for weekday in 1..=6 { book.choose_weekday(weekday, true) }
  expect book.choose_weekday(7, true) fails :never_sails
  expect json.try_decode<Book>(json.encode(book).replace("5,6]", "5,6,7]")) is none
}

fn chosen_names(book: Book) -> List<Text> {
  book.choices.map(it => "{it.day} {book.string(it.string_id)?.name else "nothing"}")
}

fn with_choices(choices: [(Int, Int)]) -> Book {
  var book = small_book(100)
  for (day, string_id) in choices { book.choose_haul(Choice { day, string_id }) }
  book
}

test "choices keep the order that they were made in, and each is taken back alone" {
  var book = with_choices([(101, 13), (102, 13), (101, 11), (101, 13)])
  expect chosen_names(book) == ["101 White", "102 White", "101 Blue"]
  book.take_back(Choice { day: 101, string_id: 13 })
  book.choose_haul(Choice { day: 101, string_id: 13 })
  expect chosen_names(book) == ["102 White", "101 Blue", "101 White"]
  expect book.choose_haul(Choice { day: 101, string_id: 14 }) fails :gone
}

test "choices are saved with the book, and an older book has none" {
  book = with_choices([(101, 13), (101, 11)])
  saved = json.encode(book)
  expect saved.contains(`"choices":[{"day":101,"string_id":13},{"day":101,"string_id":11}]`)
  expect json.try_decode<Book>(saved) == book
  expect json.try_decode<Book>(first_release.trim())?.choices.size == 0
}

test "choices follow their strings when a copy is numbered afresh" {
  var book = with_choices([(101, 13), (101, 10), (102, 11)])
  book.remove_string(10)
  saved = json.encode(book).replace(`"next_id":100`, `"next_id":0`)
  opened = json.try_decode<Book>(saved) else panic("it's still a book")
  expect opened.strings.map(it => it.id) == [1, 2, 3]
  expect chosen_names(opened) == ["101 White", "102 Blue"]
}

test "a new string isn't chosen, whatever a copy says" {
  var book = tampered(`"next_id"`, `"choices":[{"day":101,"string_id":100}],"next_id"`)
  book.add_string("Pink", on_reef, 100)
  expect book.choices == []
}
