import test_tabs { css, open_blank_tab, open_tab, wait }
import ../helpers { Totals, hauled, mark, open_small, open_with, today, totals }
import ../rules/book { Book }
import ../rules/fixtures { at, book_of, box, ledge_book, small_book, string }
import ../rules/geometry { Outline, Spot }
import ../rules/history { Haul, Setting }

with test_tabs

test "the plan lists what to haul and leave, with the totals" {
  tab = open_small("/")
  tab.type("Hours on the water", "210")
  expect tab.texts(css(".to-haul strong")) == ["White", "Red"]
  expect tab.texts(css(".to-haul small"))
    == ["Sand · 10 pots · 8 days · 94% full", "Reef · 20 pots · 4 days · 75% full"]
  expect tab.texts(css(".to-haul .crabs")) == ["~38 crabs", "~150 crabs"]
  expect tab.texts(css(".to-leave strong")) == ["Blue", "Green"]
  expect tab.texts(css(".to-leave .tag")) == ["Still filling", "No time", "Limit in 1 day"]
  expect tab.texts(css(".to-haul .tone-due.tag")) == ["1 day past the limit"]
}

test "the totals and the course are those of the strings that are hauled" {
  var book = small_book(today())
  book.change_ground(1, "Reef", 2)
  tab = open_with(book, "/")
  expect totals(tab) == Totals { crabs: "258", home_after: "3 h 35 min", miles: "14.0" }
  expect tab.texts(css(".arrives")) == ["1 h 10 min out", "1 h 45 min out", "2 h 55 min out"]
  expect tab.attribute(css(".track"), "points") == "0,100 700,100 500,100 100,100 0,100"
  expect ["White", "Green", "Red", "Blue"].map(
    name => tab.texts(css(".buoy[data-name={name}] .number")).join("")
  ) == ["1", "2", "3", ""]
  expect tab.attribute(css(".buoy[data-name=Red] .gauge"), "stroke-dasharray") == "75 100"
}

test "a move is shown with its ground and what it should add" {
  tab = open_small("/")
  expect tab.texts(css(".tag.tone-move")) == ["Move to Reef: about 78 more a haul"]
  expect (tab.attribute(css(".shift"), "points") else "").starts_with("500,100 ")
    and tab.texts(css(".buoy.tone-move .number")) == ["2"]
}

test "a due string that won't fit is named, and a button makes the time for it" {
  tab = open_small("/")
  tab.type("Hours on the water", "150")
  expect tab.texts(css(".missed li")) == ["White, 8 days on Sand"]
  expect tab.attribute(css(".buoy.tone-missed"), "data-name") == "White"
  tab.click("Allow 3 h to haul every due string")
  expect tab.count(css(".missed")) == 0 and tab.texts(css(".to-haul strong"))[0] == "White"
  tab.reload()
  expect tab.value("Hours on the water") == "180"
}

test "with too little time, the page says so" {
  tab = open_small("/")
  tab.type("Hours on the water", "30")
  expect tab.is_visible("There isn't time to haul a string and get home.")
  expect totals(tab) == Totals { crabs: "0", home_after: "0 min", miles: "0.0" }
}

test "a string that's left has word of the limit once that's two days off" {
  var book = small_book(today())
  book.boat.longest_soak = each(8, 9)
  tab = open_with(book, "/")
  tab.type("Hours on the water", "30")
  (green, white) = (tab.texts(css("#string-12 .tag")), tab.texts(css("#string-13 .tag")))
  if book.boat.longest_soak == 8 {
    expect green == ["No time", "Limit in 2 days"]
  } else {
    expect green == ["No time"] and white == ["No time", "Limit in 1 day"]
  }
}

test "pointing at a string's row lights its buoy, and no other" {
  tab = open_small("/")
  tab.hover(css("#string-12"))
  expect tab.texts(css(".buoy.lit .name")) == ["Green"] and tab.count(css(".lit")) == 1
  tab.hover(css("h1"))
  expect tab.count(css(".lit")) == 0
}

test "the plan can be for today, and moves on overnight" {
  tab = open_small("/")
  tab.click("Today")
  expect tab.is_visible("Today's haul")
    and tab.texts(css(".to-haul .tone-due.tag")) == ["At the limit"]
  wait(24h)
  expect tab.texts(css(".to-haul .tone-due.tag")) == ["1 day past the limit"]
}

test "the first visit shows a plan with due strings and a move" {
  tab = open_tab("/")
  expect tab.count(css(".to-haul .tag.tone-due")) == 2 and tab.count(css(".tag.tone-move")) > 0
}

test "a move's buoy is at the end of its line, on the new ground" {
  tab = open_small("/")
  end = (tab.attribute(css(".shift"), "points") else "").cut_last(' ').1 else ""
  (x, some(y)) = end.cut(',') else panic("the line has an end")
  expect tab.attribute(css(".buoy.tone-move"), "transform") == "translate({x} {y})"
  expect small_book(today()).sketch.name_at(at(x.to_int() else 0, y.to_int() else 0)) == "Reef"
}

test "tomorrow goes by the family's own clock" {
  tab = open_blank_tab()
  tab.set_time_zone("America/Anchorage")

  // This brings Greenwich to six on the morning of March 2, when it's still March 1 in Alaska.
  wait(21h)
  tab.visit("/")
  expect tab.is_visible("Tuesday, Mar 2")
}

test "every due string that won't fit is named, with their time even if no day is that long" {
  var book = small_book(today())
  book.boat.longest_soak = 4
  book.boat.pots_an_hour = 2
  tab = open_with(book, "/")
  tab.type("Hours on the water", "60")
  expect tab.texts(css(".missed li"))
    == ["Red, 4 days on Reef", "Green, 6 days on Sand", "White, 8 days on Sand"]
  expect tab.is_visible("Hauling every due string would take 27 h 20 min.")
  expect tab.texts(css(".to-leave strong")) == ["Blue"]
}

test "the plan steers round the sketched land" {
  var book = small_book(today())
  book.add_land(box(380, 0, 420, 500))
  tab = open_with(book, "/")
  tab.type("Hours on the water", "210")
  expect tab.texts(css(".missed li")) == ["White, 8 days on Sand"]
}

test "a ground that was last hauled over 60 days before the trip is forecast as average" {
  (day, age) = (today(), each(60, 61, 301))
  landed = [(100, day + 1 - age, 0), (500, day, 40)].map(((x, hauled, crabs)) => {
    first = Setting { day: hauled - 2, spot: at(x, 100), pots: 20 }
    string(x, "At {x}", first, [Haul { day: hauled, crabs, afterward: :ashore }])
  })

  red = string(10, "Red", Setting { day: day - 3, spot: at(100, 100), pots: 20 })
  tab = open_with(book_of(landed + [red]), "/")
  expect tab.texts(css(".string small")) == ["Reef · 20 pots · 4 days · 75% full"]
  if age > 60 {
    expect tab.texts(css(".to-haul .crabs")) == ["~60 crabs"]
  } else {
    expect tab.texts(css(".to-leave .tag")) == ["Nothing expected"]
  }

  tab.click("Today")
  expect tab.is_visible("Nothing expected") == (age <= 61)
  tab.click("Grounds")
  expect tab.texts(css(".bars .fair")) == ["2.6", "0.0"]
}

test "the 60 days count to the first sailing day" {
  landed = [(100, today() - 59, 0), (500, today(), 40)].map(((x, hauled, crabs)) => {
    first = Setting { day: hauled - 2, spot: at(x, 100), pots: 20 }
    string(x, "At {x}", first, [Haul { day: hauled, crabs, afterward: :ashore }])
  })

  red = string(10, "Red", Setting { day: today() - 2, spot: at(100, 100), pots: 20 })
  tab = open_with(book_of(landed + [red]), "/")
  expect tab.is_visible("Nothing expected")
  mark(tab, [2])
  expect tab.texts(css(".to-haul .crabs")) == ["~60 crabs"]
}

test "a far string doesn't push three near ones past the limit, unless it has soaked longer" {
  far_age = each(6, 7)
  places = [("Far", 700, far_age), ("Near", 100, 6), ("Next", 200, 6), ("Third", 300, 6)]
  strings = places.map(((name, x, age)) => {
    string(x, name, Setting { day: today() - age, spot: at(x, 100), pots: 20 })
  })

  var book = book_of(strings)
  book.boat.knots = 6
  tab = open_with(book, "/")
  tab.type("Hours on the water", "180")
  (named, home) = (tab.texts(css(".missed strong")), totals(tab).home_after)
  if far_age == 6 {
    expect hauled(tab) == ["Near", "Next", "Third"] and named == ["Far"] and home == "2 h 30 min"
  } else {
    expect hauled(tab) == ["Far"] and named == ["Near", "Next", "Third"] and home == "2 h 50 min"
  }
}

test "the plan names the strings to be hauled that it finds no way to, and keeps its route" {
  var book = small_book(today())
  book.add_land(box(380, 0, 420, 760))
  tab = open_with(book, "/")
  expect tab.texts(css(".to-haul strong")) == ["White", "Green", "Red"]
  expect totals(tab).home_after == "3 h 48 min"
  expect tab.texts(css(".over-land li")) == ["To White", "To Green"]
  expect tab.texts(css(".over-land p")) == [
    "The course is drawn straight over the land, so the hours may be too few. The sketch may be missing a channel.",
  ]
  tab.type("Hours on the water", "60")
  expect tab.texts(css(".to-haul strong")) == ["Red"] and tab.count(css(".over-land")) == 0
}

test "a string is also named for its new spot, or if land has been drawn over it" {
  (land, named) = each(
    (box(380, 0, 420, 760), "To Green's new spot; To Red"),
    (box(580, 0, 620, 760), "To Green, or its new spot; To Red"),
    (box(670, 70, 730, 130), "To White"),
  )
  var book = small_book(today())
  book.move_harbor(at(900, 100))
  book.add_land(land)
  expect open_with(book, "/").texts(css(".over-land li")).sorted().join("; ") == named
}

test "land with a way round it gives no warning, and nor does a harbor that's a little inland" {
  var book = small_book(today())
  book.add_land(each(box(380, 0, 420, 400), box(0, 0, 30, 760)))
  tab = open_with(book, "/")
  expect tab.count(css(".to-haul strong")) == 3 and tab.count(css(".over-land")) == 0
}

test "a string's line doesn't break between a number and its word" {
  tab = open_small("/")
  for phrase in ["10_pots", "8_days", "94%_full", "1_day past", "78_more"] {
    expect tab.count(css(".to-haul li", showing: phrase.replace("_", "\u{a0}"))) == 1
  }

  tab.click("Log a trip")
  tab.type("Crabs in Red", "90")
  tab.type("Pots up on Red", "18")
  for phrase in ["3_days", "2_pots lost"] {
    expect tab.count(css(".line", showing: phrase.replace("_", "\u{a0}"))) == 1
  }
}

// Red is due, four miles east of the harbor.
fn book_across(y: Int, land: [Spot]) -> Book {
  var book = Book.blank()
  book.move_harbor(at(300, y))
  book.add_string("Red", Setting { day: today() - 7, spot: at(700, y), pots: 20 }, today())
  book.add_land(Outline { corners: land.list() })
  book
}

test "an island whose ends cross is rounded at that end" {
  land = [at(490, 70), at(600, 400), at(500, 700), at(400, 400), at(510, 70)]
  tab = open_with(book_across(160, land), "/")
  tab.type("Hours on the water", each("120", "360"))
  expect tab.texts(css(".to-haul strong")) == ["Red"] and tab.count(css(".over-land")) == 0
  expect totals(tab).home_after == "1 h 48 min" and totals(tab).miles == "9.0"
}

test "an island or a cape is rounded alike, whether or not its line ends where it began" {
  island: List<Spot> = [at(500, 100), at(600, 400), at(500, 700), at(400, 400)]
  cape: List<Spot> = [at(500, 300), at(400, 0), at(600, 0)]
  (y, land, home, miles) =
    each((160, island, "1 h 44 min", "8.5"), (200, cape, "1 h 50 min", "9.2"))
  tab = open_with(book_across(y, land + land[..each(0, 1)]), "/")
  expect totals(tab).home_after == home and totals(tab).miles == miles
  expect tab.count(css(".over-land")) == 0
}

test "the course keeps off a figure of eight" {
  var book = small_book(today())
  book.add_land(Outline { corners: [at(360, 30), at(440, 400), at(360, 400), at(440, 30)] })
  tab = open_with(book, "/")
  expect hauled(tab) == ["Green", "Red", "White"]
  expect tab.count(css(".over-land")) == 0

  // These are just off the two northern corners.
  track = tab.attribute(css(".track"), "points") else ""
  expect track.starts_with("0,100 351,22 449,22 700,100 500,100 449,22 351,22 ")
}

test "a move is advised to a long, narrow ground" {
  book = ledge_book(today())
  tab = open_with(book, "/")
  expect tab.texts(css(".to-haul .title", showing: "Move"))
    == ["Green Move to Ledge: about 207 more a haul"]
  end = (tab.attribute(css(".shift"), "points") else "").cut_last(' ').1 else ""
  (x, some(y)) = end.cut(',') else panic("the line has an end")
  expect book.sketch.name_at(at(x.to_int() else 0, y.to_int() else 0)) == "Ledge"
}

test "a string is hauled if the due ones can be put in another order to make time for it" {
  var book = Book.blank()
  for (name, x, y, pots, age) in [
    ("Red", 100, 300, 30, 6),
    ("Green", 800, 300, 20, 6),
    ("White", 400, 500, 30, 6),
    ("Blue", 900, 200, 30, 3),
  ] {
    book.add_string(name, Setting { day: today() - age, spot: at(x, y), pots }, today())
  }

  (tab, minutes) = (open_with(book, "/"), each(300, 330, 360, 390))
  tab.type("Hours on the water", "{minutes}")
  (route, home) = (tab.texts(css(".to-haul strong")), totals(tab).home_after)
  if minutes == 300 {
    expect route.sorted() == ["Green", "Red", "White"] and home == "4 h 14 min"
    expect tab.texts(css(".to-leave .tag")) == ["No time"]
  } else {
    expect route == ["Red", "White", "Green", "Blue"] and home == "5 h 25 min"
    expect not tab.is_visible("No time") and not tab.is_visible("Your choice")
  }
}
