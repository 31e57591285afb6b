import test_tabs { BrowserTab, css, open_tab, wait }
import ../helpers { draw, open_small, open_with, saved_book, today }
import ../rules/book { Book }
import ../rules/fixtures { at, book_of, small_book, string }
import ../rules/history { Haul, Setting }

with test_tabs

// The tests' today is March 1, 2027.
fn with_a_move() -> Book {
  day = today()
  book_of([
    string(10, "Red", Setting { day: day - 9, spot: at(100, 100), pots: 20 }, [
      Haul { day: day - 6, crabs: 90, counted: 18, afterward: :moved(at(500, 100)) },
      Haul { day: day - 4, crabs: 36, added: 3 },
      Haul { day, crabs: 62, counted: 20, afterward: :ashore },
    ]),
  ])
}

fn column(tab: BrowserTab, number: Int) -> List<Text> {
  tab.texts(css("tbody td:nth-child({number})"))
}

test "the book credits each catch to where it soaked, with the pots that came up" {
  tab = open_with(with_a_move(), "/book")
  expect tab.has_text(css(".summary"), "188 crabs from 3 trips.")
  expect column(tab, 1) == ["Mar 1, 2027", "Feb 25, 2027", "Feb 23, 2027"]
  expect column(tab, 3) == ["Sand", "Sand", "Reef"]
  expect column(tab, 4) == ["4", "2", "3"]
  expect column(tab, 5) == ["20", "18", "18"]
  expect column(tab, 6) == ["62", "36", "90"]
  expect column(tab, 7) == ["3.1", "2.0", "5.0"]
  expect column(tab, 8)
    == ["1 pot lost · Brought ashore", "3 pots added", "2 pots lost · Moved to Sand"]
}

// The string's latest haul, from its ground to its notes.
fn latest_row(tab: BrowserTab, string: Str) -> List<Text> {
  tab.click("Book")
  row = column(tab, 2).find(string) else panic("{string} has been hauled")
  List.filled_by(6, i => column(tab, 3 + i)[row])
}

test "a string that's moved within its own ground is only shifted" {
  tab = open_small("/log")
  tab.type("Crabs in Red", "90")
  tab.type("Then, for Red", "To Reef")
  tab.click("Save the trip")
  expect latest_row(tab, "Red") == ["Reef", "3", "20", "90", "4.5", "Shifted"]
}

test "a string that's dragged to open water leaves its catch with its old ground" {
  tab = open_small("/log")
  tab.type("Crabs in Green", "60")
  draw(tab, [(500, 100), (500, 400)])
  expect tab.texts(css("[aria-label=Green] option:checked")) == ["To open water"]
  expect tab.texts(css(".remark")) == ["This catch counts for Sand."]
  tab.click("Save the trip")
  expect tab.texts(css("#string-12 small"))[0].starts_with("Open water · 20 pots · 1 day · ")
  expect latest_row(tab, "Green") == ["Sand", "5", "20", "60", "3.0", "Moved to Open water"]
}

test "a correction carries through to the next counted haul, and can be undone and redone" {
  tab = open_with(with_a_move(), "/book")
  tab.click("Correct Red's haul on Feb 23, 2027")
  expect tab.value("Crabs in Red") == "90" and tab.value("Pots up on Red") == "18"
  tab.type("Pots up on Red", "17")
  tab.type("Then, for Red", "Same spot")
  expect tab.texts(css(".remark")) == [
    "3 pots lost. It goes back with 17. Its haul on Feb 25 will have 1 fewer than the book says now. Its haul on Mar 1 will still have 20 pots up, with none lost instead of 1. Its hauls from Feb 25 to Mar 1 will count for Reef, and not Sand.",
  ]
  tab.click("Save the trip")
  expect column(tab, 3) == ["Reef", "Reef", "Reef"] and column(tab, 5) == ["20", "17", "17"]
  tab.click("Undo")
  expect column(tab, 5) == ["20", "18", "18"] and tab.is_disabled("Undo")
  tab.click("Redo")
  expect column(tab, 5) == ["20", "17", "17"]
}

test "a correction that a later haul rules out is refused, and names that haul" {
  tab = open_with(with_a_move(), "/book/2027-02-23")
  tab.type("Then, for Red", "Brought ashore")
  tab.click("Save the trip")
  expect tab.is_visible("That would leave Red's haul on Feb 25 with no string in the water.")
  tab.click("Cancel")
  expect column(tab, 3) == ["Sand", "Sand", "Reef"] and tab.is_disabled("Undo")
}

test "no change may take away pots that were counted at a later haul, and each names that haul" {
  (address, field, text, button) = each(
    ("/book/2027-02-23", "Pots up on Red", "15", "Save the trip"),
    ("/book/2027-02-25", "New pots on Red", "1", "Save the trip"),
    ("/book/2027-02-25", "Day of the trip", "2027-03-02", "Save the trip"),
    ("/book/2027-02-25", "Crabs in Red", "36", "Remove this trip"),
  )
  book = with_a_move()
  tab = open_with(book, address)
  wait(24h)
  tab.type(field, text)
  tab.click(button)
  expect tab.texts(css("p[role=alert]"))
    == ["That would leave Red's haul on Mar 1 with fewer pots than came up."]
  expect saved_book(tab) == book
}

test "removing a trip lengthens the next soak" {
  tab = open_with(with_a_move(), "/book/2027-02-23")
  expect tab.texts(css(".if-removed")) == [
    "If this trip is removed: Red's haul on Feb 25 will have 2 more than the book says now. Red's haul on Mar 1 will still have 20 pots up, with 3 lost instead of 1. Red's hauls from Feb 25 to Mar 1 will count for Reef, and not Sand.",
  ]
  tab.click("Remove this trip")
  expect column(tab, 4) == ["4", "5"] and column(tab, 5) == ["20", "20"]
  tab.back()
  expect tab.is_visible("The book has no trip on this day.")
}

test "the form points to what's already logged that day" {
  tab = open_small("/log")
  expect tab.has_text(css(".already"), "Already logged that day: Blue.")
  tab.click("Correct that trip")
  expect tab.value("Crabs in Blue") == "100" and tab.count(css(".already")) == 0
}

test "two tabs both keep their hauls, and neither can undo the other's" {
  first = open_small("/book/2027-03-01")
  second = open_tab("/log")
  first.type("Crabs in Blue", "110")
  second.type("Crabs in Red", "7")
  second.click("Save the trip")
  expect second.is_enabled("Undo")
  first.click("Save the trip")
  expect first.has_text(css(".summary"), "277 crabs") and second.is_disabled("Undo")
}

test "an empty book leads to the form" {
  tab = open_with(book_of([]), "/book")
  tab.click("Log your first trip")
  expect tab.is_visible("No string was waiting to be hauled on Monday, Mar 1.")
}

// Red came up with 18 of its 20 pots on February 23, and with those 18 on three later days.
fn with_a_loss() -> Book {
  day = today()
  later = [day - 4, day - 2, day].map(it => Haul { day: it, crabs: 30 })
  book_of([
    string(
      10,
      "Red",
      Setting { day: day - 9, spot: at(100, 100), pots: 20 },
      [Haul { day: day - 6, crabs: 90, counted: 18 }] + later,
    ),
    string(11, "Blue", Setting { day: day - 12, spot: at(200, 100), pots: 9 }, [
      Haul { day: day - 6, crabs: 40 },
    ]),
  ])
}

test "blanking a haul says that its lost pots come back in later hauls" {
  tab = open_with(with_a_loss(), "/book/2027-02-23")
  tab.type("Crabs in Red", "")
  tab.type("Pots up on Red", "")
  expect tab.texts(css(".remark")) == [
    "Blanking this haul undoes its change of pots. Its later hauls will have 2 more than the book says now.",
  ]
  tab.click("Save the trip")
  expect column(tab, 5) == ["20", "20", "20", "9"]
}

test "before a trip is removed, the page says whose later hauls it would recount" {
  tab = open_with(with_a_loss(), "/book/2027-02-25")
  expect tab.count(css(".if-removed")) == 0
  tab.visit("/book/2027-02-23")
  expect tab.texts(css(".if-removed"))
    == ["If this trip is removed: Red's later hauls will have 2 more than the book says now."]
  tab.click("Remove this trip")
  expect column(tab, 5) == ["20", "20", "20"]
}

test "a trip that's moved past other hauls says how each of them is recounted" {
  tab = open_with(with_a_loss(), "/book/2027-02-23")
  tab.type("Day of the trip", "2027-02-28")
  tab.type("Pots up on Red", "17")
  expect tab.texts(css(".remark")) == [
    "3 pots lost. It goes back with 17. Its hauls from Feb 25 to Feb 27 will have 2 more than the book says now. Its haul on Mar 1 will have 1 fewer than the book says now.",
  ]
  tab.click("Save the trip")
  expect column(tab, 5) == ["17", "17", "9", "20", "20"]
}

test "a blanked haul keeps its remark when the trip moves to before its string was set" {
  tab = open_with(with_a_loss(), "/book/2027-02-23")
  tab.type("Day of the trip", "2027-02-19")
  tab.type("Crabs in Red", "")
  tab.type("Pots up on Red", "")
  expect tab.texts(css(".remark")) == [
    "Blanking this haul undoes its change of pots. Its hauls from Feb 25 to Mar 1 will have 2 more than the book says now.",
  ]
}

test "changing how many pots a string began with says that its hauls are recounted" {
  tab = open_with(with_a_loss(), "/sketch")
  tab.click("Change the string Blue")
  expect tab.count(css(".remark")) == 0
  tab.type("Pots", "6")
  expect tab.texts(css(".remark")) == ["Its hauls will have 3 fewer than the book says now."]
}

test "a string's first setting changes a counted haul's losses, and can't go below its count" {
  tab = open_with(with_a_loss(), "/sketch")
  tab.click("Change the string Red")
  tab.type("Pots", "17")
  tab.click("Save")
  expect tab.is_visible("That would leave Red's haul on Feb 23 with fewer pots than came up.")
  tab.type("Pots", "21")
  expect tab.texts(css(".remark"))
    == ["Its haul on Feb 23 will still have 18 pots up, with 3 lost instead of 2."]
}

test "a correction doesn't put back a catch that another tab has mended meanwhile" {
  first = open_with(with_a_loss(), "/book/2027-02-23")
  second = open_tab("/book/2027-02-23")
  first.type("Crabs in Red", "91")
  second.type("Crabs in Blue", "400")
  second.click("Save the trip")
  first.click("Save the trip")
  expect column(first, 6) == ["30", "30", "30", "91", "400"]
}

fn edits_to(string: Str, pots: Int) -> List<List<(Text, Text)>> {
  [
    [("Crabs in {string}", "7")],
    [("Pots up on {string}", "{pots}")],
    [("New pots on {string}", "2")],
    [("Then, for {string}", "To Sand")],
    [("Crabs in {string}", ""), ("Pots up on {string}", "")],
  ]
}

fn fill_in(tab: BrowserTab, fields: [(Text, Text)]) {
  for (field, text) in fields { tab.type(field, text) }
}

test "two tabs that correct a trip at once leave the book as if they'd taken turns" {
  set_time_limit(120s)
  mine = (edits_to("Red", 15)[..3] + [[("Day of the trip", "2027-02-22")]])[each(0..4)]
  theirs = edits_to("Blue", 5)[each(0..5)]
  books = [true, false].map(is_at_once => {
    first = open_with(with_a_loss(), "/book/2027-02-23")
    second = open_tab("/book/2027-02-23")
    if is_at_once { fill_in(first, mine) }
    fill_in(second, theirs)
    second.click("Save the trip")
    if not is_at_once { fill_in(first, mine) }
    first.click("Save the trip")
    expect [first, second].all(tab => tab.address() == "/book")
    saved_book(first)
  })

  expect books[0] == books[1]
}

test "taking a move out of an old haul says which catches go to another ground" {
  tab = open_with(with_a_move(), "/book/2027-02-23")
  tab.type("Then, for Red", "Same spot")
  expect tab.texts(css(".remark"))[0]
    .contains("Its hauls from Feb 25 to Mar 1 will count for Reef, and not Sand.")
}

// Red lost two pots on February 23, and all the other 18 on February 26.
fn with_a_lost_string() -> Book {
  day = today()
  book_of([
    string(10, "Red", Setting { day: day - 9, spot: at(100, 100), pots: 20 }, [
      Haul { day: day - 6, crabs: 90, counted: 18 },
      Haul { day: day - 3, crabs: 0, counted: 0 },
    ]),
  ])
}

test "a lost string only comes back if the haul that lost it is corrected, and the page says so" {
  tab = open_with(with_a_lost_string(), "/book/2027-02-23")
  tab.type("Pots up on Red", "20")
  expect tab.texts(css(".remark"))
    == ["Its haul on Feb 26 will still have 0 pots up, with 20 lost instead of 18."]
  tab.visit("/book/2027-02-26")
  tab.type("Pots up on Red", "2")
  expect tab.texts(css(".remark"))[0].contains("It will be back in the water, with 2 pots on Reef.")
}

test "a half typed correction is dropped on leaving its screen" {
  tab = open_small("/book/2027-03-01")
  tab.type("Crabs in Blue", "110")
  tab.click("Plan")
  tab.back()
  expect tab.value("Crabs in Blue") == "100" and saved_book(tab) == small_book(today())
}
