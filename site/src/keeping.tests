import json
import test_tabs { BrowserTab, css, open_blank_tab, open_tab }
import ./helpers { Totals, choose_copy, draw, log_trip, open_small, saved_book, today, totals }
import ./rules/book { Book }
import ./rules/fixtures { at, book_of, small_book, string }
import ./rules/history { Setting }

with test_tabs

test "a family starts their own book, and gets a plan from their first haul" {
  set_time_limit(120s)
  tab = open_tab("/")
  tab.click("Start your own")
  expect tab.count(css(".ground")) == 0 and not tab.is_visible("Start your own")
  draw(tab, [(400, 380)])
  tab.type("Name", "Home Bank")
  tab.press("enter")
  tab.click("Plan")
  tab.click("Mark your strings")
  draw(tab, [(400, 380)])
  tab.type("Name", "One")
  tab.type("Day it was set", "2027-02-27")
  tab.click("Add the string")
  tab.click("Plan")
  expect totals(tab) == Totals { crabs: "Not known", home_after: "1 h 18 min", miles: "5.6" }
  log_trip(tab, "One", 100)
  expect tab.is_visible("Nothing is worth the run yet. Stay in, and let the pots fish.")
  expect tab.texts(css(".to-leave .crabs")) == ["~59 crabs"]
}

test "a family's own book isn't blanked without a yes, and can be brought back" {
  tab = open_small("/log")
  tab.type("Crabs in Red", "5")
  tab.click("Blank book")
  tab.press("escape")
  expect tab.value("Crabs in Red") == "5"
  tab.click("Blank book")
  tab.click("Start afresh")
  expect tab.count(css(".buoy")) == 0
  tab.click("Undo")
  tab.click("Log a trip")
  expect tab.value("Crabs in Red") == ""
}

test "a saved copy opens in another browser" {
  tab = open_small("/")
  tab.click("Save a copy")
  saved = tab.downloads()[0]
  expect saved.name == "haul-book-2027-03-01.json"
  phone = open_tab("/", browser: "phone")
  phone.add_file(saved.name, "application/json", saved.body)
  phone.type(css("input[type=file]"), saved.name)
  expect phone.is_visible("Opened a book with 4 strings.")
  expect phone.texts(css(".string small")) == tab.texts(css(".string small"))
}

test "a file that isn't a book changes nothing" {
  tab = open_small("/")
  tab.add_file("other.json", "application/json", each("\{}", "[1, 2", "").bytes)
  tab.type(css("input[type=file]"), "other.json")
  expect tab.is_visible("That file isn't a haul book, so nothing was changed.")
  expect tab.count(css(".string")) == 4
}

test "a damaged book is owned up to, and can be taken away" {
  tab = open_blank_tab()
  tab.store(:local, "haul-book", "half a bo")
  tab.visit("/")
  tab.click("Download what was saved")
  expect tab.downloads()[0].text() == "half a bo"
}

test "an example that's been written in isn't blanked without a yes either" {
  tab = open_tab("/log")
  tab.type("Crabs in Nan", "5")
  tab.click("Save the trip")
  tab.click("Start your own")
  expect tab.is_visible("Start a blank book?")
}

test "a catch goes to one string, even in a copy where two had the same id" {
  tab = open_tab("/log")
  saved = json.encode(small_book(today())).replace(`"id":12,`, `"id":10,`)
  tab.add_file("copy.json", "application/json", saved.bytes)
  tab.type(css("input[type=file]"), "copy.json")
  tab.type("Crabs in Red", "7")
  expect tab.value("Crabs in Green") == ""
  tab.click("Save the trip")
  expect tab.is_visible("Logged 7 crabs from 1 string.")
}

test "on every screen, the book is replaced after a yes, kept after a no, and can be brought back" {
  set_time_limit(120s)
  tab = open_small(each("/", "/log", "/grounds", "/book", "/book/2027-03-01", "/sketch"))
  (is_copy, own) = (each(true, false), small_book(today()))
  other = if is_copy { book_of([]) } else { Book.blank() }
  for is_yes in [false, true] {
    if is_copy { choose_copy(tab, other) } else { tab.click("Blank book") }
    expect tab.count(css(".confirm-buttons")) == 1 and saved_book(tab) == own
    if is_yes { tab.click(css(".confirm-buttons .danger")) } else { tab.press("escape") }
  }

  expect saved_book(tab) == other
  tab.click("Undo")
  expect saved_book(tab) == own
}

test "undoing Open a copy doesn't give a catch that was typed in it to another string" {
  tab = open_small("/log")
  first = Setting { day: today() - 9, spot: at(100, 100), pots: 20 }
  choose_copy(tab, book_of([string(10, "Gold", first)]))
  tab.click("Open the copy")
  tab.type("Crabs in Gold", "77")
  tab.click("Undo")
  expect tab.value("Crabs in Red") == ""
}

type Step = undo | redo | open_copy | add_string | change_speed

fn take_step(tab: BrowserTab, step: Step, new_name: Str) {
  match step {
    :undo => if tab.is_enabled("Undo") { tab.click("Undo") }
    :redo => if tab.is_enabled("Redo") { tab.click("Redo") }
    :open_copy => {
      first = Setting { day: today() - 9, spot: at(100, 100), pots: 20 }
      choose_copy(tab, book_of([string(10, new_name, first)]))
      tab.click("Open the copy")
    }
    :add_string => {
      tab.click("Sketch")
      tab.click("String")
      tab.press_in(css(".pad"), "enter")
      tab.type("Name", new_name)
      tab.type("Day it was set", "2027-02-26")
      tab.click("Add the string")
    }
    :change_speed => {
      tab.click("Sketch")
      tab.type("Speed, in knots", if tab.value("Speed, in knots") == "9" { "8" } else { "9" })
      tab.press("enter")
    }
  }

  tab.click("Log a trip")
}

test "what's typed stays with its own string and no other, whatever is done, undone or redone" {
  set_time_limit(120s)
  tab = open_small("/log")
  changes = [Step.open_copy, :add_string, :change_speed]
  steps = [changes[each(0..3)], :undo, (changes[..] + [Step.redo])[each(0..4)], :undo]
  for i, step in steps {
    // Each string's own name is typed for its catch, so that a stray one shows.
    typed = tab.texts(css(".line strong"))
    for name in typed { tab.type("Crabs in {name}", name) }
    take_step(tab, step, "No. {i}")
    for name in tab.texts(css(".line strong")) {
      expect tab.value("Crabs in {name}") == if typed.has(name) { name } else { "" }
    }
  }
}

test "a damaged book can still be taken away after a blank one is started" {
  tab = open_blank_tab()
  tab.store(:local, "haul-book", "half a bo")
  tab.visit("/")
  tab.click("Blank book")
  tab.click("Download the unreadable book")
  expect tab.downloads()[0].text() == "half a bo"
}

test "whatever is saved in place of an unreadable book, every tab can still download it" {
  set_time_limit(120s)
  tab = open_blank_tab()
  tab.store(:local, "haul-book", "half a bo")
  tab.visit("/log")
  other = open_tab("/")
  match each("copy", "trip", "boat") {
    "copy" => choose_copy(tab, book_of([]))
    "trip" => {
      tab.type("Crabs in Nan", "5")
      tab.click("Save the trip")
    }
    else => take_step(tab, :change_speed, "")
  }

  expect tab.stored(:local, "haul-book") != "half a bo"
  if each(false, true) { tab.reload() }
  for it in [tab, other] {
    it.click("Download the unreadable book")
    expect it.downloads()[0].text() == "half a bo"
  }

  expect not open_tab("/", browser: "phone").is_visible("Download the unreadable book")
}
