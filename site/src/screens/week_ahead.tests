// Today is Monday, March 1.
import test_tabs { BrowserTab, css, wait }
import ../helpers { mark, open_small, open_with, saved_book, today, totals, week }
import ../rules/fixtures { at, book_of, small_book, string }
import ../rules/history { Setting }

with test_tabs

fn standing_out(tab: BrowserTab) -> List<Text> { tab.texts(css(".stands-out h3")) }

const tuesday =
  "Tue, Mar 2 3 strings in 3 h 48 min White on Sand Green on Sand, move to Reef Red on Reef"

test "the week starts with the plan, and goes round the days in port" {
  tab = open_small("/")
  expect week(tab)[..2] == [tuesday, "Wed, Mar 3 1 string in 1 h 10 min Blue on Reef"]
  mark(tab, [3, 7])
  days = week(tab)
  expect days.size == 7 and days[0] == tuesday and days[3] == "Fri, Mar 5 Nothing worth hauling"
  expect days[1] == "Wed, Mar 3 In port" and days[5] == "Sun, Mar 7 In port"
  for (i, date) in [(2, "Thu, Mar 4"), (4, "Sat, Mar 6"), (6, "Mon, Mar 8")] {
    expect days[i].starts_with("{date} 4 strings in ")
    expect ["Red", "Blue", "Green", "White"].all(name => days[i].contains(name))
  }

  expect standing_out(tab) == []
}

test "marking days and looking ahead leave the Book and Grounds screens as they were" {
  tab = open_small(each("/book", "/grounds"))
  (address, before) = (tab.address(), tab.texts(css("main")))
  tab.click("Plan")
  mark(tab, [3, 7])
  expect week(tab).size == 7
  tab.click(if address == "/book" { "Book" } else { "Grounds" })
  expect tab.texts(css("main")) == before
  expect saved_book(tab).strings == small_book(today()).strings
}

test "a string that won't fit is named on its day, and a moved one is hauled where it was put" {
  tab = open_small("/")
  tab.type("Hours on the water", "210")
  mark(tab, [3, 4, 5])
  days = week(tab)
  expect days[0].contains("2 strings")
    and days[0].contains("White on Sand Green on Sand, move to Reef")
  expect days[4].starts_with("Sat, Mar 6 3 strings")
  expect ["Red", "Blue", "Green"].all(name => days[4].contains("{name} on Reef"))
  expect days[5] == "Sun, Mar 7 1 string in 2 h 35 min White on Sand"
  expect standing_out(tab) == ["Tue, Mar 2"]
  expect tab.texts(css(".trouble")) == ["Won't fit: Red. Hauling every due string needs 4 h."]
}

fn four_set_today() -> BrowserTab {
  strings = [("Far", 700), ("Near", 100), ("Next", 200), ("Third", 300)].map(((name, x)) => {
    string(x, name, Setting { day: today(), spot: at(x, 100), pots: 20 })
  })

  var book = book_of(strings)
  book.boat.knots = 6
  open_with(book, "/")
}

test "an overfull trip stands out days ahead, with the hours that it needs" {
  tab = four_set_today()
  tab.type("Hours on the water", "180")
  mark(tab, [4, 5, 6, 7, 8])
  days = week(tab)
  expect days[0] == "Tue, Mar 2 Nothing worth hauling" and tab.count(css(".to-haul li")) == 0
  expect days[1].starts_with(
    "Wed, Mar 3 Won't fit: Far. Hauling every due string needs 4 h 30 min. 3 strings in 2 h 30 min"
  )
  expect ["Near", "Next", "Third"].all(name => days[1].contains("{name} on Reef"))
  expect standing_out(tab) == ["Wed, Mar 3"]
  tab.type("Hours on the water", "270")
  expect week(tab)[1].starts_with("Wed, Mar 3 4 strings in 4 h 20 min")
  expect standing_out(tab) == [] and tab.count(css(".trouble")) == 0
}

test "a later day warns of a long stay, and doesn't call full pots not worth hauling" {
  tab = four_set_today()
  tab.type("Hours on the water", "30")
  mark(tab, [5, 6, 7, 8, 9, 10, 11])
  expect week(tab)[1] == "Wed, Mar 3 No time to haul a string"
  tab.type("Hours on the water", "360")
  expect week(tab)[2].starts_with(
    "Thu, Mar 4 A long stay. Even freshly set strings will be past the limit by the next sailing day, Fri, Mar 12. Think about bringing them ashore. 4 strings"
  )
  expect standing_out(tab) == ["Thu, Mar 4"]
}

test "the week starts today if that's planned, even in port, and moves on overnight" {
  tab = open_small("/")
  mark(tab, [1])
  tab.click("Today")
  days = week(tab)
  expect days[0].starts_with("Mon, Mar 1 Marked in port 3 strings")
    and days[6].starts_with("Sun, Mar 7")
  expect days[1] == "Tue, Mar 2 Nothing worth hauling"
  wait(24h)
  expect week(tab)[0] == tuesday
}

test "the plan follows the slider at once, and no later day is shown for the old hours" {
  tab = open_small("/")
  expect week(tab)[1].contains("Blue")
  for minutes in ["240", "120", "30"] {
    tab.type("Hours on the water", minutes)
    expect tab.count(css(".day", showing: "Planning…")) == 6
    wait(155ms)
  }

  expect totals(tab).crabs == "0"
  expect week(tab).all(day => day.ends_with("No time to haul a string"))
}

test "a book with no strings has no week, but its days can be marked" {
  tab = open_with(book_of([]), "/")
  mark(tab, [2])
  expect week(tab) == [] and tab.is_visible("Wednesday, Mar 3")
}

test "hauling one string early eases an overfull day" {
  tab = four_set_today()
  tab.type("Hours on the water", "180")
  mark(tab, [4, 5, 6, 7, 8])
  expect week(tab)[1].contains("Won't fit: Far.") and standing_out(tab) == ["Wed, Mar 3"]
  tab.click("Haul anyway: Far")
  days = week(tab)
  expect days[0] == "Tue, Mar 2 1 string in 2 h 50 min Far on Sand"
  expect days[1].starts_with("Wed, Mar 3 3 strings in 2 h 30 min") and standing_out(tab) == []
  expect ["Near", "Next", "Third"].all(name => days[1].contains("{name} on Reef"))
}

test "a later day names the chosen strings that it has no time for" {
  tab = four_set_today()
  tab.type("Hours on the water", "120")
  tab.click("Haul anyway: Far")
  tab.click("Haul anyway: Near")
  tab.click("Today")
  expect week(tab)[1] == "Tue, Mar 2 Chosen, but no time: Far. 1 string in 50 min Near on Reef"
  expect tab.count(css(".unmet")) == 1 and not standing_out(tab).has("Tue, Mar 2")
  tab.type("Hours on the water", "210")
  expect week(tab)[1].starts_with("Tue, Mar 2 2 strings in 3 h 20 min")
}
