// Opens the page on a book that's small enough to check by hand.
import json
import test_tabs { BrowserTab, css, open_blank_tab, wait }
import time
import ./device { Device }
import ./rules/book { Book }
import ./rules/fixtures

pub fn today() -> Int { time.date(Clock.now()).day_number() }

// A test adds to `nights` to move the date on, as a sleep does. The page isn't told, and its timers
// take no notice.
pub shared type SleepingDevice { pub nights: Int = 0 }

pub SleepingDevice is Device {
  fn today(self) -> time.DayNumber { today() + @nights }
}

pub fn open_with(book: Book, address: Str) -> BrowserTab {
  tab = open_blank_tab()
  tab.store(:local, "haul-book", json.encode(book))
  tab.visit(address)
  tab
}

pub fn open_small(address: Str) -> BrowserTab { open_with(fixtures.small_book(today()), address) }

pub fn saved_book(tab: BrowserTab) -> Book {
  json.try_decode<Book>(tab.stored(:local, "haul-book") else "") else panic("a book is saved")
}

// The button is pressed first, as a person would. A question that follows no press is declined.
pub fn choose_copy(tab: BrowserTab, book: Book) {
  tab.add_file("copy.json", "application/json", json.encode(book).bytes)
  tab.click("Open a copy")
  tab.type(css("input[type=file]"), "copy.json")
}

// Fills in one string's haul. The day and the pots are left as they're offered, unless they're
// given.
pub fn type_trip(tab: BrowserTab, string: Str, crabs: Int, date: Str? = none, pots: Int? = none) {
  tab.click("Log a trip")
  if date is some(day) { tab.type("Day of the trip", day) }
  tab.type("Crabs in {string}", "{crabs}")
  if pots is some(count) { tab.type("Pots up on {string}", "{count}") }
}

pub fn log_trip(tab: BrowserTab, string: Str, crabs: Int, date: Str? = none, pots: Int? = none) {
  type_trip(tab, string, crabs, date: date, pots: pots)
  tab.click("Save the trip")
}

// The strings that the plan hauls, in the order of their names.
pub fn hauled(tab: BrowserTab) -> List<Text> { tab.texts(css(".to-haul strong")).sorted() }

pub data Totals { crabs: Text, home_after: Text, miles: Text }

pub fn totals(tab: BrowserTab) -> Totals {
  expect tab.texts(css(".totals dt")) == ["Crabs expected", "Home after", "Miles run"]
  [crabs, home_after, miles] = tab.texts(css(".totals dd")) else panic("each has one figure")
  Totals { crabs, home_after, miles }
}

// Each day of the week ahead, once the later ones have been planned.
pub fn week(tab: BrowserTab) -> List<Text> {
  wait(1s)
  tab.texts(css(".day"))
}

// Marks or unmarks some days of March on the Plan screen.
pub fn mark(tab: BrowserTab, days: [Int]) {
  if not tab.is_visible(css(".dates")) { tab.click(css(".in-port summary")) }
  for day in days {
    tab.click("In port on {["Sun", "Mon", "Tue", "Wed", "Thu", "Fri", "Sat"][day % 7]}, Mar {day}")
  }
}

// Points at a spot on the sketch.
pub fn point(tab: BrowserTab, x: Int, y: Int) {
  scale = tab.bounding_box(css(".pad")).width / 1000.0
  tab.point_at(css(".pad"), F64(x) * scale, F64(y) * scale)
}

// Presses at the first spot and lets go at the last. With one spot, that's a tap.
pub fn draw(tab: BrowserTab, spots: [(Int, Int)]) {
  for i, (x, y) in spots {
    point(tab, x, y)
    if i == 0 { tab.pointer_down() }
  }

  tab.pointer_up()
}
