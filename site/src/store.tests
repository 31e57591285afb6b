import json
import test_tabs { BrowserTab, css, open_tab }
import ./helpers { choose_copy, log_trip, mark, open_small, saved_book }

with test_tabs

fn copied_book(tab: BrowserTab) -> Book {
  tab.click("Save a copy")
  json.try_decode<Book>(tab.downloads().last()?.text() else "") else panic("the copy is a book")
}

test "a trip that there's no room to save isn't called logged, and a copy keeps it" {
  tab = open_small("/log")
  tab.type("Crabs in Green", "60")
  tab.set_storage_full(true)
  tab.click("Save the trip")
  expect not tab.screen().contains("Logged")
  expect tab.is_visible("The trip isn't saved on this device. Save a copy will keep it.")
  expect copied_book(tab).strings[2].history.hauls().map(haul => haul.crabs) == [40, 60]
}

test "a change is called done just if it's saved, and otherwise the page says that it isn't" {
  (done, is_full) = (each("Logged", "Removed", "Opened"), each(false, true))
  tab = open_small("/book/2027-03-01")
  was = saved_book(tab)
  tab.type("Crabs in Blue", "60")
  tab.set_storage_full(is_full)
  match done {
    "Logged" => tab.click("Save the trip")
    "Removed" => tab.click("Remove this trip")
    else => {
      choose_copy(tab, Book.blank())
      tab.click("Open the copy")
    }
  }

  (said, shown) = (tab.screen(), copied_book(tab))
  expect shown != was and saved_book(tab) == if is_full { was } else { shown }
  expect said.contains(done) == not is_full
  expect said.contains("isn't saved on this device. Save a copy will keep it.") == is_full
}

test "an unsaved trip stays so until there's room, and is then saved with the next change" {
  tab = open_small("/log")
  notice = "The trip isn't saved on this device. Save a copy will keep it."
  tab.type("Crabs in Green", "60")
  tab.set_storage_full(true)
  tab.click("Save the trip")
  tab.click("Log a trip")
  tab.click("Correct that trip")
  tab.click("Save the trip")
  expect tab.is_visible(notice) and not tab.screen().contains("Logged")
  tab.set_storage_full(false)
  log_trip(tab, "Red", 7)
  expect tab.is_visible("Logged 7 crabs from 1 string.") and not tab.is_visible(notice)
  expect saved_book(tab).catches().size == 6
}

fn press_if_on(tab: BrowserTab, button: Str) {
  if tab.is_enabled(button) { tab.click(button) }
}

fn has_haul(book: Book, string: Str, crabs: Int) -> Bool {
  book.catches().any(it => it.string == string and it.soak.haul.crabs == crabs)
}

test "after a failed save, Undo, Redo and another trip keep the trip that another tab has saved" {
  (first, second) = (open_small("/log"), open_tab("/log"))
  first.set_storage_full(true)
  log_trip(first, "Red", 55)
  first.set_storage_full(false)
  log_trip(second, "Green", 66)
  expect second.is_visible("Logged 66 crabs from 1 string.")
  expect has_haul(copied_book(first), "Red", 55)
  expect first.is_visible("The trip isn't saved on this device. Save a copy will keep it.")
  if each(false, true) { log_trip(first, "White", 7) }
  for button in ["Undo", "Redo"] {
    expect has_haul(saved_book(first), "Green", 66)
    press_if_on(first, button)
  }

  first.reload()
  expect has_haul(saved_book(first), "Green", 66) and has_haul(copied_book(first), "Green", 66)
}

test "whatever a tab has failed to save, nothing that it does loses a trip logged in another" {
  set_time_limit(120s)
  (first, second) = (open_small("/log"), open_tab("/log"))
  log_trip(first, "White", 7)
  failed = each("nothing", "trip", "Undo", "Redo")
  if failed == "Redo" { first.click("Undo") }
  first.set_storage_full(true)
  if failed == "trip" {
    log_trip(first, "Red", 55)
  } else if failed != "nothing" {
    first.click(failed)
  }

  first.set_storage_full(false)

  // The second tab may log the very trip that the first couldn't save.
  (string, crabs) = each(("Green", 66), ("Red", 55))
  log_trip(second, string, crabs)
  expect second.is_visible("Logged {crabs} crabs from 1 string.")
  for step in [each("Undo", "Redo", "mark"), each("Undo", "mark"), "Undo", "Redo"] {
    if step == "mark" {
      first.click("Plan")
      mark(first, [5])
    } else {
      press_if_on(first, step)
    }

    expect has_haul(saved_book(first), string, crabs)
  }
}

test "a tab that another has overtaken says so, and saves again once it's reloaded" {
  (first, second) = (open_small("/log"), open_tab("/log"))
  notice = css("[role=alert]", showing: "Another tab has saved the book")
  first.set_storage_full(true)
  log_trip(first, "Red", 55)
  first.set_storage_full(false)
  expect first.count(notice) == 0 and first.is_enabled("Undo")
  log_trip(second, "Green", 66)
  expect first.count(notice) == 1 and second.count(notice) == 0 and first.is_disabled("Undo")
  log_trip(first, "White", 7)
  expect not first.screen().contains("Logged") and has_haul(copied_book(first), "White", 7)
  first.reload()
  log_trip(first, "Red", 55)
  expect first.count(notice) == 0 and first.is_visible("Logged 55 crabs from 1 string.")
  expect has_haul(saved_book(first), "Red", 55) and has_haul(saved_book(first), "Green", 66)
}

test "taking back the change that wasn't saved leaves no way back to a book without the other trip" {
  (first, second) = (open_small("/"), open_tab("/log"))
  first.set_storage_full(true)
  first.click("Haul anyway: Blue")
  first.set_storage_full(false)
  log_trip(second, "Green", 66)
  first.click("Take back: Blue")
  press_if_on(first, "Undo")
  expect has_haul(saved_book(first), "Green", 66)
}
