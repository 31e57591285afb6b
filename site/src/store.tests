import json
import test_tabs { BrowserTab }
import ./helpers { choose_copy, open_small, saved_book }

with test_tabs

fn copied_book(tab: BrowserTab) -> Book {
  tab.click("Save a copy")
  json.try_decode<Book>(tab.downloads().last()?.text() else "") else panic("the copy is a book")
}

test "a trip that there's no room to save isn't called logged, and a copy keeps it" {
  tab = open_small("/log")
  tab.type("Crabs in Green", "60")
  tab.set_storage_full(true)
  tab.click("Save the trip")
  expect not tab.screen().contains("Logged")
  expect tab.is_visible("The trip isn't saved on this device. Save a copy will keep it.")
  expect copied_book(tab).strings[2].history.hauls().map(haul => haul.crabs) == [40, 60]
}

test "a change is called done just if it's saved, and otherwise the page says that it isn't" {
  (done, is_full) = (each("Logged", "Removed", "Opened"), each(false, true))
  tab = open_small("/book/2027-03-01")
  was = saved_book(tab)
  tab.type("Crabs in Blue", "60")
  tab.set_storage_full(is_full)
  match done {
    "Logged" => tab.click("Save the trip")
    "Removed" => tab.click("Remove this trip")
    else => {
      choose_copy(tab, Book.blank())
      tab.click("Open the copy")
    }
  }

  (said, shown) = (tab.screen(), copied_book(tab))
  expect shown != was and saved_book(tab) == if is_full { was } else { shown }
  expect said.contains(done) == not is_full
  expect said.contains("isn't saved on this device. Save a copy will keep it.") == is_full
}

test "an unsaved trip stays so until there's room, and is then saved with the next change" {
  tab = open_small("/log")
  notice = "The trip isn't saved on this device. Save a copy will keep it."
  tab.type("Crabs in Green", "60")
  tab.set_storage_full(true)
  tab.click("Save the trip")
  tab.click("Log a trip")
  tab.click("Correct that trip")
  tab.click("Save the trip")
  expect tab.is_visible(notice) and not tab.screen().contains("Logged")
  tab.set_storage_full(false)
  tab.click("Log a trip")
  tab.type("Crabs in Red", "7")
  tab.click("Save the trip")
  expect tab.is_visible("Logged 7 crabs from 1 string.") and not tab.is_visible(notice)
  expect saved_book(tab).catches().size == 6
}
