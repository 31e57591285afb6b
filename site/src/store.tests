import json
import test_tabs { BrowserTab }
import ./helpers { open_small }

with test_tabs

fn copied_book(tab: BrowserTab) -> Book {
  tab.click("Save a copy")
  json.try_decode<Book>(tab.downloads().last()?.text() else "") else panic("the copy is a book")
}

test "a trip that there's no room to save isn't called logged, and a copy keeps it" {
  tab = open_small("/log")
  tab.type("Crabs in Green", "60")
  tab.set_storage_full(true)
  tab.click("Save the trip")
  expect not tab.screen().contains("Logged")
  expect tab.is_visible("The trip isn't saved on this device. Save a copy will keep it.")
  expect copied_book(tab).strings[2].history.hauls().map(haul => haul.crabs) == [40, 60]
}
