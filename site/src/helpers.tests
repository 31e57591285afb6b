// Opens the page on a book that's small enough to check by hand.
import json
import test_tabs { BrowserTab, open_blank_tab }
import time
import ./rules/book { Book }
import ./rules/fixtures

pub fn today() -> Int { time.date(Clock.now()).day_number() }

pub fn open_with(book: Book, address: Str) -> BrowserTab {
  tab = open_blank_tab()
  tab.store(:local, "haul-book", json.encode(book))
  tab.visit(address)
  tab
}

pub fn open_small(address: Str) -> BrowserTab { open_with(fixtures.small_book(today()), address) }
