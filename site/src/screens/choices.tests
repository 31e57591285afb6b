// Today is Monday, March 1, and the plan is for Tuesday.
import test_tabs { BrowserTab, css, open_tab, wait }
import ../helpers { hauled, log_trip, mark, open_with, saved_book, today, totals, week }
import ../rules/fixtures { small_book }

with test_tabs

// The small book, with nothing due.
fn open_for(minutes: Int) -> BrowserTab {
  var book = small_book(today())
  book.boat.longest_soak = 10
  tab = open_with(book, "/")
  tab.type("Hours on the water", "{minutes}")
  tab
}

fn left(tab: BrowserTab) -> List<Text> { tab.texts(css(".to-leave .title")) }

fn other_screens(tab: BrowserTab) -> List<Text> {
  texts = ["Book", "Grounds"].map(screen => {
    tab.click(screen)
    tab.texts(css("main"))[0]
  })

  tab.click("Plan")
  texts
}

test "a string that's still filling is hauled if it's chosen, until that's taken back" {
  tab = open_for(360)
  (screens, days, lists) = (other_screens(tab), week(tab), tab.texts(css(".strings")))
  expect hauled(tab) == ["Green", "Red", "White"] and totals(tab).crabs == "258"
  expect left(tab) == ["Blue Still filling Haul anyway"]
  expect days[1] == "Wed, Mar 3 1 string in 1 h 10 min Blue on Reef"
  tab.click("Haul anyway: Blue")
  expect hauled(tab) == ["Blue", "Green", "Red", "White"] and totals(tab).crabs == "317"
  expect tab.texts(css(".to-haul .title", showing: "Your choice")) == ["Blue Your choice Take back"]
  expect tab.has_text(css("#string-11"), "29%\u{a0}full") and tab.is_focused(css("#string-11"))
  expect week(tab)[1] == "Wed, Mar 3 Nothing worth hauling" and other_screens(tab) == screens
  expect saved_book(tab).strings == small_book(today()).strings
  tab.click("Take back: Blue")
  expect tab.texts(css(".strings")) == lists and week(tab) == days
}

test "other hauls are dropped to make room" {
  tab = open_for(180)
  expect hauled(tab) == ["Green", "Red"] and totals(tab).crabs == "220"
  tab.click("Haul anyway: White")
  expect hauled(tab) == ["White"] and totals(tab).crabs == "38"
  expect left(tab)
    == ["Red No time Haul anyway", "Blue Still filling Haul anyway", "Green No time Haul anyway"]
  tab.type("Hours on the water", "210")
  expect hauled(tab) == ["Red", "White"] and totals(tab).crabs == "188"
}

test "a later choice waits for time" {
  tab = open_for(180)
  tab.click("Haul anyway: White")
  tab.click("Haul anyway: Blue")
  expect hauled(tab) == ["White"] and left(tab)[1] == "Blue No time Your choice Take back"
  tab.type("Hours on the water", "210")
  expect hauled(tab) == ["Blue", "White"] and totals(tab).crabs == "97"
}

test "a later choice gets the time of one that's taken back" {
  tab = open_for(180)
  tab.click("Haul anyway: Blue")
  tab.click("Haul anyway: White")
  expect hauled(tab).has("Blue")
  expect left(tab).has("White No time Limit in 2 days Your choice Take back")
  tab.click("Take back: Blue")
  expect hauled(tab) == ["White"]
}

test "a choice that won't fit holds nothing up, and can be taken back where it's left" {
  tab = open_for(120)
  tab.click("Haul anyway: White")
  expect left(tab)[2] == "White No time Limit in 2 days Your choice Take back"
  expect hauled(tab) == ["Red"] and totals(tab).home_after == "50 min"
  tab.click("Haul anyway: Blue")
  expect hauled(tab) == ["Blue", "Red"]
    and totals(tab).crabs == "209"
    and totals(tab).home_after == "1 h 40 min"
  tab.click("Take back: White")
  expect left(tab)[1] == "White No time Limit in 2 days Haul anyway"
}

test "a choice is for its date alone, wherever that's planned" {
  tab = open_for(360)
  tab.click("Haul anyway: Blue")
  tab.click("Today")
  expect week(tab)[1] == "Tue, Mar 2 1 string in 1 h 10 min Blue on Reef"
  expect not tab.is_visible("Your choice") and left(tab) == ["Blue Still filling"]
  tab.click("Tomorrow")
  mark(tab, [2])
  expect tab.is_visible("Wednesday, Mar 3") and not tab.is_visible("Your choice")
  mark(tab, [2])
  expect tab.is_visible("Your choice") and tab.is_visible("Take back: Blue")
}

test "a choice is undone, saved and copied with the book, and ends with its haul" {
  tab = open_for(360)
  tab.click("Haul anyway: Blue")
  tab.click("Undo")
  expect left(tab) == ["Blue Still filling Haul anyway"]
  tab.click("Redo")
  expect hauled(tab).has("Blue")
  tab.reload()
  expect hauled(tab).has("Blue")
  tab.click("Save a copy")
  phone = open_tab("/", browser: "phone")
  phone.add_file("copy.json", "application/json", tab.downloads()[0].body)
  phone.type(css("input[type=file]"), "copy.json")
  expect hauled(phone).has("Blue") and phone.is_visible("Take back: Blue")
  phone.close()
  wait(24h)
  expect tab.is_visible("Wednesday, Mar 3") and not tab.is_visible("Your choice")
  tab.click("Today")
  expect hauled(tab).has("Blue") and tab.is_visible("Take back: Blue")
  log_trip(tab, "Blue", 60)
  tab.click("Today")
  expect left(tab) == ["Blue Still filling"] and not tab.is_visible("Your choice")
}

test "a choice doesn't take a due string's time, and is still shown if it becomes due itself" {
  tab = open_with(small_book(today()), "/")
  tab.type("Hours on the water", "180")
  tab.click("Haul anyway: Green")
  expect hauled(tab) == ["White"]
    and left(tab)[2] == "Green No time Limit in 1 day Your choice Take back"
  mark(tab, [3])
  named = "Green, 6 days on Sand Can't wait: 8 days by Thu, Mar 4"
  expect hauled(tab) == ["White"]
  expect tab.texts(css(".missed li")) == ["{named} No time Your choice Take back"]
  tab.click("Take back: Green")
  expect tab.texts(css(".missed li")) == [named]
}

test "strings that are chosen in two tabs are both kept, in order" {
  (one, other) = (open_for(180), open_tab("/"))
  one.click("Haul anyway: White")
  other.click("Haul anyway: Blue")
  expect hauled(one) == ["White"] and left(one)[1] == "Blue No time Your choice Take back"
  expect left(other) == left(one)
}
