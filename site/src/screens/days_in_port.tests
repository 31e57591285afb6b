// Today is Monday, March 1.
import test_tabs { BrowserTab, css, open_tab, wait }
import ../helpers { hauled, log_trip, mark, open_small, saved_book, totals }

with test_tabs

fn marked(tab: BrowserTab) -> List<Text> { tab.texts(css(".dates [aria-pressed=true]")) }

test "fourteen days can be marked, starting today, and they move on overnight" {
  tab = open_small("/")
  expect tab.texts(css("summary small")) == ["None of the next 14"]
  mark(tab, [1, 14])
  expect marked(tab) == ["Mon 1", "Sun 14"] and tab.count(css(".dates button")) == 14
  expect tab.texts(css("summary small")) == ["2 of the next 14"]
  wait(24h)
  expect marked(tab) == ["Sun 14"] and tab.is_visible("In port on Mon, Mar 15")
}

test "with Tuesday in port, the plan is for Wednesday" {
  tab = open_small("/")
  expect tab.texts(css("h1")) == ["Tomorrow's haul"]
  mark(tab, [2])
  expect tab.is_visible("Wednesday, Mar 3") and not tab.screen().contains("Tomorrow")
  expect tab.texts(css(".segmented button")) == ["Today", "Wed, Mar 3"]
  expect hauled(tab) == ["Blue", "Green", "Red", "White"]
  for (name, soak, crabs) in [
    ("White", 9, 38), ("Green", 7, 73), ("Red", 5, 165), ("Blue", 2, 100),
  ] {
    row = tab.texts(css(".to-haul li", showing: name))[0]
    expect row.contains(" {soak} days") and row.contains("~{crabs} crabs")
    expect row.contains("At the limit") == (name == "Green")
  }
}

test "today is planned even if it's in port, and a trip can still be logged" {
  tab = open_small("/")
  tab.click("Today")
  mark(tab, [2])
  expect not tab.is_visible("Marked in port")
  mark(tab, [1])
  expect tab.has_text(css("hgroup"), "Monday, Mar 1") and tab.is_visible("Marked in port")
  expect tab.texts(css(".to-haul .tone-due strong")) == ["White"]
  log_trip(tab, "Green", 60)
  expect tab.is_visible("Logged 60 crabs from 1 string.")
}

test "a date outranks its weekday, after a reload, in a copy and after Undo" {
  tab = open_small("/")
  tab.click(css("summary"))
  tab.click("Always stay in on Wednesday")
  tab.type("Hours on the water", "210")
  expect marked(tab) == ["Wed 3", "Wed 10"] and hauled(tab) == ["Green", "White"]
  mark(tab, [3])
  expect marked(tab) == ["Wed 10"] and hauled(tab) == ["Red", "White"]
  tab.reload()
  tab.click(css("summary"))
  expect marked(tab) == ["Wed 10"] and tab.texts(css(".weekdays [aria-pressed=true]")) == ["Wed"]
  expect hauled(tab) == ["Red", "White"]
  tab.click("Save a copy")
  phone = open_tab("/", browser: "phone")
  phone.add_file("copy.json", "application/json", tab.downloads()[0].body)
  phone.type(css("input[type=file]"), "copy.json")
  phone.click(css("summary"))
  phone.type("Hours on the water", "210")
  expect marked(phone) == ["Wed 10"] and hauled(phone) == ["Red", "White"]
  mark(tab, [3])
  expect marked(tab) == ["Wed 3", "Wed 10"]
  tab.click("Undo")
  expect marked(tab) == ["Wed 10"]
}

test "the seventh weekday is refused, and nothing changes" {
  tab = open_small("/")
  tab.click(css("summary"))
  for weekday in ["Monday", "Tuesday", "Wednesday", "Thursday", "Friday", "Saturday"] {
    tab.click("Always stay in on {weekday}")
  }

  before = saved_book(tab)
  tab.click("Always stay in on Sunday")
  expect tab.is_visible("Leave at least one day of the week to sail on.")
  expect saved_book(tab) == before and tab.count(css(".weekdays [aria-pressed=true]")) == 6
  expect tab.is_visible("Sunday, Mar 7")
  tab.click("Undo")
  expect tab.is_visible("Saturday, Mar 6")
}

test "days that are marked in two tabs are both kept" {
  (one, other) = (open_small("/"), open_tab("/"))
  mark(one, [3])
  mark(other, [4])
  expect marked(one) == ["Wed 3", "Thu 4"] and marked(other) == marked(one)
}

test "a string that can't wait is hauled in place of a fuller one" {
  tab = open_small("/")
  tab.type("Hours on the water", "210")
  expect hauled(tab) == ["Red", "White"] and totals(tab).crabs == "188"
  expect tab.texts(css(".tag")).has("Limit in 1 day") and tab.is_visible("At the soak limit")
  mark(tab, [3])
  expect tab.texts(css(".to-haul strong")) == ["White", "Green"]
  expect tab.texts(css(".to-haul .tone-due.tag"))
    == ["1 day past the limit", "Can't wait: 8 days by Thu, Mar 4"]
  expect totals(tab).crabs == "108"
  expect tab.texts(css(".to-leave strong")) == ["Red", "Blue"]
  expect not tab.screen().contains("At the")
}

test "a string that can't wait and won't fit is named, without being called at the limit" {
  tab = open_small("/")
  tab.type("Hours on the water", "180")
  mark(tab, [3])
  expect hauled(tab) == ["White"] and not tab.screen().contains("At the")
  expect tab.texts(css(".missed h2")) == ["Due, and won't fit"]
  expect tab.texts(css(".missed li")) == ["Green, 6 days on Sand Can't wait: 8 days by Thu, Mar 4"]
  tab.click("Allow 3 h 30 min to haul every due string")
  expect hauled(tab) == ["Green", "White"]
}

test "a string that would be just at the limit by the next sailing day can wait" {
  tab = open_small("/")
  tab.type("Hours on the water", "210")
  mark(tab, [3, 4])
  expect tab.texts(css(".to-leave strong")) == ["Red", "Blue"] and tab.count(css(".missed")) == 0
  mark(tab, [5])
  expect hauled(tab) == ["Green", "White"] and tab.texts(css(".missed strong")) == ["Red"]
  expect tab.is_visible("Allow 4 h to haul every due string")
  tab.type("Hours on the water", "360")
  expect hauled(tab) == ["Green", "Red", "White"] and tab.texts(css(".to-leave strong")) == ["Blue"]
}

test "a stay of more than the limit is warned of, and a string hauled that day is left" {
  tab = open_small("/")
  mark(tab, [3, 4, 5, 6, 7, 8])
  expect tab.count(css(".to-haul .tone-due.tag")) == 4 and totals(tab).crabs == "317"
  blue = tab.texts(css(".to-haul li", showing: "Blue"))[0]
  expect blue.contains("29% full") and blue.contains("Can't wait: 8 days by Tue, Mar 9")
  expect tab.count(css(".long-stay")) == 0
  track = tab.attribute(css(".track"), "points")
  mark(tab, [9])
  expect tab.texts(css(".long-stay p")) == [
    "Even freshly set strings will be past the limit by the next sailing day, Wed, Mar 10. Think about bringing them ashore.",
  ]
  expect tab.attribute(css(".track"), "points") == track
  mark(tab, [2])
  tab.click("Today")
  expect hauled(tab) == ["Green", "Red", "White"] and tab.count(css(".to-haul .tone-due.tag")) == 3
  expect tab.texts(css(".to-leave strong")) == ["Blue"] and tab.count(css(".missed")) == 0
  expect tab.count(css(".long-stay")) == 1
}
