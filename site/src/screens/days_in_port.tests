// Today is Monday, March 1.
import test_tabs { BrowserTab, css, open_tab, wait }
import ../helpers { mark, open_small, saved_book }

with test_tabs

fn marked(tab: BrowserTab) -> List<Text> { tab.texts(css(".dates [aria-pressed=true]")) }

test "fourteen days can be marked, starting today, and they move on overnight" {
  tab = open_small("/")
  expect tab.texts(css("summary small")) == ["None of the next 14"]
  mark(tab, [1, 14])
  expect marked(tab) == ["Mon 1", "Sun 14"] and tab.count(css(".dates button")) == 14
  expect tab.texts(css("summary small")) == ["2 of the next 14"]
  wait(24h)
  expect marked(tab) == ["Sun 14"] and tab.is_visible("In port on Mon, Mar 15")
}

test "with Tuesday in port, the plan is for Wednesday" {
  tab = open_small("/")
  expect tab.texts(css("h1")) == ["Tomorrow's haul"]
  mark(tab, [2])
  expect tab.is_visible("Wednesday, Mar 3") and not tab.screen().contains("Tomorrow")
  expect tab.texts(css(".segmented button")) == ["Today", "Wed, Mar 3"]
  expect tab.texts(css(".to-haul strong")).sorted() == ["Blue", "Green", "Red", "White"]
  for (name, soak, crabs) in [
    ("White", 9, 38), ("Green", 7, 73), ("Red", 5, 165), ("Blue", 2, 100),
  ] {
    row = tab.texts(css(".to-haul li", showing: name))[0]
    expect row.contains(" {soak} days") and row.contains("~{crabs} crabs")
    expect row.contains("At the limit") == (name == "Green")
  }
}

test "today is planned even if it's in port, and a trip can still be logged" {
  tab = open_small("/")
  tab.click("Today")
  mark(tab, [2])
  expect not tab.is_visible("Marked in port")
  mark(tab, [1])
  expect tab.has_text(css("hgroup"), "Monday, Mar 1") and tab.is_visible("Marked in port")
  expect tab.texts(css(".to-haul .tone-due strong")) == ["White"]
  tab.click("Log a trip")
  tab.type("Crabs in Green", "60")
  tab.click("Save the trip")
  expect tab.is_visible("Logged 60 crabs from 1 string.")
}

test "a date outranks its weekday, after a reload, in a copy and after Undo" {
  tab = open_small("/")
  tab.click(css("summary"))
  tab.click("Always stay in on Wednesday")
  expect marked(tab) == ["Wed 3", "Wed 10"]
  mark(tab, [3])
  tab.reload()
  tab.click(css("summary"))
  expect marked(tab) == ["Wed 10"] and tab.texts(css(".weekdays [aria-pressed=true]")) == ["Wed"]
  tab.click("Save a copy")
  phone = open_tab("/", browser: "phone")
  phone.add_file("copy.json", "application/json", tab.downloads()[0].body)
  phone.type(css("input[type=file]"), "copy.json")
  phone.click(css("summary"))
  expect marked(phone) == ["Wed 10"]
  mark(tab, [3])
  expect marked(tab) == ["Wed 3", "Wed 10"]
  tab.click("Undo")
  expect marked(tab) == ["Wed 10"]
}

test "the seventh weekday is refused, and nothing changes" {
  tab = open_small("/")
  tab.click(css("summary"))
  for weekday in ["Monday", "Tuesday", "Wednesday", "Thursday", "Friday", "Saturday"] {
    tab.click("Always stay in on {weekday}")
  }

  before = saved_book(tab)
  tab.click("Always stay in on Sunday")
  expect tab.is_visible("Leave at least one day of the week to sail on.")
  expect saved_book(tab) == before and tab.count(css(".weekdays [aria-pressed=true]")) == 6
  expect tab.is_visible("Sunday, Mar 7")
  tab.click("Undo")
  expect tab.is_visible("Saturday, Mar 6")
}

test "days that are marked in two tabs are both kept" {
  (one, other) = (open_small("/"), open_tab("/"))
  mark(one, [3])
  mark(other, [4])
  expect marked(one) == ["Wed 3", "Thu 4"] and marked(other) == marked(one)
}
