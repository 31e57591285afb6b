import clock { FakeClock }
import test_tabs { css, open_tab, wait }
import ./device { Device }
import ./helpers {
  SleepingDevice, log_trip, mark, open_small, open_with, saved_book, today, totals,
}
import ./rules/fixtures { large_book }
import ./words

with test_tabs

test "the chart has each ground, shaded by its richness, and each string where it lies" {
  tab = open_small("/")
  expect tab.texts(css(".ground-label")) == ["Reef", "Sand"]
  expect tab.attribute(css(".ground.shade-5"), "points") == "50,20 350,20 350,220 50,220"
  expect tab.attribute(css(".ground.shade-1"), "points") == "450,20 750,20 750,220 450,220"
  expect tab.attribute(css(".buoy[data-name=Green]"), "transform") == "translate(500 100)"
  expect tab.texts(css(".scale-bar")) == ["2 nautical miles"]
  expect tab.attribute(css(".scale-bar path"), "d") == "M0 -7V0H200V-7"
}

test "README's example runs as shown, on any date" with Clock = FakeClock() {
  Clock.ms += each(0, 5, 305, 365) * 24h.ms()
  tab = open_tab("/")
  expect tab.value("Hours on the water") == "360"
  expect tab.texts(css(".to-haul .title"))[..2]
    == ["Big Blue At the limit", "Far Out 1 day past the limit"]
  tab.click("Log a trip")
  tab.type("Crabs in Big Blue", "140")
  tab.type("Crabs in Far Out", "150")
  expect tab.value("Pots up on Big Blue") == "24"
  tab.type("Pots up on Big Blue", "23")
  expect tab.texts(css(".remark")) == ["1 pot lost. It goes back with 23."]
  tab.click("Save the trip")
  expect tab.is_visible("Logged 290 crabs from 2 strings.")
  expect tab.texts(css(".to-haul .title")) == [
    "Rusty Move to The Deeps: about 36 more a haul",
    "Lucky",
    "Maggie Move to Kelp Edge: about 44 more a haul",
    "Puffin",
    "Nan",
  ]
  expect totals(tab).crabs == "390" and totals(tab).home_after == "5 h 34 min"
  expect tab.texts(css(".to-leave .title")).last_items(2)
    == ["Big Blue Still filling Haul anyway", "Far Out Still filling Haul anyway"]
}

test "an unknown address leads back to the plan" {
  tab = open_tab("/nowhere")
  tab.click("Back to the plan")
  expect tab.address() == "/"
}

test "every screen fits a phone" {
  set_time_limit(120s)
  tab = open_tab(each("/", "/log", "/grounds", "/book", "/sketch"))
  tab.resize(360, 740)
  expect not tab.overflows_horizontally(css("html"))
}

test "on a phone, the zoom buttons are clear of the chart, and the days fit" {
  set_time_limit(120s)
  tab = open_small("/")
  tab.resize(360, 740)
  (sea, button) = (tab.bounding_box(css(".sea")), tab.bounding_box("Zoom in"))
  expect button.y >= sea.y + sea.height
  mark(tab, [4, 5, 6, 7, 8, 9, 10])
  wait(1s)
  expect tab.texts(css(".stands-out h3")) == ["Wed, Mar 3"]
  expect not tab.overflows_horizontally(css("html"))
}

test "no string of clicks and keys breaks the page" {
  set_time_limit(120s)
  open_small(each("/", "/log", "/sketch", "/book")).run_random_steps(40)
}

test "three years of a large fleet can still be planned for and logged" {
  set_time_limit(120s)
  tab = open_with(large_book(today()), "/")
  for minutes in ["240", "960"] {
    tab.type("Hours on the water", minutes)
    expect tab.count(css(".string")) + tab.count(css(".missed li")) == 40
  }

  tab.click("Haul anyway: No. 1")
  expect tab.texts(css(".to-haul .title", showing: "Your choice"))[0].starts_with("No. 1 ")
  log_trip(tab, "No. 2", 50)
  expect tab.is_visible("Logged 50 crabs from 1 string.")
}

test "however the device has slept, what's begun next has its date"
    with Device = SleepingDevice {} {
  set_time_limit(120s)
  (begun, address) = each(
    ("trip", "/"),
    ("catch", "/log"),
    ("catch again", "/log"),
    ("move", "/log"),
    ("string", "/sketch?tool=string"),
  )
  tab = open_small(address)
  if begun == "catch again" {
    for typed in ["9", ""] { tab.type("Crabs in Red", typed) }
  }

  Device.nights += each(1, 3)
  if begun == "string" {
    tab.press_in(css(".pad"), "enter")
    tab.type("Name", "New")
    tab.click("Add the string")
    expect saved_book(tab).strings.last()?.history.first.day == Device.today()
    return
  }

  if begun == "trip" {
    tab.click("Log a trip")
    expect tab.value("Day of the trip") == "{words.date_of(Device.today())}"
  }

  if begun == "move" { tab.type("Then, for Red", "To Sand") }
  tab.type("Crabs in Red", "150")
  tab.click("Save the trip")
  expect saved_book(tab).strings[0].history.hauls().last()?.day == Device.today()
}

test "the plan has the device's date from midnight on" with Clock = FakeClock() {
  // The clock starts at nine in the morning.
  Clock.ms += (15h - each(1s, 10s, 95s)).ms()
  tab = open_small("/")
  wait(Duration.from_ms(24h.ms() - Clock.now().ms() % 24h.ms()) - 100ms)
  expect tab.is_visible("Tuesday, Mar 2")
  wait(200ms)
  expect tab.is_visible("Wednesday, Mar 3")
}

test "the plan has the device's date at any sign that someone is back"
    with Device = SleepingDevice {} {
  set_time_limit(120s)
  (tab, sign) = (open_small("/"), each("shown", "pointer", "key"))
  if sign == "shown" { tab.hide() }
  Device.nights += 1
  match sign {
    "shown" => tab.show()
    "pointer" => tab.hover(css("h1"))
    else => tab.press("tab")
  }

  expect tab.is_visible("Wednesday, Mar 3")
}
