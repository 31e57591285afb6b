import clock { FakeClock }
import test_tabs { BrowserTab, css, wait }
import ../device { Device }
import ../helpers { SleepingDevice, draw, open_small, open_with, point, saved_book, today }
import ../rules/book { Revision }
import ../rules/fixtures { at, box, ledge_book, small_book }
import ../rules/history { Haul, Setting }

with test_tabs

test "the form lists the strings that could have been hauled that day" {
  tab = open_small("/log")
  expect tab.texts(css(".line strong")) == ["Red", "Green", "White"]
  expect tab.texts(css(".line small")) == ["Reef · 3 days", "Sand · 5 days", "Sand · 7 days"]
  expect tab.value("Pots up on White") == "10"
}

test "a logged trip changes the plan: its soak starts over, with fewer pots, at the new ground" {
  tab = open_small("/log")
  tab.type("Crabs in White", "30")
  tab.type("Pots up on White", "8")
  tab.type("Then, for White", "To Reef")
  tab.type("Crabs in Green", "0")
  tab.type("Then, for Green", "Brought ashore")
  expect tab.texts(css(".remark"))
    == ["2 pots lost. It goes back with 8. This catch counts for Sand."]
  expect tab.texts(css("output")) == ["30 crabs from 2 strings"]
  tab.click("Save the trip")
  expect tab.address() == "/" and tab.is_visible("Logged 30 crabs from 2 strings.")
  tab.reload()
  expect tab.texts(css(".string strong")) == ["Red", "Blue", "White"]
  expect tab.texts(css(".string small"))[2].starts_with("Reef · 8 pots · 1 day")
  tab.click("Log a trip")
  expect tab.texts(css(".line strong")) == ["Red"] and tab.is_disabled("Clear the form")
}

test "a slip is pointed out, and nothing is saved until it's mended" {
  tab = open_small("/log")
  tab.click("Save the trip")
  expect tab.is_visible("Give the catch of at least one string.")
  tab.type("Crabs in Red", "90")
  tab.type("Pots up on Green", "25")
  tab.click("Save the trip")
  expect tab.is_visible("Look at Green's line before you save.")
  expect tab.texts(css(".remark")) == ["Give its catch too, even if that's 0."]
  tab.type("Crabs in Green", "40")
  expect tab.texts(css(".remark"))[0].contains("It only had 20 pots.")
  tab.type("Pots up on Green", "20")
  tab.type("New pots on Green", "5")
  tab.click("Save the trip")
  expect tab.is_visible("Logged 130 crabs from 2 strings.")
    and tab.count(css(".string small"), showing: "Sand\u{a0}· 25\u{a0}pots") == 1
}

test "a string with no pots up can have no catch, and is then out of the water" {
  tab = open_small("/log")
  tab.type("Crabs in White", "5")
  tab.type("Pots up on White", "0")
  expect tab.texts(css(".remark")) == ["There can't be a catch if no pots came up."]
  tab.click("Save the trip")
  expect tab.is_visible("Look at White's line before you save.")
  tab.type("Crabs in White", "0")
  expect tab.texts(css(".remark")) == ["10 pots lost. The whole string is gone."]
  tab.click("Save the trip")
  expect tab.texts(css(".string strong")).sorted() == ["Blue", "Green", "Red"]
  expect tab.count(css(".missed")) == 0
  tab.click("Sketch")
  expect tab.texts(css(".strings li")).last() == "White Out of the water Change"
}

test "new pots can bring a string up to 999, and no further" {
  tab = open_small("/log")
  tab.type("Crabs in Red", "55")
  tab.type("New pots on Red", "980")
  tab.click("Save the trip")
  expect tab.is_visible("That would leave Red's haul on Mar 1 with over 999 pots.")
  expect saved_book(tab) == small_book(today())
  tab.type("New pots on Red", "979")
  tab.click("Save the trip")
  expect saved_book(tab).strings[0].history.now()?.pots == 999
}

test "a half typed trip outlasts a reload and the night, and keeps its day" {
  tab = open_small("/log")
  day = tab.value("Day of the trip")
  tab.type("Crabs in Red", "90")
  wait(24h)
  tab.reload()
  expect tab.value("Crabs in Red") == "90" and tab.value("Day of the trip") == day
  tab.click("Clear the form")
  expect tab.value("Crabs in Red") == "" and tab.value("Day of the trip") != day
}

test "changing the day keeps what's typed, and checks it against that day" {
  tab = open_small("/log")
  tab.type("Crabs in Red", "90")
  tab.type("Day of the trip", "2027-02-26")
  tab.focus("Crabs in Red")
  expect tab.value("Crabs in Red") == "90"
    and tab.has_text(css(".remark"), "It already has a haul on this day.")
  tab.type("Day of the trip", "2027-03-02")
  tab.click("Save the trip")
  expect tab.is_visible("That day hasn't come yet.")
}

test "a buoy is dragged to its new position, or tapped there" {
  set_time_limit(120s)
  tab = open_small("/log")
  draw(tab, [(505, 105), (400, 150), (300, 180)])
  expect tab.value("Then, for Green") == "1" and tab.value("Then, for White") == "reset"
  draw(tab, [(700, 100)])
  expect tab.is_visible("Now tap where White was set.")
  draw(tab, [(800, 400)])
  expect tab.value("Then, for White") == "open" and tab.count(css(".shift")) == 2
  tab.type("Crabs in Green", "40")
  tab.type("Crabs in White", "20")
  tab.click("Save the trip")
  expect tab.count(css(".string small"), showing: "Open water\u{a0}· 10\u{a0}pots") == 1
  expect tab.count(css(".string small"), showing: "Reef\u{a0}· 20\u{a0}pots") == 3
}

test "a drag that's given up, or ends on land, moves nothing" {
  var book = small_book(today())
  book.add_land(box(400, 300, 600, 450))
  tab = open_with(book, "/log")
  point(tab, 500, 100)
  tab.pointer_down()
  point(tab, 300, 180)
  expect tab.count(css(".shift")) == 1
  tab.press("escape")
  tab.pointer_up()
  draw(tab, [(500, 100), (500, 400)])
  expect tab.is_visible("That spot is on land.")
  expect tab.count(css(".shift")) == 0 and tab.value("Then, for Green") == "reset"
}

test "a buoy can be moved with the keys" {
  tab = open_small("/log")
  tab.focus(css(".pad"))
  for key in ["up"].repeat(14) + ["enter"] + ["left"].repeat(10) + ["enter"] { tab.press(key) }
  expect tab.attribute(css(".buoy[data-name=Green]"), "transform") == "translate(300 100)"
}

test "a figure that was typed and rubbed out doesn't date the next trip" {
  set_time_limit(120s)
  tab = open_small("/log")
  tab.type("Crabs in Red", "9")
  tab.type("Crabs in Red", "")
  wait(72h)
  tab.reload()
  expect tab.value("Day of the trip") == "2027-03-04"
}

test "the next day, the form keeps its old day just if something is still typed in it" {
  set_time_limit(120s)
  (field, typed, untouched) = each(
    ("Crabs in Red", "0", ""),
    ("Pots up on Red", "18", "20"),
    ("Pots up on Red", "x", ""),
    ("New pots on Red", "2", " "),
    ("Then, for Red", "To Sand", "Same spot"),
    ("Then, for Red", "Brought ashore", "Same spot"),
  )
  (is_taken_back, is_reloaded) = each((false, true), (true, true), (true, false))
  tab = open_small("/log")
  tab.type("Day of the trip", "2027-02-28")
  tab.type(field, typed)
  if is_taken_back { tab.type(field, untouched) }
  tab.reload()
  expect tab.value("Day of the trip") == "2027-02-28"
  wait(24h)
  if is_reloaded { tab.reload() }
  expect tab.value("Day of the trip") == if is_taken_back { "2027-03-02" } else { "2027-02-28" }
}

test "a catch can be typed with a comma" {
  tab = open_small("/log")
  tab.type("Crabs in Red", "1,200")
  tab.click("Save the trip")
  expect tab.is_visible("Logged 1,200 crabs from 1 string.")
}

test "the chart has the strings that are already logged that day, where they were put back" {
  tab = open_small("/log")
  expect tab.attribute(css(".buoy.tone-logged"), "data-name") == "Blue"
  tab.type("Crabs in Green", "40")
  tab.type("Then, for Green", "To Reef")
  moved_to = tab.attribute(css(".buoy[data-name=Green]"), "transform")
  tab.type("Crabs in White", "20")
  tab.type("Then, for White", "Brought ashore")
  tab.click("Save the trip")
  tab.click("Log a trip")
  expect tab.texts(css(".tone-logged .name")) == ["Blue", "Green"] and tab.count(css(".buoy")) == 3
  expect tab.attribute(css(".buoy[data-name=Green]"), "transform") == moved_to
  tab.type("Day of the trip", "2027-02-24")

  // Red was first set that day.
  expect tab.texts(css(".tone-logged .name")) == ["Green", "Red"]
  expect tab.attribute(css(".buoy[data-name=Green]"), "transform") == "translate(500 100)"
  tab.visit("/book/2027-03-01")
  expect tab.count(css(".tone-logged")) == 0 and tab.count(css(".buoy")) == 4
}

test "a logged string's buoy can't be moved, and a press on it doesn't move its neighbor" {
  set_time_limit(120s)
  var book = small_book(today())
  book.add_string("Pink", Setting { day: today() - 1, spot: at(230, 100), pots: 5 }, today())
  tab = open_with(book, "/log")
  draw(tab, [(200, 100), (300, 180)])
  draw(tab, [(200, 100)])
  draw(tab, [(300, 180)])
  expect tab.attribute(css(".buoy[data-name=Blue]"), "transform") == "translate(200 100)"
  expect tab.count(css(".shift")) == 0
  draw(tab, [(225, 100), (300, 180)])
  expect tab.value("Then, for Pink") == "1"
}

test "the chart has a string that was first set that day, fixed in place and with no line" {
  set_time_limit(120s)
  var book = small_book(today())
  book.add_string("New", Setting { day: today(), spot: at(600, 100), pots: 20 }, today())
  tab = open_with(book, "/log")
  expect tab.texts(css(".tone-logged .name")) == ["Blue", "New"]
  draw(tab, [(600, 100), (300, 180)])
  expect tab.attribute(css(".buoy[data-name=New]"), "transform") == "translate(600 100)"
  expect tab.count(css(".shift")) == 0
    and tab.texts(css(".line strong")) == ["Red", "Green", "White"]
  tab.type("Day of the trip", "2027-02-28")
  expect tab.count(css(".buoy[data-name=New]")) == 0
  tab.visit("/book/2027-03-01")
  expect tab.texts(css(".tone-logged .name")) == ["New"]
}

test "on the day that a string was first set, it's shown there even if it has moved since" {
  var book = small_book(today())
  haul = Haul { day: today(), crabs: 9, afterward: :moved(at(600, 150)) }
  book.revise([Revision { string_id: 10, dropped: none, haul }])
  tab = open_with(book, "/log")
  tab.type("Day of the trip", "2027-02-24")
  expect tab.attribute(css(".tone-logged[data-name=Red]"), "transform") == "translate(100 100)"
}

fn soaks_on(day: Int, tab: BrowserTab) -> List<(Text, Int)> {
  saved_book(tab)
    .catches()
    .filter(it => it.soak.haul.day == day)
    .map(it => (it.string, it.soak.haul.day - it.soak.setting.day))
}

test "a trip that's begun just after midnight is logged on the new day" with Clock = FakeClock() {
  // The clock starts at nine in the morning.
  Clock.ms += (15h - 10s).ms()
  (monday, tab) = (today(), open_small("/"))
  expect tab.is_visible("Tuesday, Mar 2")
  wait(25s)
  tab.click("Log a trip")
  expect tab.value("Day of the trip") == "2027-03-02"
  expect tab.texts(css(".line strong")) == ["Red", "Blue", "Green", "White"]
  tab.type("Crabs in Red", "150")
  wait(1m)
  tab.type("Crabs in Green", "70")
  tab.click("Save the trip")
  expect soaks_on(monday + 1, tab) == [("Red", 4), ("Green", 6)]
}

test "after a night asleep, the plan catches up at once, and only a half-typed trip keeps its day"
    with Device = SleepingDevice {} {
  (monday, is_half_typed) = (today(), each(false, true))
  tab = open_small("/log")
  if is_half_typed { tab.type("Crabs in Red", "150") }
  tab.click("Plan")
  tab.hide()
  Device.nights += 1
  tab.show()
  expect tab.is_visible("Wednesday, Mar 3")
  tab.click("Log a trip")
  expect tab.value("Day of the trip") == if is_half_typed { "2027-03-01" } else { "2027-03-02" }
  if not is_half_typed { tab.type("Crabs in Red", "150") }
  wait(1m)
  tab.type("Crabs in Green", "70")
  tab.click("Save the trip")
  if is_half_typed {
    expect soaks_on(monday, tab) == [("Red", 3), ("Blue", 2), ("Green", 5)]
  } else {
    expect soaks_on(monday + 1, tab) == [("Red", 4), ("Green", 6)]
  }
}

test "a string can be moved to a long, narrow ground, unless that's all under land" {
  var book = ledge_book(today())
  is_covered = each(false, true)
  if is_covered { book.add_land(box(90, 370, 910, 430)) }
  tab = open_with(book, "/log")
  tab.type("Day of the trip", "2027-02-28")
  tab.type("Crabs in Green", "20")
  tab.type("Then, for Green", "To Ledge")
  expect tab.is_visible("Ledge is covered by land or by other grounds.") == is_covered
  tab.click("Save the trip")
  tab.click("Log a trip")
  tab.type("Crabs in Green", "99")
  tab.click("Save the trip")
  expect saved_book(tab).catches().last()?.ground == if is_covered { 2 } else { 3 }
}
