import test_tabs { BrowserTab, css, open_blank_tab, role }
import ../helpers { Totals, draw, open_small, open_with, saved_book, today, totals }
import ../rules/fixtures { ledge_book }

with test_tabs

test "a ground that's drawn round a string takes that string and its hauls" {
  tab = open_small("/sketch")
  draw(tab, [(650, 50), (740, 50), (740, 150), (650, 150)])
  tab.type("Name", "reef")
  tab.click("Add the ground")
  expect tab.is_visible("The name Reef is already in use.")
  tab.type("Name", "Wreck")
  tab.click("Add the ground")
  expect tab.texts(css(".grounds small"))
    == ["2 strings, with room for 3", "1 string, with room for 3", "1 string, with room for 3"]
  tab.click("Grounds")
  expect tab.texts(css(".comparison strong")).has("Wreck")
}

test "a line isn't a ground, and a canceled ground leaves nothing behind" {
  tab = open_small("/sketch")
  draw(tab, [(100, 500), (300, 500)])
  expect tab.is_visible("Draw a loop, with some room inside it.")
  draw(tab, [(500, 500)])
  tab.click("Cancel")
  expect tab.count(css(".ground")) == 2 and tab.is_disabled("Undo")
}

test "land is drawn and erased, and takes no string" {
  tab = open_small("/sketch?tool=land")
  draw(tab, [(60, 150), (200, 150), (200, 300), (60, 300)])
  tab.click("String")
  draw(tab, [(100, 200)])
  expect tab.is_visible("That spot is on land.") and tab.count(role(:dialog)) == 0
  tab.click("Erase")
  draw(tab, [(100, 200)])
  expect tab.count(css(".land")) == 0 and tab.count(css(".ground")) == 2
  draw(tab, [(100, 200)])
  expect tab.texts(css(".ground-label")) == ["Sand"]
}

test "a new string is planned for, from the day it was set" {
  tab = open_small("/sketch?tool=string")
  draw(tab, [(300, 150)])
  expect tab.is_visible("A new string on Reef")
  tab.type("Name", "Gold")
  tab.type("Pots", "12")
  tab.type("Day it was set", "2027-03-02")
  tab.click("Add the string")
  expect tab.is_visible("That day hasn't come yet.")
  tab.type("Day it was set", "2027-02-26")
  tab.click("Add the string")
  tab.click("Plan")
  expect tab.texts(css(".to-haul small")).has("Reef · 12 pots · 4 days · 75% full")
}

test "the boat's numbers and the harbor set the plan's times" {
  tab = open_small("/sketch?tool=harbor")
  draw(tab, [(700, 400)])
  for (field, number) in [
    ("Speed, in knots", "12"),
    ("Pots hauled in an hour", "20"),
    ("Miles across the sketch", "20"),
    ("Longest soak, in days", "8"),
  ] {
    tab.type(field, number)
    tab.press("enter")
  }

  tab.click("Plan")
  tab.type("Hours on the water", "120")
  expect tab.texts(css(".to-haul .tone-due.tag")) == ["At the limit"]
  expect totals(tab) == Totals { crabs: "38", home_after: "1 h 30 min", miles: "12.0" }
}

test "a sketch that's a mile across has a scale bar of half a mile, and short runs" {
  tab = open_small("/sketch")
  tab.type("Miles across the sketch", "1")
  tab.press("enter")
  expect tab.texts(css(".scale-bar")) == ["Half a mile"]
  expect tab.attribute(css(".scale-bar path"), "d") == "M0 -7V0H500V-7"
  tab.click("Plan")
  expect tab.texts(css(".to-haul strong")) == ["White", "Green", "Red"]
  expect totals(tab).home_after == "1 h 41 min" and totals(tab).miles == "1.4"
}

test "a speed of nothing isn't taken" {
  tab = open_small("/sketch")
  tab.type("Speed, in knots", "0")
  tab.click("Land")
  expect tab.value("Speed, in knots") == "6" and tab.is_disabled("Undo")
}

test "a ground is renamed, and a string's first setting mended" {
  tab = open_small("/sketch")
  tab.click("Change the ground Sand")
  tab.type("Name", "Shingle")
  tab.click("Save")
  tab.click("Change the string Red")
  tab.type("Pots", "25")
  tab.type("Where", "Shingle")
  tab.click("Save")
  expect tab.texts(css(".strings small"))[0] == "25 pots on Shingle since Feb 26"
}

test "a string with hauls is only removed after a question" {
  tab = open_small("/sketch")
  tab.click("Change the string Red")
  tab.click("Remove it")
  tab.press("escape")
  expect tab.count(css(".strings li")) == 4
  tab.click("Remove it")
  tab.click("Remove")
  expect tab.count(css(".strings li")) == 3 and tab.count(role(:dialog)) == 0
}

test "a swipe erases nothing, and moves the harbor only if it starts there" {
  tab = open_small("/sketch?tool=erase")
  draw(tab, [(100, 400), (100, 100)])
  tab.click("Harbor")
  draw(tab, [(500, 600), (500, 400)])
  expect tab.is_disabled("Undo")
  draw(tab, [(10, 100), (500, 400)])
  tab.click("Plan")
  expect (tab.attribute(css(".track"), "points") else "").starts_with("500,400 ")
}

test "a loop that's cut short by the browser or a second finger draws nothing" {
  tab = open_blank_tab()
  tab.add_touch_screen()
  tab.visit("/sketch?tool=land")
  for ending in ["canceled", "pinched", "lifted"] {
    expect tab.count(css(".land")) == 3
    tab.finger_down(css(".pad"), 300.0, 200.0)
    tab.finger_move(css(".pad"), 360.0, 200.0)
    tab.finger_move(css(".pad"), 360.0, 260.0)
    if ending == "pinched" {
      tab.finger_down(css(".pad"), 200.0, 200.0, finger: 2)
      tab.finger_up(finger: 2)
    }

    if ending == "canceled" { tab.cancel_touch() } else { tab.finger_up() }
  }

  expect tab.count(css(".land")) == 4
}

test "the plan keeps to the room that's given for a ground" {
  tab = open_small("/sketch")
  tab.click("Change the ground Reef")
  tab.type(css("dialog input[inputmode=numeric]"), "2")
  tab.click("Save")
  tab.click("Plan")
  expect tab.count(css(".to-haul li")) == 3 and tab.count(css(".tag.tone-move")) == 0
}

test "a ground that's erased and drawn again gets its hauls back, with its new room" {
  tab = open_small("/sketch")
  tab.click("Change the ground Reef")
  tab.click("Erase it")
  expect tab.texts(css(".ground-label")) == ["Sand"]
  draw(tab, [(150, 100)])
  tab.type("Name", "Ledge")
  tab.type(css("dialog input[inputmode=numeric]"), "1")
  tab.click("Add the ground")
  expect tab.is_visible("2 strings, with room for 1")
  tab.click("Book")
  expect tab.texts(css("tbody td:nth-child(3)")) == ["Ledge", "Ledge", "Sand", "Sand"]
}

test "land of any shape can be drawn with the keys alone" {
  tab = open_small("/sketch?tool=land")
  tab.focus(css(".pad"))
  for key in ["space", "right", "right", "right", "space", "down", "down", "enter"] {
    tab.press(key)
  }

  expect tab.attribute(css(".land"), "points") == "500,380 560,380 560,420"
}

// What `draw` does with the pointer. The keys' pointer starts in the middle of the sketch.
fn draw_by_keys(tab: BrowserTab, spots: [(Int, Int)]) {
  tab.focus(css(".pad"))
  var at = (500, 380)
  for i, (x, y) in spots {
    for (gap, back, on) in [(x - at.0, "left", "right"), (y - at.1, "up", "down")] {
      key = if gap < 0 { back } else { on }
      for _ in 0..gap.abs() / 20 { tab.press(key) }
      for _ in 0..gap.abs() % 20 / 2 { tab.press("shift+{key}") }
    }

    at = (x, y)
    tab.press(if i < spots.size - 1 { "space" } else { "enter" })
  }
}

test "with every tool, the keys make the same book as the pointer" {
  set_time_limit(120s)
  tool = each("ground", "land", "harbor", "string", "erase")
  strokes: List<List<(Int, Int)>> = [[(504, 216)], [(440, 300), (566, 320), (520, 404), (500, 350)]]
  stroke = strokes[each(0..2)]
  books = [true, false].map(uses_keys => {
    tab = open_small("/sketch?tool={tool}")
    if uses_keys { draw_by_keys(tab, stroke) } else { draw(tab, stroke) }
    if tab.count(role(:dialog)) > 0 {
      tab.type("Name", "New")
      tab.press("enter")
    }

    saved_book(tab)
  })

  expect books[0] == books[1]
}

test "a line that's begun with the keys is dropped by Escape, or by leaving the sketch" {
  tab = open_small("/sketch?tool=land")
  tab.focus(css(".pad"))
  for key in ["space", "right", "space", "down"] { tab.press(key) }
  expect tab.attribute(css(".pen"), "points") == "500,380 520,380 520,400"
  tab.press(each("escape", "tab"))
  expect tab.attribute(css(".pen"), "points") == "" and tab.is_disabled("Undo")
}

test "a string's first setting can be put on a long, narrow ground" {
  tab = open_with(ledge_book(today()), "/sketch")
  tab.click("Change the string Green")
  tab.type("Where", "Ledge")
  tab.click("Save")
  expect saved_book(tab).catches().all(it => it.ground == 3)
}
