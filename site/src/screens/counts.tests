// A count that the family gave stands, whatever is done to the hauls before it. Green was set with
// 20 pots on February 22, and they all came up on the 24th.
import test_tabs { BrowserTab, css }
import ../helpers { log_trip, open_small, saved_book, type_trip }

with test_tabs

// The pots and notes of Green's hauls since February 24, as the book shows them, oldest first.
fn greens_rows(tab: BrowserTab) -> List<Text> {
  tab.click("Book")
  [names, pots, notes] = [2, 5, 8].map(number => tab.texts(css("tbody td:nth-child({number})")))
    else panic("those are three columns")
  var rows = List<Text>()
  for i, name in reverse names {
    if name == "Green" { rows.push("{pots[i]} up. {notes[i]}".trim()) }
  }

  rows[1..].list()
}

test "pots that went on a forgotten trip aren't lost again at the next haul" {
  tab = open_small("/")
  log_trip(tab, "Green", 60, date: "2027-03-01", pots: 18)
  type_trip(tab, "Green", 30, date: "2027-02-26", pots: 18)
  expect tab.texts(css(".remark")) == [
    "2 pots lost. It goes back with 18. Its haul on Mar 1 will still have 18 pots up, with none lost instead of 2.",
  ]
  tab.click("Save the trip")
  expect tab.count(css(".string small"), showing: "Sand\u{a0}· 18\u{a0}pots") == 1
  expect greens_rows(tab) == ["18 up. 2 pots lost", "18 up."]
  tab.reload()
  tab.click("Correct Green's haul on Feb 26, 2027")
  tab.click("Remove this trip")
  expect greens_rows(tab) == ["18 up. 2 pots lost"]
}

test "an earlier haul can't leave fewer pots than were counted later" {
  tab = open_small("/")
  log_trip(tab, "Green", 60, date: "2027-03-01", pots: 18)
  was = saved_book(tab)
  log_trip(tab, "Green", 30, date: "2027-02-26", pots: 17)
  expect saved_book(tab) == was
  expect tab.is_visible("That would leave Green's haul on Mar 1 with fewer pots than came up.")
  log_trip(tab, "Green", 30, date: "2027-02-26", pots: 19)
  expect greens_rows(tab) == ["19 up. 1 pot lost", "18 up. 1 pot lost"]
}

test "a count that was saved as the form offered it follows an earlier haul" {
  tab = open_small("/")
  type_trip(tab, "Green", 60, date: "2027-03-01", pots: 2)
  log_trip(tab, "Green", 60, date: "2027-03-01", pots: 20)
  log_trip(tab, "Green", 30, date: "2027-02-26", pots: 18)
  expect greens_rows(tab) == ["18 up. 2 pots lost", "18 up."]
}

test "a string that was lost whole isn't brought back by new pots at an earlier haul" {
  tab = open_small("/")
  log_trip(tab, "Green", 0, date: "2027-03-01", pots: 0)
  tab.visit("/book/2027-02-24")
  tab.type("New pots on Green", "2")
  tab.click("Save the trip")
  expect greens_rows(tab) == ["0 up. 22 pots lost"]
  tab.click("Plan")
  expect tab.texts(css(".string strong")) == ["White", "Red", "Blue"]
}
