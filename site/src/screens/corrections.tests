// Whatever way the past is corrected, the page says beforehand what else that will change.
import test_tabs { css }
import ../helpers { open_with, saved_book, today }
import ../rules/book { Book }
import ../rules/fixtures { at, book_of, string }
import ../rules/history { Haul, Pots, Setting }
import ../words

with test_tabs

// Red is set on Reef, loses two pots and goes to Sand on February 23, and is hauled again on the
// 25th, and on the 27th with `counted` pots up. Blue only keeps each trip from being empty.
fn book_ending(counted: Pots) -> Book {
  day = today()
  first = Setting { day: day - 9, spot: at(100, 100), pots: 20 }
  book_of([
    string(10, "Red", first, [
      Haul { day: day - 6, crabs: 90, counted: 18, afterward: :moved(at(500, 100)) },
      Haul { day: day - 4, crabs: 30 },
      Haul { day: day - 2, crabs: 0, counted },
    ]),
    string(11, "Blue", first, [6, 2].map(ago => Haul { day: day - ago, crabs: 1 })),
  ])
}

data Correction { address: Text, fields: List<(Text, Text)>, button: Text = "Save the trip" }

fn corrections() -> List<Correction> {
  (first, last) = ("/book/2027-02-23", "/book/2027-02-27")
  blanked: List<(Text, Text)> = [
    ("Crabs in Red", ""), ("Pots up on Red", ""), ("Then, for Red", "Same spot"),
  ]
  [
    Correction { address: first, fields: [("Crabs in Red", "80")] },
    Correction { address: first, fields: [("Then, for Red", "Same spot")] },
    Correction { address: first, fields: [("Pots up on Red", "20")] },
    Correction { address: first, fields: [("Pots up on Red", "17")] },
    Correction { address: first, fields: [("Day of the trip", "2027-02-26")] },
    Correction { address: first, fields: blanked },
    Correction { address: last, fields: blanked },
    Correction { address: first, fields: [], button: "Remove this trip" },
    Correction { address: last, fields: [], button: "Remove this trip" },
    Correction {
      address: "/log",
      fields: [
        ("Day of the trip", "2027-02-26"), ("Crabs in Red", "9"), ("Then, for Red", "To Reef"),
      ],
    },
    Correction { address: "/sketch", fields: [("Where", "Sand")], button: "Save" },
    Correction { address: "/sketch", fields: [("Pots", "21")], button: "Save" },
  ]
}

test "counts, losses, grounds and what's in the water all change just as the page said" {
  set_time_limit(120s)
  was = book_ending(each(1, 0))
  correction = corrections()[each(0..12)]
  tab = open_with(was, correction.address)
  if correction.address == "/sketch" { tab.click("Change the string Red") }
  for (field, text) in correction.fields { tab.type(field, text) }
  is_removal = correction.button == "Remove this trip"
  said = tab.texts(css(if is_removal { ".if-removed" } else { ".remark" })).join(" ")
  tab.click(correction.button)
  now = saved_book(tab)
  expect now != was
  recredited = now.catches().filter(entry => was.catches().any(before => {
    before.string_id == entry.string_id
      and before.soak.haul == entry.soak.haul
      and before.ground != entry.ground
  }))

  expect said.contains("will count for") == not recredited.is_empty()
  for entry in recredited {
    expect said.contains("Feb {words.date_of(entry.soak.haul.day).day}")
      and said.contains("will count for {now.sketch.name_of(entry.ground)}")
  }

  kept = now.strings[0].history.soaks.filter_map(after => {
    (try was.strings[0].history.soaks.first_where(before => before.haul == after.haul), after)
  })

  expect said.contains("than the book says now")
    == kept.any(((before, after)) => before.pots() != after.pots())
  for (before, after) in kept {
    haul = "haul on Feb {words.date_of(after.haul.day).day}"
    expect said.contains("{haul} will still have {words.pots(after.pots())} up")
      == (before.lost() != after.lost())
  }

  (lay, lies) = (was.strings[0].history.now(), now.strings[0].history.now())
  expect said.contains("will be back in the water") == (lay is none and lies is not none)
  expect said.contains("will be out of the water") == (lay is not none and lies is none)
}
