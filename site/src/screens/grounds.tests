import test_tabs { css, open_tab }
import ../helpers { open_small, open_with, today }
import ../rules/book { Book }
import ../rules/fixtures { at, book_of, string }
import ../rules/history { Haul, Setting }

with test_tabs

// With the usual curve, a full pot holds 10 on Reef and 6.4 on Sand.
fn long_soak_on_sand() -> Book {
  day = today()
  book_of([
    string(10, "Red", Setting { day: day - 2, spot: at(100, 100), pots: 10 }, [
      Haul { day, crabs: 50 },
    ]),
    string(11, "Blue", Setting { day: day - 8, spot: at(500, 100), pots: 10 }, [
      Haul { day, crabs: 60 },
    ]),
  ])
}

test "a ground with long soaks is shown for what it is" {
  tab = open_with(long_soak_on_sand(), "/grounds")
  expect tab.has_text(css(".verdict"), "Sand brings up the fullest pots")
  expect tab.has_text(css(".verdict"), "Reef is the richer ground")
  expect tab.texts(css(".comparison strong")) == ["Reef", "Sand"]
  expect tab.texts(css(".bars .logged")) == ["5.0 in 2.0 days", "6.0 in 8.0 days"]
  expect tab.texts(css(".bars .fair")) == ["6.5", "4.1"]
  expect tab.has_text(css(".filling"), "Half full in 2.0 days, and three quarters in 4.0")
  expect tab.has_text(css(".filling"), "mostly a guess")
}

test "the table has each ground's hauls and trend" {
  tab = open_small("/grounds")
  expect tab.is_visible("Reef is your richest ground lately, with the soak allowed for.")
  expect tab.texts(css("tbody td:nth-child(3)")) == ["6.5", "2.6"]
  expect tab.texts(css("tbody td:nth-child(4)")) == ["2", "2"]
  expect tab.texts(css("tbody td:nth-child(5)")) == ["Mar 1", "Feb 24"]
  expect tab.attribute(css("tr:has([aria-label='From 2.6 to 2.6 a pot']) polyline"), "points")
    == "140,0 150,0"
}

test "a ground is only called the richest if it's over 5% richer than the next" {
  (crabs, verdict) = each(
    (96, "Reef and Sand are fishing about as well as each other."),
    (95, "Reef is your richest ground lately, with the soak allowed for."),
  )
  strings = [(10, "Red", 100, 100), (11, "Green", 500, crabs)].map(((id, name, x, caught)) => {
    first = Setting { day: today() - 2, spot: at(x, 100), pots: 20 }
    string(id, name, first, [Haul { day: today(), crabs: caught }])
  })

  tab = open_with(book_of(strings), "/grounds")
  expect tab.texts(css(".verdict")) == [verdict]
  expect tab.texts(css("tbody td:nth-child(2)")) == ["Too few hauls", "Too few hauls"]
}

test "the curve goes through its hauls, which were all half full at two days" {
  tab = open_small("/grounds")
  expect tab.count(css("circle.haul[cx='146.4'][cy='177.2']")) == 4
  expect (tab.attribute(css(".curve"), "points") else "").contains(" 146.4,177.2 ")
  expect tab.attribute(css(".past-limit"), "x") == "397.4"
}

test "the example's curve is learned, and not guessed" {
  tab = open_tab("/grounds")
  expect tab.has_text(css(".filling"), "Each dot is a haul") and tab.count(css("circle.haul")) > 50
}

test "with no hauls, the page says what it's waiting for" {
  tab = open_with(book_of([]), "/grounds")
  expect tab.is_visible("Log a haul from one of your grounds, and it will be rated here.")
}

test "the bars are as long as their figures" {
  tab = open_with(long_soak_on_sand(), "/grounds")
  widths = tab.bounding_boxes(css(".bars i")).map(box => box.width)
  longest = widths.max() else 0.0
  for i, figure in [5.0, 6.46, 6.0, 4.14] {
    expect (6.46 * widths[i] / longest).is_near(figure, 0.05)
  }
}

// Each ground has one haul, so many days ago. Sand is the poorer, and its pots soak for
// `sand_soak`.
fn last_hauled(reef_ago: Int, sand_ago: Int, sand_soak: Int) -> Book {
  hauls = [(100, today() - reef_ago, 2, 50), (500, today() - sand_ago, sand_soak, 7 * sand_soak)]
  book_of(hauls.map(((x, day, soak, crabs)) => {
    string(x / 10, "At {x}", Setting { day: day - soak, spot: at(x, 100), pots: 10 }, [
      Haul { day, crabs },
    ])
  }))
}

test "a ground that was last fished a year ago isn't called the richest lately" {
  tab = open_with(last_hauled(365, 0, 2), "/grounds")
  expect tab.texts(css(".verdict"))
    == ["Only Sand has been fished lately. Try a string on another ground, to compare."]
}

test "the verdict speaks of just the grounds hauled in the last three weeks, and the rest are marked" {
  set_time_limit(120s)
  (reef_ago, sand_ago) = (each(21, 22), each(21, 22))
  tab = open_with(last_hauled(reef_ago, sand_ago, each(2, 8)), "/grounds")
  stale = [("Reef", reef_ago), ("Sand", sand_ago)].filter(it => it.1 > 21).map(it => "{it.0}")
  expect stale.all(name => not tab.has_text(css(".verdict"), name))
  expect stale.size == 2
    or tab.has_text(css(".verdict"), if stale.has("Reef") { "Sand" } else { "Reef" })
  expect tab.texts(css(".comparison li:has(.tag) strong")) == stale
  expect tab.texts(css("tbody tr:has(.tag) td:first-child")) == stale
}
