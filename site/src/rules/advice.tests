import ./book { PotString, Revision }
import ./fixtures { at, book_of, box, small_book, string }
import ./history { Haul, Setting }

fn advice_for(book: Book, minutes: Size, day: Int = 101) -> Advice {
  lessons = learning.learn(book.catches())
  advise(book.fleet(), survey.survey(book.fleet(), lessons, Waters(book.sketch.land), day), minutes)
}

fn names(advice: Advice) -> List<Text> { advice.visits.map(visit => visit.string.name) }

fn moved(advice: Advice) -> List<Text> {
  advice.visits.filter(visit => visit.shift is not none).map(visit => visit.string.name)
}

test "the due string is hauled first, and then those on the way home" {
  advice = advice_for(small_book(100), 215)
  expect advice.visits.map(it => (it.string.name[..], it.arrives, it.string.crabs else 0))
    == [("White", 70, 38), ("Green", 105, 70), ("Red", 175, 150)]
  expect advice.minutes == 215 and advice.crabs() == 258 and advice.miles == 14.0
  expect advice.left.map(it => (it.string.name[..], it.reason)) == [("Blue", Reason.still_filling)]
}

test "a minute short, the poorer string is left" {
  advice = advice_for(small_book(100), 214)
  expect names(advice) == ["White", "Red"]
  expect advice.left.map(it => it.reason) == [Reason.still_filling, :no_time]
}

test "a due string that won't fit is named, with the time that it needs" {
  advice = advice_for(small_book(100), 154)
  expect advice.missed.map(it => it.name) == ["White"] and advice.minutes_for_due == 155
}

test "a string is due on the day that it reaches the limit, and not the day before" {
  expect advice_for(small_book(100), 0, day: 99).missed == []
  expect advice_for(small_book(100), 0, day: 100).missed.map(it => it.name) == ["White"]
}

test "strings move to richer ground, as far as it has room" {
  var book = small_book(100)
  expect advice_for(book, 600).visits
      .filter_map(it => it.shift)
      .map(it => (it.berth.ground, it.gain))
    == [(1, 78)]
  expect moved(advice_for(book, 600)) == ["Green"]
  book.change_ground(1, "Reef", 4)
  expect moved(advice_for(book, 600)) == ["White", "Green"]
  book.change_ground(1, "Reef", 1)
  expect moved(advice_for(book, 600)) == []
}

test "no move rests on one haul, or on old ones" {
  expect moved(advice_for(small_book(100), 600, day: 121)) != []
  expect moved(advice_for(small_book(100), 600, day: 122)) == []
  var book = small_book(100)
  book.remove_trip(97)
  expect moved(advice_for(book, 600)) == []
}

test "land in the way costs time" {
  var book = small_book(100)
  book.add_land(box(380, 0, 420, 500))
  expect advice_for(book, 215).missed.map(it => it.name) == ["White"]
}

test "before the first haul, strings are planned for but no catch is promised" {
  advice =
    advice_for(book_of([string(10, "Red", Setting { day: 97, spot: at(100, 100), pots: 20 })]), 300)
  expect names(advice) == ["Red"] and advice.crabs() is none
}

test "a string on empty ground is left until it's due" {
  first = Setting { day: 90, spot: at(100, 100), pots: 20 }
  book = book_of([string(10, "Red", first, [Haul { day: 97, crabs: 0 }])])
  expect advice_for(book, 300).left.map(it => it.reason) == [Reason.nothing_expected]
  expect names(advice_for(book, 300, day: 104)) == ["Red"]
}

test "last season's average stands until a season's first haul" {
  first = Setting { day: -202, spot: at(100, 100), pots: 20 }
  last_season = string(10, "Old", first, [Haul { day: -200, crabs: 100, afterward: :ashore }])
  book = book_of([last_season, string(11, "Red", Setting { ..first, day: 97 })])
  expect advice_for(book, 300).crabs() == 150
}

test "every string is hauled, named or left, and none at the limit is just left" (
  strings: List<(Spot, u8)>,
  minutes: u8,
) {
  var book = small_book(100)
  for i, (spot, age) in strings.first_items(6) {
    book.add_string("No. {i}", Setting { day: 105 - Int(age % 16), spot, pots: 12 }, 105)
  }

  advice = advice_for(book, 3 * Int(minutes))
  listed = advice.visits.map(it => it.string) + advice.missed + advice.left.map(it => it.string)
  expect listed.map(it => it.id).sorted() == book.strings.map(it => it.id)
  expect advice.left.all(it => it.string.soak < 7) and advice.missed.all(it => it.soak >= 7)
  expect 10.0 * advice.miles + 1.5 * F64(advice.visits.sum(it => it.string.pots))
    <= 3.0 * F64(minutes)
}

test "a move has to promise over 30% more" {
  reef_crabs = each(129, 131)
  strings = [(100, reef_crabs), (200, reef_crabs), (500, 100), (600, 100)].map(((x, crabs)) => {
    string(x, "At {x}", Setting { day: 95, spot: at(x, 100), pots: 20 }, [Haul { day: 97, crabs }])
  })

  expect moved(advice_for(book_of(strings), 600)).size == if reef_crabs > 130 { 1 } else { 0 }
}

test "two strings aren't sent to the same spot, where land leaves a ground only one" {
  var book = small_book(100)
  book.change_ground(1, "Reef", 9)

  // These cover all of Reef but its southwest corner.
  book.add_land(box(60, 10, 360, 230))
  book.add_land(box(40, 10, 60, 210))
  spots = advice_for(book, 900).visits.filter_map(visit => visit.shift?.berth.spot)
  expect spots == [at(50, 218)]
}

type Many = List<(Spot, u8)> where it.size <= 13

test "the hours that are asked for do fit every due string, round any land" (
  strings: Many,
  islands: List<Spot>,
) {
  set_time_limit(120s)
  var book = book_of([])
  for i, (spot, age) in strings {
    book.add_string("No. {i}", Setting { day: 94 - Int(age % 4), spot, pots: 12 }, 100)
  }

  for center in islands.first_items(3) {
    book.add_land(geometry.Outline.around(center, 150.0, 300.0))
  }

  expect advice_for(book, advice_for(book, 0).minutes_for_due).missed == []
}

test "the hours that are asked for are enough where land closes off some strings" {
  var book = book_of([])
  for (x, y, day) in [(158, 535, 94), (125, 755, 94), (0, 146, 93), (0, 729, 94)] {
    book.add_string("At {y}", Setting { day, spot: at(x, y), pots: 12 }, 100)
  }

  book.add_land(geometry.Outline.around(at(158, 449), 150.0, 300.0))
  expect advice_for(book, advice_for(book, 0).minutes_for_due).missed == []
}

test "the time that's asked for covers the due strings that fit, as well as those that don't" {
  // Green is due too by now. It fits alone in 130 minutes, and White doesn't.
  advice = advice_for(small_book(100), 130, day: 102)
  expect names(advice) == ["Green"] and advice.missed.map(it => it.name) == ["White"]
  expect advice.minutes_for_due == 70 + 15 + 20 + 30 + 50
}

test "a string is worth hauling once it's half full" {
  expect names(advice_for(small_book(100), 900, day: 102)).has("Blue")
}

test "the course and the miles go by way of a moved string's new spot" {
  advice = advice_for(small_book(100), 600)
  shift = advice.visits[1].shift else panic("Green is moved")
  (home, green, berth) = (at(0, 100), at(500, 100), shift.berth.spot)
  expect shift.way == [green, berth]
  expect advice.track == [home, at(700, 100), green, berth, at(100, 100), home]
  expect advice.miles.is_near(
    10.0 + (green.distance_to(berth) + berth.distance_to(at(100, 100))) / 100.0,
    0.001,
  )
}

test "the sketch's scale sets the miles and the time" {
  var book = small_book(100)
  book.set_scale(20)
  advice = advice_for(book, 295)
  expect names(advice) == ["White"] and advice.minutes == 295 and advice.miles == 28.0
}

test "a string's forecast goes by the curve that was learned" {
  book = small_book(100)
  var lessons = learning.learn(book.catches())
  lessons.fit.curve.half_days = 4.0
  red = survey.forecasts(book.fleet(), lessons, 101)[0]
  expect red.fill == 0.5 and red.crabs == 100
}

test "with one berth, the string that gains more is moved" {
  strings = [(100, 20, 100), (200, 20, 100), (460, 5, 10), (600, 20, 40)].map(
    ((x, pots, crabs)) => {
      string(x, "At {x}", Setting { day: 95, spot: at(x, 100), pots }, [Haul { day: 97, crabs }])
    }
  )

  expect moved(advice_for(book_of(strings), 900)) == ["At 600"]
}

test "a move is worth its string's catch and its gain" {
  book = small_book(100)
  found = survey.survey(book.fleet(), learning.learn(book.catches()), Waters([]), 101)
  expect offers(outlook_for(book.fleet(), found, 600), found).map(it => (it.stop.job.id, it.worth))
    == [(0, 150), (2, 70), (2, 70 + 78), (3, 38), (3, 38 + 39)]
}

test "before the first haul, a long string is chosen over a short one that's nearer" {
  strings = [(100, 5), (200, 20)].map(((x, pots)) => string(x, "At {x}", Setting {
    day: 97,
    spot: at(x, 100),
    pots,
  }))

  expect names(advice_for(book_of(strings), 70)) == ["At 200"]
}

// Green lies on Sand. Other strings had rich hauls on Reef and poor ones on Sand, on these days.
fn with_hauls_on(reef: [Int], sand: [Int]) -> Book {
  var strings: List<PotString> = [
    string(10, "Green", Setting { day: 96, spot: at(500, 100), pots: 20 }),
  ]
  for i, (day, x, crabs) in reef.map(day => (day, 100, 100)) + sand.map(day => (day, 500, 40)) {
    first = Setting { day: day - 2, spot: at(x, 100), pots: 20 }
    strings.push(string(20 + i, "No. {i}", first, [Haul { day, crabs, afterward: :ashore }]))
  }

  book_of(strings)
}

test "last year's haul doesn't make one lucky haul into the two that a move needs" {
  expect moved(advice_for(with_hauls_on([97, 99], [94, 96]), 600)) == ["Green"]
  expect moved(advice_for(with_hauls_on([-200, 99], [94, 96]), 600)) == []
}

type Lately = Int where 80 <= it <= 100
type LongAgo = Int where -700 <= it <= 30
data Season { lately: List<Lately>, long_ago: List<LongAgo> }

fn Season.days(self) -> List<Int> {
  @lately.first_items(3).map(it => Int(it)) + @long_ago.first_items(3).map(it => Int(it))
}

test "a move needs two hauls lately on each ground, whatever was hauled long ago" (
  reef: Season,
  sand: Season,
) {
  advice = advice_for(with_hauls_on(reef.days(), sand.days()), 600)
  expect (moved(advice) != []) == (reef.lately.size >= 2 and sand.lately.size >= 2)
}

test "hauls bear each other out if they're up to three weeks apart" {
  gap = each(21, 22)
  for (reef, sand) in [
    ([99 - gap, 99], [94, 96]),
    ([97, 99], [96 - gap, 96]),
    ([97, 99], [97 - gap, 99 - gap]),
  ] {
    expect (moved(advice_for(with_hauls_on(reef, sand), 600)) != []) == (gap == 21)
  }
}

type Short = Int where 0 <= it <= 9

test "the due strings are those that would be past the limit, and they come first" (
  strings: List<(Spot, Short)>,
  days_in_port: Short,
  limit: Short,
  minutes: u8,
) {
  var book = book_of([])
  book.boat.longest_soak = limit + 1
  for i, (spot, age) in strings.first_items(6) {
    book.add_string("No. {i}", Setting { day: 101 - age, spot, pots: 12 }, 101)
  }

  for day in 102..102 + days_in_port { book.mark_day(day, true) }
  advice = advice_for(book, 3 * Int(minutes))
  overdue = book.in_water().filter(it => 102 + days_in_port - it.setting.day > limit + 1)
  first = advice.visits[..advice.visits.count(visit => visit.is_due)].map(visit => visit.string)
  expect (first + advice.missed).map(it => it.id).sorted()
    == overdue.filter(it => it.setting.day < 101).map(it => it.id)
  expect advice.is_long_stay == (days_in_port > limit)
}

fn choosing(take book: Book, ids: [Int], day: Int = 101) -> Book {
  for string_id in ids { book.choose_haul(Choice { day, string_id }) }
  book
}

test "a move is dropped to make room for a chosen string" {
  expect moved(advice_for(small_book(100), 245)) == ["Green"]
  var book = choosing(small_book(100), [10, 11, 12])
  advice = advice_for(book, 245)
  expect names(advice) == ["White", "Green", "Blue", "Red"] and moved(advice) == []
}

test "a chosen string may be moved, however little it holds" {
  var book = small_book(100)
  book.revise([Revision { string_id: 12, dropped: none, haul: Haul { day: 100, crabs: 66 } }])
  expect not names(advice_for(book, 600)).has("Green")
  expect moved(advice_for(choosing(book, [12]), 600)) == ["Green"]
}

test "a string on empty ground is hauled if it's chosen, or else left for want of time" {
  first = Setting { day: 90, spot: at(100, 100), pots: 20 }
  book = choosing(book_of([string(10, "Red", first, [Haul { day: 97, crabs: 0 }])]), [10])
  expect names(advice_for(book, 300)) == ["Red"]
  expect advice_for(book, 30).left.map(it => it.reason) == [Reason.no_time]
}

test "a choice does nothing on another day, or once its string is hauled that day or gone" {
  var book = choosing(small_book(100), [11], day: each(100, 102))
  expect advice_for(book, 600) == advice_for(small_book(100), 600)
  for (day, afterward) in [(101, history.Afterward.reset), (100, :ashore)] {
    book = small_book(100)
    book.revise([
      Revision { string_id: 10, dropped: none, haul: Haul { day, crabs: 9, afterward } },
    ])
    expect advice_for(choosing(book, [10]), 600) == advice_for(book, 600)
  }

  book = choosing(small_book(100), [11])
  book.remove_string(11)
  expect advice_for(book, 600).chosen == []
}

test "choices never cost a due string its haul, or an earlier choice its own" (
  strings: List<(Spot, Short)>,
  picks: List<Short>,
  minutes: u8,
) {
  var book = small_book(100)
  for i, (spot, age) in strings.first_items(5) {
    book.add_string("No. {i}", Setting { day: 100 - age, spot, pots: 12 }, 100)
  }

  var before = advice_for(book, 2 * Int(minutes))
  for pick in picks.first_items(4) {
    book = choosing(book, [book.strings[pick % book.strings.size].id])
    after = advice_for(book, 2 * Int(minutes))
    expect after.missed == before.missed and after.minutes <= 2 * Int(minutes)
    expect after.unmet_choices().filter(it => before.chosen.has(it.id)) == before.unmet_choices()
    before = after
  }
}

test "Haul anyway never fits in a string that had no time, without dropping a haul or a move" (
  strings: List<(Spot, Short)>,
  island: Spot?,
  minutes: u8,
) {
  var book = small_book(100)
  for i, (spot, age) in strings.first_items(6) {
    book.add_string("No. {i}", Setting { day: 100 - age, spot, pots: 4 + 4 * i }, 100)
  }

  if island is some(center) { book.add_land(geometry.Outline.around(center, 80.0, 150.0)) }
  before = advice_for(book, 100 + 2 * Int(minutes))
  for left in before.left.filter(it => it.reason == :no_time) {
    after = advice_for(choosing(book, [left.string.id]), 100 + 2 * Int(minutes))
    expect not names(after).has(left.string.name)
      or before.visits.any(
        was => not after.visits.any(it => (it.string, it.shift) == (was.string, was.shift))
      )
  }
}
