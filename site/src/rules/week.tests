import ./book { Book, Choice, Revision }
import ./fixtures { small_book }
import ./geometry { Spot }
import ./history { Haul, Setting }
import ./survey

// Today is day 100, and is called Monday.
fn plan_on(day: Int, book: Book, lessons: Lessons, minutes: Size) -> Advice {
  found = survey.survey(book.fleet(), lessons, Waters(book.sketch.land), day)
  advice.advise(book.fleet(), found, minutes)
}

fn week_of(book: Book, minutes: Size) -> List<Advice?> {
  lessons = learning.learn(book.catches())
  first = plan_on(book.in_port.next_sailing(100), book, lessons, minutes)
  later = days_after(first, book.fleet(), lessons, Waters(book.sketch.land), minutes)
  [some(first)] + later.map(it => it.plan)
}

fn hauled(plan: Advice?) -> Text {
  plan.map(it => it.visits.map(visit => visit.string.name).sorted().join(" ")) else "in port"
}

test "each day starts from where the days before it left the strings" {
  var book = small_book(100)
  for day in 102..=104 { book.mark_day(day, true) }
  week = week_of(book, 210)
  expect week[..6].map(hauled)
    == ["Green White", "in port", "in port", "in port", "Blue Green Red", "White"]
  expect week.map(plan => plan?.missed.size else 0) == [1, 0, 0, 0, 0, 0, 0]
  (some(tuesday), some(saturday)) = (week[0], week[4]) else panic("they're sailing days")
  moved_to = tuesday.visits.filter_map(visit => visit.shift?.berth.spot)
  green = saturday.visits.map(visit => visit.string).filter(it => it.name == "Green")
  expect green.map(it => (it.spot, it.ground, it.soak, it.pots)) == [(moved_to[0], some(1), 4, 20)]
}

type Few = Int where 0 <= it <= 11
type Hours = Int where 1 <= it <= 8

test "the week is what the plan would say each day, if each trip were logged as it was planned" (
  strings: List<(Spot, Few)>,
  in_port: List<Few>,
  choices: List<(Few, Few)>,
  limit: Few,
  hours: Hours,
) {
  set_time_limit(120s)
  var book = small_book(100)
  book.boat.longest_soak = limit + 1
  for i, (spot, age) in strings.first_items(3) {
    book.add_string("No. {i}", Setting { day: 100 - age, spot, pots: 12 }, 100)
  }

  for day in in_port { book.mark_day(101 + day, true) }
  for (day, i) in choices {
    book.choose_haul(Choice {
      day: 101 + day % 7,
      string_id: book.strings[i % book.strings.size].id,
    })
  }

  (lessons, start) = (learning.learn(book.catches()), book.in_port.next_sailing(100))
  week = week_of(book, 60 * hours)
  expect week.size == 7
  for i, found in week {
    day = start + i
    expect (found is none) == in_port.any(it => 101 + it == day)
    if found is none { continue }
    plan = plan_on(day, book, lessons, 60 * hours)
    expect found == plan
    for choice in book.choices.filter(it => it.day == day) {
      told = plan.visits.map(visit => visit.string) + plan.missed + plan.unmet_choices()
      expect told.any(string => string.id == choice.string_id)
    }

    book.revise(plan.visits.map(visit => {
      var haul = Haul { day, crabs: 0 }
      if visit.shift is some(shift) { haul.afterward = :moved(shift.berth.spot) }
      Revision { string_id: visit.string.id, dropped: none, haul }
    }))

    // Whatever is now going to go past the limit, the family has been told.
    for lying in book.in_water() {
      if book.in_port.next_sailing(day) - lying.setting.day > limit + 1 {
        expect plan.is_long_stay or plan.missed.any(it => it.id == lying.id)
      }
    }
  }
}
