// The rules as they hold from end to end, when a book is surveyed and then advised on.
part of advice

// It was set before the trip's day, and would be past the limit by the next sailing day.
spec fn is_due(setting: Setting, day: Int, next_sailing: Int, boat: Boat) -> Bool {
  setting.day < day and next_sailing - setting.day > boat.longest_soak
}

// From the book to the advice: a string in the water is hauled, or named if it's due, or else left.
// A string that's out of the water is none of those.
pub proof fn every_string_is_accounted_for(
  book: Book,
  lessons: Lessons,
  waters: Waters,
  day: Int,
  minutes: Size,
) {
  claim if survey.survey(book.fleet(), lessons, waters, day) returns found
      and advise(book.fleet(), found, minutes) returns advice {
    every string in book.strings {
      if string.history.now() is some(setting) {
        advice.names(string.id)
            == (is_due(setting, day, advice.next_sailing, book.boat)
              and not advice.hauls(string.id))
          and advice.leaves(string.id)
            == (not is_due(setting, day, advice.next_sailing, book.boat)
              and not advice.hauls(string.id))
      } else {
        not (advice.hauls(string.id) or advice.names(string.id) or advice.leaves(string.id))
      }
    }
  }

  claim if survey.survey(book.fleet(), lessons, waters, day) returns found
      and advise(book.fleet(), found, minutes) returns advice {
    every visit in advice.visits {
      any string in book.in_water() { visit.string.is_of(string, day) }
    }
  }

  if survey.survey(book.fleet(), lessons, waters, day) returns found {
    prove every it in found.strings {
      any string in book.in_water() { it.is_of(string, day) }
    }

    prove every string in book.strings {
      if string.history.now() is some(setting) {
        any it in found.strings { it.id == string.id and it.soak == max(0, day - setting.day) }
      } else {
        every it in found.strings { it.id != string.id }
      }
    }
  }
}

// No string goes past the limit before the boat is next out without the family being told.
pub proof fn none_goes_past_the_limit_unsaid(
  book: Book,
  lessons: Lessons,
  waters: Waters,
  day: Int,
  minutes: Size,
) {
  claim if survey.survey(book.fleet(), lessons, waters, day) returns found
      and advise(book.fleet(), found, minutes) returns advice {
    every string in book.strings {
      if string.history.now() is some(setting)
          and book.in_port.next_sailing(day) - setting.day > book.boat.longest_soak {
        advice.hauls(string.id) or advice.names(string.id) or advice.is_long_stay
      }
    }
  }

  every_string_is_accounted_for(book, lessons, waters, day, minutes)
}

// A chosen string that's still to be hauled is never passed over without a word, and never keeps
// the boat out past its hours.
pub proof fn no_choice_is_lost(
  book: Book,
  lessons: Lessons,
  waters: Waters,
  day: Int,
  minutes: Size,
) {
  claim if survey.survey(book.fleet(), lessons, waters, day) returns found
      and advise(book.fleet(), found, minutes) returns advice {
    advice.minutes <= minutes and every string in book.strings {
      if book.choices.has(Choice { day, string_id: string.id })
          and string.history.now() is some(setting)
          and setting.day < day {
        advice.chosen.has(string.id)
          and (advice.hauls(string.id)
            or advice.names(string.id)
            or advice.left.any(it => it.string.id == string.id and it.reason == :no_time))
      }
    }
  }

  if survey.survey(book.fleet(), lessons, waters, day) returns found {
    prove every string in book.strings {
      if string.history.now() is some(setting) {
        any it in found.strings { it.id == string.id and it.soak == max(0, day - setting.day) }
      }
    }
  }
}

// With no days in port, a string is due from the day that its soak reaches the limit.
pub proof fn due_at_the_limit_if_never_in_port(fleet: Fleet, found: Survey, minutes: Size) {
  require fleet.in_port.weekdays.is_empty() and fleet.in_port.dates.is_empty()
  claim if outlook_for(fleet, found, minutes) returns asked {
    asked.due_soak == fleet.boat.longest_soak
  }

  if found.day < Int.max_value() { prove not fleet.in_port.has(found.day + 1) }
}

// A string is moved only to a free spot on better ground, and never to a ground that would then be
// over its room.
pub proof fn moves_are_sound(
  book: Book,
  lessons: Lessons,
  waters: Waters,
  day: Int,
  minutes: Size,
) {
  claim if survey.survey(book.fleet(), lessons, waters, day) returns found
      and advise(book.fleet(), found, minutes) returns advice {
    every visit in advice.visits {
      if visit.shift is some(shift) {
        shift.berth.is_free(book.fleet(), found.strings)
          and is_worth_a_move(lessons, visit.string.ground, shift.berth.ground, day)
      }
    }
  }

  claim if survey.survey(book.fleet(), lessons, waters, day) returns found
      and advise(book.fleet(), found, minutes) returns advice {
    every ground in book.sketch.grounds {
      advice.visits.count(visit => visit.shift?.berth.ground == ground.id)
        <= max(0, ground.room - found.strings.count(string => string.ground == ground.id))
    }
  }

  if survey.survey(book.fleet(), lessons, waters, day) returns found
      and advise(book.fleet(), found, minutes) returns advice {
    prove every ground in book.sketch.grounds {
      advice.visits.count(visit => visit.shift?.berth.ground == ground.id)
        <= found.berths.count(berth => berth.ground == ground.id)
    } by {
      no_more_moves_than_berths(advice.visits, found.berths, ground.id)
    }
  }
}

proof fn no_more_moves_than_berths(visits: [Visit], berths: [Berth], ground: Int) {
  require shift_apart(visits)
  require every visit in visits {
    if visit.shift is some(shift) { berths.has(shift.berth) }
  }

  claim visits.count(visit => visit.shift?.berth.ground == ground)
    <= berths.count(berth => berth.ground == ground)

  if visits.last() is some(last) {
    spec earlier = visits[..visits.size - 1]
    if last.shift is some(shift) and berths.find(shift.berth) is some(at) {
      no_more_moves_than_berths(earlier, berths.without(at), ground)
    } else {
      no_more_moves_than_berths(earlier, berths, ground)
    }
  }
}
