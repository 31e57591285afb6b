// The days that the boat stays in. All the rest are sailing days.
import json { Json }

// From 1 for Monday to 7 for Sunday.
pub type Weekday = Int where 1 <= it <= 7

// Day 0 was a Thursday.
pub fn weekday_of(day: Int) -> Weekday { (day.floor_mod(7) + 3) % 7 + 1 }

// `dates` has the days that have a choice of their own, which is true to stay in.
pub type InPort {
  pub readonly weekdays: Set<Weekday> = Set(),
  pub readonly dates: Map<Int, Bool> = Map(),
}
  // Some day of the week is left to sail on.
  claim any weekday in 1..=7 { not @weekdays.has(weekday) }

pub InPort is Json

pub fn InPort.new() -> InPort { InPort {} }

// A date's own choice outranks its weekday's, either way.
pub fn InPort.has(self, day: Int) -> Bool { @dates.get(day) else @weekdays.has(weekday_of(day)) }

pub fn InPort.mark(edit self, day: Int, stays_in: Bool) {
  claim @has(day) == stays_in and @dates.get(day) == stays_in
  claim every other: Int { other == day or @dates.get(other) == (old @dates).get(other) }
  claim @weekdays == old @weekdays

  @dates[day] = stays_in
}

// Returns false if that would leave no weekday to sail on.
pub fn InPort.choose(edit self, weekday: Weekday, stays_in: Bool) -> Bool {
  spec is_last = every other: Weekday { other == weekday or (old @weekdays).has(other) }
  claim result == not (stays_in and is_last)
  claim result or identical(self, old self)
  claim if result {
    every it: Weekday {
      @weekdays.has(it) == if it == weekday { stays_in } else { (old @weekdays).has(it) }
    }
  }

  claim @dates == old @dates

  if not stays_in {
    _ = @weekdays.swap_remove(weekday)
    return true
  }

  for other in 1..=7 {
    if other != weekday and not @weekdays.has(other) {
      _ = @weekdays.add(weekday)
      return true
    }
  }

  false
}

// The first sailing day after `day`.
pub fn InPort.next_sailing(self, day: Int) -> Int {
  claim result > day and not @has(result)
  claim every between: Int {
    if day < between < result { @has(between) }
  }

  claim terminates

  var next = day + 1
  while @has(next) {
    // Each day in port uses up a date's own choice, or comes nearer to a weekday that's free.
    decreases (@dates.keys().count(date => date >= next), @days_to_free_weekday(next))

    next += 1
  }

  next
}

spec fn InPort.days_to_free_weekday(self, day: Int) -> Int {
  free = [1, 2, 3, 4, 5, 6, 7].first_where(weekday => not @weekdays.has(weekday)) else 0
  (free - 4 - day).floor_mod(7)
}
