// How days, times and counts are written on the page.
import locale
import time
import ./rules/history { Day }

pub fn date_of(day: Day) -> time.Date { time.Date.from_day_number(day) }

pub fn short_date(day: Day) -> Text { locale.date(date_of(day), :month_and_day) }

pub fn long_date(day: Day) -> Text { "{locale.date(date_of(day), :weekday)}, {short_date(day)}" }

pub fn days(count: Int) -> Text { count.with_noun("day", "days") }

pub fn pots(count: Int) -> Text { count.with_noun("pot", "pots") }

pub fn crabs(count: Int) -> Text { count.with_noun("crab", "crabs") }

pub fn strings(count: Int) -> Text { count.with_noun("string", "strings") }

pub fn percent(share: F64) -> Text { "{(100.0 * share).to_fixed(0)}%" }

pub fn duration(minutes: Int) -> Text {
  if minutes < 60 { return "{minutes} min" }
  if minutes % 60 == 0 { "{minutes / 60} h" } else { "{minutes / 60} h {minutes % 60} min" }
}

expect [0, 59, 60, 215].map(duration) == ["0 min", "59 min", "1 h", "3 h 35 min"]
