// How days, times, counts, the plan's reasons and refusals are written on the page.
import locale
import time
import ./rules/aftermath { Aftermath, Recount }
import ./rules/advice { Advice, Reason }
import ./rules/book { Boat, Refusal }
import ./rules/history { Day, Impossible }
import ./rules/in_port { Weekday }
import ./rules/sketch { Sketch }
import ./rules/survey { Forecast }

pub fn date_of(day: Day) -> time.Date { time.Date.from_day_number(day) }

pub fn short_date(day: Day) -> Text { locale.date(date_of(day), :month_and_day) }

pub fn long_date(day: Day) -> Text { "{locale.date(date_of(day), :weekday)}, {short_date(day)}" }

pub fn brief_date(day: Day) -> Text {
  "{locale.date(date_of(day), :short_weekday)}, {short_date(day)}"
}

// Day 4 was a Monday.
fn date_on(weekday: Weekday) -> time.Date { date_of(weekday + 3) }

pub fn weekday(number: Weekday) -> Text { locale.date(date_on(number), :weekday) }

pub fn short_weekday(number: Weekday) -> Text { locale.date(date_on(number), :short_weekday) }

pub fn days(count: Int) -> Text { count.with_noun("day", "days") }

pub fn pots(count: Int) -> Text { count.with_noun("pot", "pots") }

pub fn crabs(count: Int) -> Text {
  "{count.with_commas()} {if count == 1 { "crab" } else { "crabs" }}"
}

pub fn strings(count: Int) -> Text { count.with_noun("string", "strings") }

pub fn percent(share: F64) -> Text { "{(100.0 * share).to_fixed(0)}%" }

// The space before each dot doesn't break, so that no wrapped line starts with one.
pub fn dotted(parts: [Text]) -> Text { parts.join("\u{a0}· ") }

// The spaces on either side of a number don't break, as in "20 pots" or "Mar 4".
pub fn unbroken(text: Str) -> Text {
  var joined = "", follows_number = false
  for i, word in text.split(' ').list() {
    is_number = word.bytes.first() is some(first) and first.is_digit()
    if i > 0 {
      joined.add(if is_number or follows_number { "\u{a0}" } else { " " })
    }

    joined.add(word)
    follows_number = is_number
  }

  joined
}

pub fn duration(minutes: Int) -> Text {
  if minutes < 60 { return "{minutes} min" }
  if minutes % 60 == 0 { "{minutes / 60} h" } else { "{minutes / 60} h {minutes % 60} min" }
}

pub fn limit(string: Forecast, boat: Boat) -> Text {
  over = string.soak - boat.longest_soak
  if over > 0 { return "{days(over)} past the limit" }
  if over == 0 { "At the limit" } else { "Limit in {days(-over)}" }
}

pub fn why_due(string: Forecast, plan: Advice, boat: Boat) -> Text {
  if not string.is_under_limit(boat) { return limit(string, boat) }
  soak_by_then = string.soak + plan.next_sailing - plan.day
  "Can't wait: {days(soak_by_then)} by {brief_date(plan.next_sailing)}"
}

// What to call some due strings. None is said to be at the limit before it is.
pub fn due(listed: [Forecast], boat: Boat) -> Str {
  if listed.any(string => string.is_under_limit(boat)) { "Due" } else { "At the soak limit" }
}

pub table why_left(reason: Reason) -> Str {
  :still_filling    => "Still filling"
  :nothing_expected => "Nothing expected"
  :no_time          => "No time"
}

pub fn long_stay(next_sailing: Day) -> Text {
  "Even freshly set strings will be past the limit by the next sailing day, {brief_date(next_sailing)}. Think about bringing them ashore."
}

fn hauls_between(first: Day, last: Day) -> Text {
  if first == last { return "haul on {short_date(first)}" }
  "hauls from {short_date(first)} to {short_date(last)}"
}

fn recounted(recounts: [Recount], whose: Str, all_hauls: Str?) -> List<Text> {
  // A count of the family's own keeps a change from reaching the hauls after it.
  reaches_all = recounts.all(it => it.more_pots() != 0)
  var said = List<Text>()
  for alike in recounts.chunks_by(it => it.more_pots()) {
    more = alike[0].more_pots()
    if more == 0 {
      said.append(alike.map(it => "{whose} {other_losses(it)}"))
    } else {
      dated = hauls_between(alike[0].day(), alike[alike.size - 1].day())
      hauls = if reaches_all { all_hauls else dated } else { dated }
      change = "{more.abs()} {if more < 0 { "fewer" } else { "more" }}"
      said.push("{whose} {hauls} will have {change} than the book says now.")
    }
  }

  said
}

fn other_losses(recount: Recount) -> Text {
  (was, now) = (lost(recount.was.lost()), lost(recount.now.lost()))
  "haul on {short_date(recount.day())} will still have {pots(recount.now.pots())} up, with {now} lost instead of {was}."
}

fn lost(count: Int) -> Text {
  if count == 0 { "none" } else { "{count}" }
}

// What else a correction does to a string, which is "it" unless its name is given. Hauls go by
// their dates, unless they all get the same change of count and `all_hauls` has words for them.
pub fn aftermath(
  found: Aftermath,
  sketch: Sketch,
  all_hauls: Str?,
  name: Str? = none,
) -> List<Text> {
  (who, whose) = (name else "It", name.map(it => "{it}'s") else "Its")
  var said = recounted(found.recounts, whose, all_hauls)
  for (from, to), alike in found.recredits.group_by(it => (it.from, it.to)) {
    hauls = hauls_between(alike[0].day, alike[alike.size - 1].day)
    said.push(
      "{whose} {hauls} will count for {sketch.name_of(to)}, and not {sketch.name_of(from)}."
    )
  }

  match found.presence {
    :as_before => {}
    :back(setting) => said.push(
      "{who} will be back in the water, with {pots(setting.pots)} on {sketch.name_at(setting.spot)}."
    )
    :gone => said.push("{who} will be out of the water.")
  }

  said
}

pub fn refusal(reason: Refusal) -> Text {
  match reason {
    :no_name => "Give it a name."
    :name_taken(name) => "The name {name} is already in use."
    :name_retaken(name) => "That would put {name} back in the water, where another string has that name. Rename one of them first."
    :gone => "That's no longer in the book."
    :on_land => "That spot is on land."
    :in_future => "That day hasn't come yet."
    :no_hauls => "Give the catch of at least one string."
    :never_sails => "Leave at least one day of the week to sail on."
    :unfinished(string) => "Look at {string}'s line before you save."
    :impossible(string, why) => impossible(string, why)
  }
}

pub fn impossible(string: Str, why: Impossible) -> Text {
  haul = "{string}'s haul on {short_date(why.day)}"
  match why.fault {
    :not_in_water => "That would leave {haul} with no string in the water."
    :no_soak => "That would leave {haul} with no time to soak."
    :too_few_pots => "That would leave {haul} with fewer pots than came up."
    :catch_without_pots => "That would leave {haul} with a catch and no pots."
    :too_many_pots => "That would leave {haul} with over 999 pots."
  }
}

expect dotted(["Reef", "3 days"]) == "Reef\u{a0}· 3 days"
expect unbroken(" 8 days by Thu, Mar 4").replace("\u{a0}", "_") == "_8_days by Thu, Mar_4"
expect [0, 59, 60, 215].map(duration) == ["0 min", "59 min", "1 h", "3 h 35 min"]
