// What should be in each string on the day of a trip, and where there's better ground to move to.
import ./book { Boat, Fleet, Lying }
import ./geometry { Spot }
import ./learning { Lessons, days_to_trust, fair_soak }
import ./sketch { Ground }
import ./waters { Course, Waters, are_courses_between }

// One haul can be luck, and an old one says little, so a move isn't advised on less than this.
const hauls_to_trust = 2

// A move has to promise this many times the catch.
const worth_moving = 1.3

// `crabs` is none until the book has a haul to go by.
pub data Forecast {
  key id: Int,
  name: Text,
  spot: Spot,
  ground: Int?,
  pots: Int,
  soak: Int,
  fill: F64,
  crabs: Int?,
}

pub fn Forecast.is_under_limit(self, boat: Boat) -> Bool { @soak < boat.longest_soak }

// A free place on a ground.
pub data Berth { ground: Int, spot: Spot }

// The string and the berth are positions in the survey's lists. `gain` is the crabs that the move
// should add to a soak of the usual length.
pub data Move { string: Size, berth: Size, gain: Int }

// The courses run between the harbor, the strings and the berths, numbered in that order.
pub type Survey {
  pub readonly day: Int,
  pub readonly strings: List<Forecast>,
  pub readonly berths: List<Berth>,
  pub readonly moves: List<Move>,
  pub readonly courses: List<List<Course>>,
}
  claim @strings.all_distinct(string => string.id)
  claim @berths.all_distinct(berth => berth.spot)
  claim every move in @moves { move.string < @strings.size and move.berth < @berths.size }

// It's this string, where it lies and with the pots that it has, and its soak is counted to `day`.
pub spec fn Forecast.is_of(self, string: Lying, day: Int) -> Bool {
  @id == string.id
    and @name == string.name
    and @spot == string.setting.spot
    and @pots == string.setting.pots
    and @soak == if day > string.setting.day { day - string.setting.day } else { 0 }
}

// Each ground's last two hauls were within three weeks of each other. The new one is over 30%
// richer and was hauled in the last three weeks, and the old one no more than three weeks before
// it.
pub spec fn is_worth_a_move(lessons: Lessons, from: Int?, to: Int, day: Int) -> Bool {
  id = from else return false
  here = lessons.grounds.get(id) else return false
  there = lessons.grounds.get(to) else return false
  here.close_hauls >= 2
    and there.close_hauls >= 2
    and there.last_day >= day - 21
    and here.last_day >= there.last_day - 21
    and there.full_pot > 1.3 * here.full_pot
}

// A berth is in the water of its ground, and no string lies there.
pub spec fn Berth.is_free(self, fleet: Fleet, strings: [Forecast]) -> Bool {
  fleet.sketch.ground_at(@spot) == @ground
    and not fleet.sketch.is_land(@spot)
    and strings.all(string => string.spot != @spot)
}

// The ground would be within its room if all these berths were taken, unless it's over it already.
pub spec fn has_room(ground: Ground, strings: [Forecast], berths: [Berth]) -> Bool {
  berths.count(berth => berth.ground == ground.id)
    <= max(0, ground.room - strings.count(string => string.ground == ground.id))
}

pub fn survey(fleet: Fleet, lessons: Lessons, waters: Waters, day: Int) -> Survey {
  claim result.day == day and result.strings.size == fleet.strings.size
  claim every i, string in fleet.strings { result.strings[i].is_of(string, day) }
  claim every string in result.strings { string.ground == fleet.sketch.ground_at(string.spot) }
  claim every berth in result.berths { berth.is_free(fleet, result.strings) }
  claim every ground in fleet.sketch.grounds { has_room(ground, result.strings, result.berths) }
  claim every move in result.moves {
    is_worth_a_move(
      lessons,
      result.strings[move.string].ground,
      result.berths[move.berth].ground,
      day,
    )
  }

  claim are_courses_between(
    result.courses,
    [fleet.sketch.harbor] + result.strings.map(it => it.spot) + result.berths.map(it => it.spot),
  )

  strings = forecasts(fleet, lessons, day)
  berths = all_berths(fleet, lessons, strings, day)
  var moves = List<Move>()
  for i, string in strings {
    for j, berth in berths {
      gain = gain_from_moving(string, berth.ground, lessons, day) else continue
      moves.push(Move { string: i, berth: j, gain })
    }
  }

  places = [fleet.sketch.harbor] + strings.map(it => it.spot) + berths.map(it => it.spot)
  Survey { day, strings, berths, moves, courses: waters.courses(places) }
}

pub fn forecasts(fleet: Fleet, lessons: Lessons, day: Int) -> List<Forecast> {
  claim result.size == fleet.strings.size
  claim every i, string in fleet.strings { result[i].is_of(string, day) }
  claim every string in result { string.ground == fleet.sketch.ground_at(string.spot) }

  fleet.strings.map(string => forecast(string, fleet, lessons, day))
}

fn forecast(string: Lying, fleet: Fleet, lessons: Lessons, day: Int) -> Forecast {
  claim result.is_of(string, day) and result.ground == fleet.sketch.ground_at(result.spot)

  (spot, pots) = (string.setting.spot, string.setting.pots)
  ground = fleet.sketch.ground_at(spot)
  soak = max(0, day - string.setting.day)
  fill = lessons.fit.curve.fill(F64(soak))
  crabs = lessons.full_pot(ground, day).map(full_pot => whole(F64(pots) * full_pot * fill))
  Forecast { id: string.id, name: string.name, spot, ground, pots, soak, fill, crabs }
}

fn whole(number: F64) -> Int { number.round().to_int_clamped() }

fn gain_from_moving(string: Forecast, to: Int, lessons: Lessons, day: Int) -> Int? {
  claim (result is not none) == is_worth_a_move(lessons, string.ground, to, day)

  here = try lessons.grounds.get(try string.ground)
  there = try lessons.grounds.get(to)
  if min(here.close_hauls, there.close_hauls) < hauls_to_trust { return none }
  if max(day - there.last_day, there.last_day - here.last_day) > days_to_trust { return none }
  if not (there.full_pot > worth_moving * here.full_pot) { return none }
  whole(
    F64(string.pots) * (there.full_pot - here.full_pot) * lessons.fit.curve.fill(F64(fair_soak))
  )
}

fn all_berths(fleet: Fleet, lessons: Lessons, strings: [Forecast], day: Int) -> List<Berth> {
  claim result.all_distinct(berth => berth.spot)
  claim every berth in result { berth.is_free(fleet, strings) }
  claim every ground in fleet.sketch.grounds { has_room(ground, strings, result) }

  var berths = List<Berth>()
  for done, ground in fleet.sketch.grounds {
    invariant every berth in berths {
      berth.is_free(fleet, strings)
        and fleet.sketch.grounds[..done].any(it => it.id == berth.ground)
    }

    berths.append(berths_on(ground, fleet, lessons, strings, day))
  }

  berths
}

// As many berths as the ground has room for, and as there are strings that would do better there.
fn berths_on(
  ground: Ground,
  fleet: Fleet,
  lessons: Lessons,
  strings: [Forecast],
  day: Int,
) -> List<Berth> {
  claim result.all_distinct(berth => berth.spot)
  claim every berth in result { berth.ground == ground.id and berth.is_free(fleet, strings) }
  claim has_room(ground, strings, result)

  room = ground.room - strings.count(string => string.ground == ground.id)
  wanted = strings.count(string => gain_from_moving(string, ground.id, lessons, day) is not none)
  var taken = strings.map(string => string.spot), berths = List<Berth>()
  while berths.size < min(room, wanted) {
    spot = fleet.sketch.free_spot(ground, taken) else break
    if taken.has(spot) { break }
    taken.push(spot)
    berths.push(Berth { ground: ground.id, spot })
  }

  berths
}
