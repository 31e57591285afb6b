// What should be in each string on the day of a trip, and where there's better ground to move to.
import ./book { Book, Lying }
import ./geometry { Spot }
import ./learning { Lessons, fair_soak }
import ./sketch { Ground }
import ./waters { Course, Waters }

// One haul can be luck, and an old one says little, so a move isn't advised on less than this.
const hauls_to_trust = 2
pub const days_to_trust = 21

// A move has to promise this many times the catch.
const worth_moving = 1.3

// `crabs` is none until the book has a haul to go by.
pub data Forecast {
  key id: Int,
  name: Text,
  spot: Spot,
  ground: Int?,
  pots: Int,
  soak: Int,
  fill: F64,
  crabs: Int?,
}

// A free place on a ground.
pub data Berth { ground: Int, spot: Spot }

// The string and the berth are positions in the survey's lists. `gain` is the crabs that the move
// should add to a soak of the usual length.
pub data Move { string: Size, berth: Size, gain: Int }

// The courses run between the harbor, the strings and the berths, numbered in that order.
pub data Survey {
  strings: List<Forecast>,
  berths: List<Berth>,
  moves: List<Move>,
  courses: List<List<Course>>,
}

pub fn survey(book: Book, lessons: Lessons, waters: Waters, day: Int) -> Survey {
  strings = forecasts(book, lessons, day)
  berths = book.sketch.grounds.flat_map(ground => berths_on(ground, book, lessons, strings, day))
  var moves = List<Move>()
  for i, string in strings {
    for j, berth in berths {
      gain = gain_from_moving(string, berth.ground, lessons, day) else continue
      moves.push(Move { string: i, berth: j, gain })
    }
  }

  places = [book.sketch.harbor] + strings.map(it => it.spot) + berths.map(it => it.spot)
  Survey { strings, berths, moves, courses: waters.courses(places) }
}

pub fn forecasts(book: Book, lessons: Lessons, day: Int) -> List<Forecast> {
  book.in_water().map(string => forecast(string, book, lessons, day))
}

fn forecast(string: Lying, book: Book, lessons: Lessons, day: Int) -> Forecast {
  (spot, pots) = (string.setting.spot, string.setting.pots)
  ground = book.sketch.ground_at(spot)
  soak = max(0, day - string.setting.day)
  fill = lessons.fit.curve.fill(F64(soak))
  crabs = lessons.full_pot(ground).map(full_pot => whole(F64(pots) * full_pot * fill))
  Forecast { id: string.id, name: string.name, spot, ground, pots, soak, fill, crabs }
}

fn whole(number: F64) -> Int { number.round().to_int_clamped() }

fn gain_from_moving(string: Forecast, to: Int, lessons: Lessons, day: Int) -> Int? {
  here = try lessons.grounds.get(try string.ground)
  there = try lessons.grounds.get(to)
  if min(here.hauls, there.hauls) < hauls_to_trust or day - there.last_day > days_to_trust {
    return none
  }

  if there.full_pot <= worth_moving * here.full_pot { return none }
  whole(
    F64(string.pots) * (there.full_pot - here.full_pot) * lessons.fit.curve.fill(F64(fair_soak))
  )
}

// As many berths as the ground has room for, and as there are strings that would do better there.
fn berths_on(
  ground: Ground,
  book: Book,
  lessons: Lessons,
  strings: [Forecast],
  day: Int,
) -> List<Berth> {
  room = ground.room - strings.count(string => string.ground == ground.id)
  wanted = strings.count(string => gain_from_moving(string, ground.id, lessons, day) is not none)
  var taken = strings.map(string => string.spot), berths = List<Berth>()
  while berths.size < min(room, wanted) {
    spot = book.sketch.free_spot(ground, taken) else break
    taken.push(spot)
    berths.push(Berth { ground: ground.id, spot })
  }

  berths
}
