// Small values that several files of tests share.
import ./book { Boat, Book, Catch, PotString }
import ./geometry { Outline, Spot }
import ./history { Haul, History, Setting, Soak }
import ./route { Job, Outlook, Stop }
import ./sketch { Ground, Sketch }

pub fn at(x: Int, y: Int) -> Spot { Spot { x, y } }

pub fn box(left: Int, top: Int, right: Int, bottom: Int) -> Outline {
  Outline { corners: [at(left, top), at(right, top), at(right, bottom), at(left, bottom)] }
}

// A hundred units are a mile. Reef is ground 1, and Sand is ground 2.
pub fn two_grounds() -> Sketch {
  Sketch {
    harbor: at(0, 100),
    grounds: [
      Ground { id: 1, name: "Reef", outline: box(50, 20, 350, 220) },
      Ground { id: 2, name: "Sand", outline: box(450, 20, 750, 220) },
    ],
  }
}

pub fn string(id: Int, name: Str, first: Setting, hauls: [Haul] = []) -> PotString {
  history = History.replay(first, hauls) catch _ { panic("{name}'s hauls can't have happened") }
  PotString { id, name, history }
}

pub fn book_of(strings: List<PotString>) -> Book {
  Book { boat: Boat {}, sketch: two_grounds(), strings, next_id: 100 }
}

pub fn caught(ground: Int?, day: Int, soak: Int, pots: Int, crabs: Int) -> Catch {
  setting = Setting { day: day - soak, spot: at(0, 0), pots }
  Catch { string_id: 1, string: "Red", ground, soak: Soak { setting, haul: Haul { day, crabs } } }
}

// A string for the planner, which is `east` and `south` minutes from a harbor at (0, 0).
pub data Site { east: i8, south: i8, soak: u8, minutes: u8 }

// The strings are numbered from 1, and are due after seven days. `berths` are places to move them
// to.
pub fn outlook_of(sites: [Site], minutes: Size, berths: [(Int, Int)] = []) -> Outlook {
  places = [(0, 0)] + sites.map(site => (Int(site.east), Int(site.south))) + berths
  Outlook {
    jobs: List.filled_by(sites.size, i => {
      Job { id: i + 1, place: i + 1, soak: sites[i].soak % 12, minutes: sites[i].minutes }
    }),
    legs: places.map(
      a => places.map(b => F64(a.0 - b.0).hypot(F64(a.1 - b.1)).ceil().to_int_clamped())
    ),
    longest_soak: 7,
    minutes,
  }
}

pub fn ids(stops: [Stop]) -> List<Int> { stops.map(stop => stop.job.id) }

// Every order of some stops.
pub fn orders(stops: [Stop]) -> List<List<Stop>> {
  if stops.is_empty() { return [[]] }
  stops.flat_map(first => orders(stops.filter(it => it != first)).map(rest => [first] + rest))
}
