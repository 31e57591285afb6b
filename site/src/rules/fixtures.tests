// Small values that several files of tests share.
import ./book { Boat, Book, Catch, PotString, SavedBook }
import ./geometry { Outline, Spot }
import ./history { Haul, History, Setting, Soak }
import ./route { Job, Outlook, Stop }
import ./sketch { Ground, Sketch }

pub fn at(x: Int, y: Int) -> Spot { Spot { x, y } }

pub fn box(left: Int, top: Int, right: Int, bottom: Int) -> Outline {
  Outline { corners: [at(left, top), at(right, top), at(right, bottom), at(left, bottom)] }
}

// On so coarse a grid, edges often cross, touch and run along each other.
pub type Peg = Int where 0 <= it <= 4
pub type Scribble = List<(Peg, Peg)> where 3 <= it.size <= 8

// A hundred units are a mile. Reef is ground 1, and Sand is ground 2.
pub fn two_grounds() -> Sketch {
  Sketch {
    harbor: at(0, 100),
    grounds: [
      Ground { id: 1, name: "Reef", outline: box(50, 20, 350, 220) },
      Ground { id: 2, name: "Sand", outline: box(450, 20, 750, 220) },
    ],
  }
}

pub fn string(id: Int, name: Str, first: Setting, hauls: [Haul] = []) -> PotString {
  history = History.replay(first, hauls) catch _ { panic("{name}'s hauls can't have happened") }
  PotString { id, name, history }
}

pub fn book_of(strings: List<PotString>, sketch: Sketch = two_grounds()) -> Book {
  Book.opened(SavedBook { boat: Boat {}, sketch, strings, next_id: 100 })
}

pub fn caught(ground: Int?, day: Int, soak: Int, pots: Int, crabs: Int) -> Catch {
  setting = Setting { day: day - soak, spot: at(0, 0), pots }
  Catch { string_id: 1, string: "Red", ground, soak: Soak { setting, haul: Haul { day, crabs } } }
}

// A string for the planner, which is `east` and `south` minutes from a harbor at (0, 0).
pub data Site { east: i8, south: i8, soak: u8, minutes: u8 }

// One that takes half an hour to haul, on the line that runs east from the harbor.
pub fn site(east: i8, soak: u8) -> Site { Site { east, south: 0, soak, minutes: 30 } }

// The strings are numbered from 1, and are due after seven days. `berths` are places to move them
// to.
pub fn outlook_of(sites: [Site], minutes: Size, berths: [(Int, Int)] = []) -> Outlook {
  places = [(0, 0)] + sites.map(site => (Int(site.east), Int(site.south))) + berths
  Outlook {
    jobs: List.filled_by(sites.size, i => {
      Job { id: i + 1, place: i + 1, soak: sites[i].soak % 12, minutes: sites[i].minutes }
    }),
    legs: places.map(
      a => places.map(b => F64(a.0 - b.0).hypot(F64(a.1 - b.1)).ceil().to_int_clamped())
    ),
    due_soak: 7,
    minutes,
  }
}

pub fn ids(stops: [Stop]) -> List<Int> { stops.map(stop => stop.job.id) }

// Every order of some stops.
pub fn orders(stops: [Stop]) -> List<List<Stop>> {
  if stops.is_empty() { return [[]] }
  stops.flat_map(first => orders(stops.filter(it => it != first)).map(rest => [first] + rest))
}

// A book that's small enough to work out by hand, as of the day `today`. Every soak so far was two
// days, so the curve is the usual one, and a full pot holds 10 on Reef and 4 on Sand. The boat
// takes ten minutes a mile, and half an hour for twenty pots. The harbor and the strings are in a
// line.
//
//     string   miles out   pots   soak by tomorrow   crabs by then
//     Red      1, on Reef  20     4 days             150
//     Blue     2, on Reef  20     1 day              59
//     Green    5, on Sand  20     6 days             70
//     White    7, on Sand  10     8 days             38
pub fn small_book(today: Int) -> Book {
  var book = book_of([
    hauled_once(10, "Red", 100, today - 3, 20, 100),
    hauled_once(11, "Blue", 200, today, 20, 100),
    hauled_once(12, "Green", 500, today - 5, 20, 40),
    hauled_once(13, "White", 700, today - 7, 10, 20),
  ])
  book.boat.knots = 6
  book
}

fn hauled_once(id: Int, name: Str, x: Int, day: Int, pots: Int, crabs: Int) -> PotString {
  string(id, name, Setting { day: day - 2, spot: at(x, 100), pots }, [Haul { day, crabs }])
}

// Three years of forty strings, on a sketch with a dozen islands. About half are due by tomorrow.
pub fn large_book(today: Int) -> Book {
  var sketch = Sketch { ..two_grounds(), grounds: [] }, strings = List<PotString>()
  for i in 0..12 {
    (x, y) = (140 + 240 * (i % 4), 110 + 240 * (i / 4))
    outline = Outline.around(at(x, y), 90.0, 60.0)
    sketch.grounds.push(Ground { id: i + 50, name: "Ground {i}", outline, room: 6 })
    sketch.land.push(Outline.around(at(x + 60, y + 120), 60.0, 35.0))
  }

  for i in 0..40 {
    (patch, last) = (i % 12, today - i % 11)
    spot = at(100 + 240 * (patch % 4) + 2 * i, 110 + 240 * (patch / 4))
    hauls =
      List.filled_by(200, n => Haul { day: last - 5 * (199 - n), crabs: 20 + 6 * patch + n % 9 })
    strings.push(string(i + 1, "No. {i + 1}", Setting { day: last - 1000, spot, pots: 10 }, hauls))
  }

  book_of(strings, sketch: sketch)
}

// Red lies on Ledge, ground 3, which is eight miles long and under half a mile wide. It has given
// five times as much as Green has on Sand.
pub fn ledge_book(today: Int) -> Book {
  corners = [at(100, 400), at(320, 380), at(700, 385), at(900, 400), at(700, 425), at(320, 425)]
  var sketch = two_grounds()
  sketch.grounds.push(Ground { id: 3, name: "Ledge", outline: Outline { corners } })
  strings = [(10, "Red", at(400, 400), 200), (11, "Green", at(500, 100), 40)].map(
    ((id, name, spot, crabs)) => {
      hauls = [4, 2].map(ago => Haul { day: today - ago, crabs })
      string(id, name, Setting { day: today - 6, spot, pots: 20 }, hauls)
    }
  )

  book_of(strings, sketch: sketch)
}
