// A made-up family's last five weeks, for the first visit. The Deeps is far out and gets long
// soaks, so it looks richer than it is, and Mussel Bar is fishing out.
import random
import ./book { Boat, Book, PotString, SavedBook }
import ./curve { Curve }
import ./geometry { Outline, Spot }
import ./history { Day, Haul, History, Pots, Setting }
import ./sketch { Ground, Sketch }

const season_days = 36
const true_curve = Curve { half_days: 2.4 }

// `early` and `late` are the crabs in a full pot as the season began, and as it is now.
table Patch | title: Str | x: Int | y: Int | across: F64 | down: F64 | room: Int | early: F64
    | late: F64 {
  kelp   | "Kelp Edge"   | 400 | 215 | 135.0 | 88.0  | 4 | 8.0 | 10.0
  bar    | "Mussel Bar"  | 350 | 600 | 125.0 | 72.0  | 3 | 8.0 | 2.5
  gannet | "Gannet Rock" | 800 | 235 | 115.0 | 85.0  | 2 | 5.5 | 6.0
  wreck  | "Old Wreck"   | 590 | 560 | 78.0  | 66.0  | 1 | 7.0 | 7.0
  deeps  | "The Deeps"   | 835 | 570 | 125.0 | 105.0 | 3 | 7.5 | 7.5
}

fn Patch.full_pot(self, days_ago: Int) -> F64 {
  @late + (@early - @late) * F64(days_ago) / F64(season_days)
}

// `soaks` has the days between hauls, which repeat, counting back from the latest haul.
data Habit { name: Text, patch: Patch, spot: Spot, pots: Int, last_hauled: Int, soaks: List<Int> }

fn habit(
  name: Str,
  patch: Patch,
  x: Int,
  y: Int,
  pots: Int,
  last_hauled: Int,
  soaks: List<Int>,
) -> Habit {
  Habit { name, patch, spot: Spot { x, y }, pots, last_hauled, soaks }
}

fn habits() -> List<Habit> {
  [
    habit("Nan", :kelp, 325, 235, 20, 2, [2, 2, 1, 2]),
    habit("Biscuit", :kelp, 405, 255, 20, 0, [2, 4, 1]),
    habit("Puffin", :kelp, 480, 225, 18, 2, [2, 3, 2]),
    habit("Rusty", :bar, 295, 612, 20, 4, [3, 4]),
    habit("Old Tom", :bar, 405, 622, 16, 0, [2, 5]),
    habit("Maggie", :gannet, 755, 255, 20, 4, [2, 5]),
    habit("Skipper", :gannet, 850, 250, 15, 0, [4, 3]),
    habit("Lucky", :wreck, 590, 575, 12, 2, [4, 3]),
    habit("Big Blue", :deeps, 785, 590, 24, 6, [7]),
    habit("Far Out", :deeps, 890, 600, 24, 7, [7, 6, 8]),
  ]
}

pub fn example_book(today: Day) -> Book {
  var rng = random.new(7), strings = List<PotString>()
  for i, it in habits() {
    strings.push(PotString { id: 10 + i, name: it.name, history: fished(it, today, edit rng) })
  }

  Book.opened(SavedBook {
    is_example: true,
    boat: Boat {},
    sketch: example_sketch(),
    strings,
    next_id: 100,
  })
}

fn fished(string: Habit, today: Day, edit rng: random.Rng) -> History {
  var ages: List<Int> = [string.last_hauled]
  for soak in string.soaks.repeat(season_days) {
    if ages[0] + soak > season_days { break }
    ages.insert(0, ages[0] + soak)
  }

  var pots = string.pots, hauls = List<Haul>()
  for i in 1..ages.size {
    counted: Pots? = if rng.below(16) == 0 { pots - 1 } else { none }
    pots = counted else pots
    full_pot = string.patch.full_pot(ages[i])
    crabs = F64(pots) * full_pot * true_curve.fill(F64(ages[i - 1] - ages[i]))
      * (0.85 + 0.3 * rng.float())
    hauls.push(Haul { day: today - ages[i], crabs: crabs.to_int_clamped(0, 9999), counted })
  }

  first = Setting { day: today - ages[0], spot: string.spot, pots: string.pots }
  History.replay(first, hauls) catch _ { panic("the example's hauls are in order") }
}

fn example_sketch() -> Sketch {
  Sketch {
    harbor: Spot { x: 118, y: 420 },
    miles_across: 9,
    land: [
      mainland(),
      Outline.around(Spot { x: 625, y: 375 }, 78.0, 52.0),
      Outline.around(Spot { x: 905, y: 115 }, 24.0, 16.0),
    ],
    grounds: Patch.all.map(patch => Ground {
      id: 1 + Int(patch),
      name: patch.title,
      outline: Outline.around(Spot { x: patch.x, y: patch.y }, patch.across, patch.down),
      room: patch.room,
    }),
  }
}

fn mainland() -> Outline {
  var coast: List<(F64, F64)> = [
    (690.0, 0.0), (655.0, 62.0), (560.0, 48.0), (470.0, 88.0), (350.0, 66.0), (235.0, 112.0),
    (205.0, 200.0), (150.0, 262.0), (215.0, 318.0), (275.0, 362.0), (185.0, 378.0), (98.0, 385.0),
    (96.0, 455.0), (190.0, 478.0), (150.0, 560.0), (118.0, 640.0), (178.0, 705.0), (205.0, 760.0),
  ]
  for _ in 0..2 { coast = rounded(coast) }
  Outline { corners: (coast + [(0.0, 760.0), (0.0, 0.0)]).map(((x, y)) => Spot.nearest(x, y)) }
}

// Cuts each corner off a line, and keeps its ends.
fn rounded(line: [(F64, F64)]) -> List<(F64, F64)> {
  var cut: List<(F64, F64)> = [line[0]]
  for i in 1..line.size {
    ((x1, y1), (x2, y2)) = (line[i - 1], line[i])
    for share in [0.25, 0.75] { cut.push((x1 + (x2 - x1) * share, y1 + (y2 - y1) * share)) }
  }

  cut + [line[line.size - 1]]
}
