// Courses that keep off the land. A boat can turn at a mark just off each headland, and steers
// straight from one to the next. The land is all that's shown, so nothing here may depend on how
// many lines it took to draw, where they began or which way they ran.
import ./geometry { Outline, Spot, is_same_way, turn }

// How far a mark lies off its headland.
const offing = 12.0

// Where a headland's sides meet at under about 8°, their two headings add up to more than this.
const spit_sharpness = 1.995

// No edge on the sheet passes this close to a spot without touching it.
const hair = 0.0001

// Most lines pass nowhere near a given shore, which the box round it shows at once.
type Shore { outline: Outline, box: (Spot, Spot) }

fn Shore.holds_point(self, x: F64, y: F64) -> Bool {
  (low, high) = @box
  F64(low.x) <= x <= F64(high.x) and F64(low.y) <= y <= F64(high.y) and @outline.holds_point(x, y)
}

fn Shore.blocks(self, from: Spot, to: Spot) -> Bool {
  (low, high) = @box
  if max(from.x, to.x) < low.x or min(from.x, to.x) > high.x { return false }
  if max(from.y, to.y) < low.y or min(from.y, to.y) > high.y { return false }

  // A line that just touches a corner has to get the same answer from either end.
  if (from.x, from.y) < (to.x, to.y) {
    @outline.is_crossed(from, to)
  } else {
    @outline.is_crossed(to, from)
  }
}

// `gaps` has the distance between each two marks, which is infinite if there's land in the way.
pub type Waters { land: List<Shore>, marks: List<Spot>, gaps: List<List<F64>> }

pub fn Waters.new(land: [Outline]) -> Waters {
  shores = land.map(outline => Shore { outline, box: outline.bounds() })
  var waters = Waters { land: shores, marks: [], gaps: [] }

  // The marks' order decides between ways that are equally short.
  corners = Set.of(land.flat_map(outline => outline.corners)).keys().sorted_by(it => (it.y, it.x))
  waters.marks = corners
    .filter_map(corner => waters.headland_at(corner))
    .flat_map(headland => headland.marks())
    .filter(mark => waters.has_sea_room(mark))

  // A gap is the same from either end, so each is measured once.
  for from, mark in copy waters.marks {
    row = waters.gaps.map(earlier => earlier[from])
      + waters.marks[from..].map(to => waters.gap(mark, to))
    waters.gaps.push(row)
  }

  waters
}

// A direction, as a step of length one.
type Heading { east: F64, south: F64 }

type Headland { tip: Spot, seaward: Heading, is_spit: Bool }

// A corner is a headland if there's water more than half the way round it.
fn Waters.headland_at(self, tip: Spot) -> Headland? {
  ends = @coast_from(tip)
  one_side = heading(try outermost(tip, ends, 1), tip)
  other_side = heading(try outermost(tip, ends, -1), tip)

  // Both sides run toward the tip, so together they point past it.
  (east, south) = (one_side.east + other_side.east, one_side.south + other_side.south)
  sharpness = east.hypot(south)
  seaward = Heading { east: east / sharpness, south: south / sharpness }
  if @is_land_at(F64(tip.x) + hair * seaward.east, F64(tip.y) + hair * seaward.south) {
    return none
  }

  Headland { tip, seaward, is_spit: sharpness > spit_sharpness }
}

// Off a spit, a single mark could be rounded out of sight of either side, so each side has its own.
fn Headland.marks(self) -> List<Spot> {
  if @is_spit { [@mark(-1.0), @mark(1.0)] } else { [@mark(0.0)] }
}

// The spot that's straight out to sea, and then `to_port` to the left as seen from the tip.
fn Headland.mark(self, to_port: F64) -> Spot {
  Spot.nearest(
    F64(@tip.x) + offing * @seaward.east + to_port * @seaward.south,
    F64(@tip.y) + offing * @seaward.south - to_port * @seaward.east,
  )
}

// The end that has all the others within half a turn to one `side` of it, as seen from the corner.
fn outermost(corner: Spot, ends: [Spot], side: Int) -> Spot? {
  ends.first_where(a => ends.all(b => side * turn(corner, a, b) > 0 or is_same_way(corner, a, b)))
}

fn heading(from: Spot, to: Spot) -> Heading {
  length = from.distance_to(to)
  Heading { east: F64(to.x - from.x) / length, south: F64(to.y - from.y) / length }
}

fn Waters.coast_from(self, spot: Spot) -> List<Spot> {
  @land.flat_map(shore => shore.outline.leads_from(spot))
}

fn Waters.is_land_at(self, x: F64, y: F64) -> Bool { @land.any(shore => shore.holds_point(x, y)) }

fn Waters.is_land(self, spot: Spot) -> Bool { @is_land_at(F64(spot.x), F64(spot.y)) }

// A boat can turn or start here. The border won't do, since land may run off the sheet there.
fn Waters.has_sea_room(self, spot: Spot) -> Bool { not spot.is_on_border() and not @is_land(spot) }

fn Waters.gap(self, from: Spot, to: Spot) -> F64 {
  if @is_blocked(from, to) { F64.infinity() } else { from.distance_to(to) }
}

// Whether land is in the way of a straight run. This alone decides where a course may go.
fn Waters.is_blocked(self, from: Spot, to: Spot) -> Bool {
  @land.any(shore => shore.blocks(from, to)) or @is_coast_to_coast(from, to)
}

// A line between two spots on the coast itself can go over land without crossing an edge.
fn Waters.is_coast_to_coast(self, from: Spot, to: Spot) -> Bool {
  @is_land_at(F64(from.x + to.x) / 2.0, F64(from.y + to.y) / 2.0)
    and [from, to].all(end => not @coast_from(end).is_empty())
}

// A harbor is often drawn a little way inland. Its boats start from the nearest water.
fn Waters.afloat(self, spot: Spot) -> Spot {
  if not @is_land(spot) { return spot }
  for radius in 6..geometry.sheet_width by 6 {
    for degrees in 0..360 by 15 {
      angle = F64(degrees).to_radians()
      near = Spot.nearest(
        F64(spot.x) + F64(radius) * angle.cos(),
        F64(spot.y) + F64(radius) * angle.sin(),
      )
      if @has_sea_room(near) { return near }
    }
  }

  spot
}

// The shortest ways from one place to every mark. `previous` is the mark before, if there is one.
type Reach {
  spot: Spot,
  start: Spot,
  in_sight: List<F64>,
  distances: List<F64>,
  previous: List<Int?>,
}

// This is Dijkstra's method.
fn Waters.reach(self, spot: Spot) -> Reach {
  claim result.spot == spot

  start = @afloat(spot)
  in_sight = @marks.map(mark => @gap(start, mark))
  var distances = copy in_sight, previous = List<Int?>.filled(@marks.size, none)
  var waiting = List.filled_by(@marks.size, i => i)
  while waiting.find_min_by(mark => distances[mark]) is some(position) {
    nearest = waiting.swap_remove(position)
    for mark in waiting {
      distance = distances[nearest] + @gaps[nearest][mark]
      if distance < distances[mark] { (distances[mark], previous[mark]) = (distance, nearest) }
    }
  }

  Reach { spot, start, in_sight, distances, previous }
}

// The marks to pass on the way, or none if the land leaves no way through.
fn Waters.turns(self, from: Reach, to: Reach) -> List<Spot>? {
  if not @is_blocked(from.start, to.start) { return [] }
  totals = List.filled_by(@marks.size, mark => from.distances[mark] + to.in_sight[mark])
  var mark = totals.find_min_by(total => total) else return none
  if not totals[mark].is_finite() { return none }
  var passed: List<Spot> = [@marks[mark]]
  while from.previous[mark] is some(before) {
    passed.push(@marks[before])
    mark = before
  }

  passed.reversed()
}

// Where no way by water is found, the sketch may be missing a channel, so the course goes straight.
// `is_over_land` is for the warning about that.
pub data Course { spots: List<Spot>, length: F64, is_over_land: Bool = false }

fn Waters.course(self, from: Reach, to: Reach) -> Course {
  claim result.spots.first() == from.spot and result.spots.last() == to.spot

  var spots: List<Spot> = [from.spot]
  if from.spot == to.spot { return Course { spots, length: 0.0 } }
  turns = @turns(from, to)
  for spot in [from.start] + (turns else []) + [to.start, to.spot] {
    if spots.last() != spot { spots.push(spot) }
  }

  is_over_land = turns is none or (turns == some([]) and @slips_along_border(from.start, to.start))
  Course { spots, length: geometry.length_of(spots), is_over_land }
}

// This only sets off the warning, and changes no course. A run along the sheet's bottom or left
// border isn't blocked by land that runs off there, so it's tried again one step inside.
fn Waters.slips_along_border(self, from: Spot, to: Spot) -> Bool {
  if from.y == geometry.sheet_height and to.y == from.y {
    return @is_blocked(Spot { ..from, y: from.y - 1 }, Spot { ..to, y: to.y - 1 })
  }

  from.x == 0 and to.x == 0 and @is_blocked(Spot { ..from, x: 1 }, Spot { ..to, x: 1 })
}

pub spec fn are_courses_between(courses: [List<Course>], places: [Spot]) -> Bool {
  courses.size == places.size and every from, row in courses {
    row.size == places.size and every to, course in row {
      course.spots.first() == places[from] and course.spots.last() == places[to]
    }
  }
}

// The course from each of the places to each.
pub fn Waters.courses(self, places: [Spot]) -> List<List<Course>> {
  claim are_courses_between(result, places)

  reaches = places.map(spot => @reach(spot))
  reaches.map(from => reaches.map(to => @course(from, to)))
}
