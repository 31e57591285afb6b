// Places and shapes on the sketch, which is a sheet of a fixed size with north at the top.
import json { Json }

pub const sheet_width = 1000
pub const sheet_height = 760

pub type Across = Int where 0 <= it <= sheet_width
pub type Down = Int where 0 <= it <= sheet_height
pub data Spot is Json { x: Across, y: Down }

// The spot on the sheet that's closest to a point, which may be past its edge.
pub fn Spot.nearest(x: F64, y: F64) -> Spot {
  Spot { x: x.round().to_int_clamped(0, sheet_width), y: y.round().to_int_clamped(0, sheet_height) }
}

pub fn Spot.distance_to(self, other: Spot) -> F64 {
  (dx, dy) = (other.x - @x, other.y - @y)
  F64(dx * dx + dy * dy).sqrt()
}

pub fn Spot.is_on_border(self) -> Bool {
  @x == 0 or @y == 0 or @x == sheet_width or @y == sheet_height
}

pub fn length_of(line: [Spot]) -> F64 {
  var length = 0.0
  for i in 1..line.size { length += line[i - 1].distance_to(line[i]) }
  length
}

// Twice the area of a triangle. Its sign says which side of the line from `a` to `b` has `spot`.
pub fn turn(a: Spot, b: Spot, spot: Spot) -> Int {
  (b.x - a.x) * (spot.y - a.y) - (b.y - a.y) * (spot.x - a.x)
}

// Whether `a` and `b` lie in just the same direction from `spot`.
pub fn is_same_way(spot: Spot, a: Spot, b: Spot) -> Bool {
  turn(spot, a, b) == 0 and (a.x - spot.x) * (b.x - spot.x) + (a.y - spot.y) * (b.y - spot.y) > 0
}

fn distance_to_edge(spot: Spot, a: Spot, b: Spot) -> F64 {
  if (spot.x - a.x) * (b.x - a.x) + (spot.y - a.y) * (b.y - a.y) <= 0 { return spot.distance_to(a) }
  if (spot.x - b.x) * (a.x - b.x) + (spot.y - b.y) * (a.y - b.y) <= 0 { return spot.distance_to(b) }
  F64(turn(a, b, spot).abs()) / a.distance_to(b)
}

// A closed shape. Its last corner is joined to its first.
pub data Outline is Json { corners: List<Spot> } where corners.size >= 3

pub fn Outline.corner_after(self, index: Size) -> Spot { @corners[(index + 1) % @corners.size] }

pub fn Outline.holds(self, spot: Spot) -> Bool { @holds_point(F64(spot.x), F64(spot.y)) }

// The point may lie between spots. This goes by the winding number, as SVG does, so that a loop
// which overlaps itself holds just what it's seen to.
pub fn Outline.holds_point(self, x: F64, y: F64) -> Bool {
  var winding = 0
  for i, a in @corners {
    b = @corner_after(i)
    if (F64(a.y) <= y) == (F64(b.y) <= y) { continue }
    side = F64(b.x - a.x) * (y - F64(a.y)) - F64(b.y - a.y) * (x - F64(a.x))
    if a.y < b.y and side > 0.0 { winding += 1 }
    if b.y < a.y and side < 0.0 { winding -= 1 }
  }

  winding != 0
}

// Where the shape's edge leads from a spot that's on it: the other ends of the sides that meet
// there, and both ends of any that passes through.
pub fn Outline.leads_from(self, spot: Spot) -> List<Spot> {
  var ends = List<Spot>()
  for i, a in @corners {
    b = @corner_after(i)
    if turn(a, b, spot) == 0 and not is_same_way(spot, a, b) { ends.extend([a, b]) }
  }

  ends.filter(end => end != spot)
}

// Whether the straight line between two spots crosses the shape's edge.
pub fn Outline.is_crossed(self, from: Spot, to: Spot) -> Bool {
  for i, a in @corners {
    b = @corner_after(i)
    straddles = (turn(from, to, a) > 0) != (turn(from, to, b) > 0)
    if straddles and turn(a, b, from) * turn(a, b, to) < 0 { return true }
  }

  false
}

// Where an edge passes the middle of a row of the sheet.
data Crossing { x: F64, goes_down: Bool }

// How much of the sheet a loop covers, counting each part once however often it's circled. It's
// added up a row at a time, which is exact except in a row where two edges cross.
pub fn Outline.area(self) -> Int {
  var rows = List<List<Crossing>>.filled(sheet_height, [])
  for i, a in @corners {
    b = @corner_after(i)
    goes_down = a.y < b.y
    (top, bottom) = if goes_down { (a, b) } else { (b, a) }
    for y in top.y..bottom.y {
      share = (F64(y - top.y) + 0.5) / F64(bottom.y - top.y)
      rows[y].push(Crossing { x: F64(top.x) + share * F64(bottom.x - top.x), goes_down })
    }
  }

  // A plain shape's area is a whole number of halves, so this clears the floats' error.
  (2.0 * rows.sum(row => covered_width(row))).round().to_int_clamped() / 2
}

fn covered_width(row: [Crossing]) -> F64 {
  var width = 0.0, winding = 0, last_x = 0.0
  for crossing in row.sorted_by(it => it.x) {
    if winding != 0 { width += crossing.x - last_x }
    if crossing.goes_down { winding += 1 } else { winding -= 1 }
    last_x = crossing.x
  }

  width
}

pub fn Outline.distance_to_edge(self, spot: Spot) -> F64 {
  var least = F64.infinity()
  for i, corner in @corners {
    least = min(least, distance_to_edge(spot, corner, @corner_after(i)))
  }

  least
}

// The top left and bottom right corners of the box round the shape.
pub fn Outline.bounds(self) -> (Spot, Spot) {
  var low = @corners[0], high = @corners[0]
  for corner in @corners {
    low = Spot { x: min(low.x, corner.x), y: min(low.y, corner.y) }
    high = Spot { x: max(high.x, corner.x), y: max(high.y, corner.y) }
  }

  (low, high)
}

// An even spread of spots inside the shape, `step` apart.
pub fn Outline.spots_inside(self, step: Int) -> List<Spot> {
  require step > 0

  (low, high) = @bounds()
  var spots = List<Spot>()
  for y in low.y..=high.y by step {
    for x in low.x..=high.x by step {
      if @holds(Spot { x, y }) { spots.push(Spot { x, y }) }
    }
  }

  spots
}

// A round shape that's a little uneven, as if drawn by hand.
pub fn Outline.around(center: Spot, across: F64, down: F64) -> Outline {
  Outline {
    corners: List.filled_by(36, i => {
      angle = F64(i * 10).to_radians()
      swell = 1.0
        + 0.07 * (3.0 * angle + F64(center.x)).sin()
        + 0.05 * (2.0 * angle + F64(center.y)).cos()
      Spot.nearest(
        F64(center.x) + across * swell * angle.cos(),
        F64(center.y) + down * swell * angle.sin(),
      )
    }),
  }
}

const least_area = 400

// Closes a stroke of the pen into a shape. It's none if the stroke surrounds next to nothing.
pub fn Outline.from_stroke(stroke: [Spot]) -> Outline? {
  corners = simplified(stroke)
  if corners.size < 3 { return none }
  outline = Outline { corners }
  if outline.area() < least_area { none } else { outline }
}

// Drops the spots that hardly change a line's shape, by Douglas and Peucker's method.
fn simplified(line: [Spot]) -> List<Spot> {
  if line.size < 3 { return line.list() }
  (first, last) = (line[0], line[line.size - 1])
  var farthest = 0, gap = 1.5
  for i in 1..line.size - 1 {
    distance = distance_to_edge(line[i], first, last)
    if distance > gap { (farthest, gap) = (i, distance) }
  }

  if farthest == 0 { return [first, last] }
  simplified(line[..farthest + 1]) + simplified(line[farthest..])[1..]
}
