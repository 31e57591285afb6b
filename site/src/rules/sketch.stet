// The family's sketch of their waters: the harbor, the land and the named grounds.
import json { Json }
import ./geometry { Outline, Spot }

pub type Room = Int where 1 <= it <= 99, "A ground has room for 1 to 99 strings."
pub type Miles = Int where 1 <= it <= 200, "The sketch can be 1 to 200 miles across."

// `room` is how many strings the family would put on it at once.
pub data Ground is Json { key id: Int, name: Text, outline: Outline, room: Room = 3 }

pub data Sketch is Json {
  harbor: Spot = Spot { x: 120, y: 380 },
  miles_across: Miles = 10,
  land: List<Outline> = [],
  grounds: List<Ground> = [],
}

// The id of the ground that a spot is on, or none for open water. Where grounds overlap, the
// smallest has it, so that a patch can be marked out inside a larger ground.
pub fn Sketch.ground_at(self, spot: Spot) -> Int? {
  claim (result is none) == @grounds.all(ground => not ground.outline.holds(spot))
  claim if result is some(id) {
    any ground in @grounds {
      ground.id == id and ground.outline.holds(spot) and every other in @grounds {
        if other.outline.holds(spot) { ground.outline.area() <= other.outline.area() }
      }
    }
  }

  around = @around(spot)
  if around.size == 1 { return @grounds[around[0]].id }
  @grounds[try around.min_by(i => @grounds[i].outline.area())].id
}

// The positions of the grounds that hold a spot.
fn Sketch.around(self, spot: Spot) -> List<Int> {
  claim every i in result { 0 <= i < @grounds.size and @grounds[i].outline.holds(spot) }
  claim every i, ground in @grounds { result.has(i) == ground.outline.holds(spot) }

  var found = List<Int>()
  for i, ground in @grounds {
    if ground.outline.holds(spot) { found.push(i) }
  }

  found
}

// Measuring a ground is slow, so for many spots, each is measured just once.
pub fn Sketch.areas(self) -> List<Int> { @grounds.map(ground => ground.outline.area()) }

pub fn Sketch.measured_ground_at(self, spot: Spot, areas: [Int]) -> Int? {
  proved require areas == @areas()
  claim result == @ground_at(spot)

  @grounds[try @around(spot).min_by(i => areas[i])].id
}

pub fn Sketch.ground(self, id: Int) -> read Ground? {
  @grounds.first_where(ground => ground.id == id)
}

pub fn Sketch.name_of(self, ground: Int?) -> Text {
  @grounds.first_where(other => other.id == ground)?.name else "Open water"
}

pub fn Sketch.name_at(self, spot: Spot) -> Text { @name_of(@ground_at(spot)) }

pub fn Sketch.is_land(self, spot: Spot) -> Bool { @land.any(shore => shore.holds(spot)) }

// Rubs out whatever is on top at a spot. Land is drawn over the grounds.
pub fn Sketch.erase_at(edit self, spot: Spot) {
  if @land.find_last_where(shore => shore.holds(spot)) is some(at) {
    _ = @land.remove(at)
  } else {
    id = @ground_at(spot)
    @grounds.retain(ground => ground.id != id)
  }
}

pub fn Sketch.miles(self, length: F64) -> F64 {
  length * F64(@miles_across) / F64(geometry.sheet_width)
}

// Water that's narrower than this may be missed. Any that's as wide has a spot of the fine grid.
const least_width = 10.0
const fine_step = 7

// A spot in the water of a ground, well inside its edge and away from the spots that are `taken`.
pub fn Sketch.free_spot(self, ground: Ground, taken: [Spot]) -> Spot? {
  claim if result is some(spot) { @ground_at(spot) == ground.id and not @is_land(spot) }

  (low, high) = ground.outline.bounds()
  step = max(1, max(high.x - low.x, high.y - low.y) / 16)
  usual = @roomiest(ground, ground.outline.spots_inside(step), taken)
  if usual is some(spot) and not taken.has(spot) { return spot }

  // So few spots can miss most or all of a ground that's narrow, or largely covered.
  areas = @areas()
  water = ground.outline.spots_inside(fine_step)
    .filter(spot => not @is_land(spot) and @measured_ground_at(spot, areas) == ground.id)
  clear = water.filter(spot => taken.all(other => spot.distance_to(other) >= least_width))
  if not clear.is_empty() { return @roomiest(ground, clear, taken) }
  if usual is none { @roomiest(ground, water, taken) } else { usual }
}

fn Sketch.roomiest(self, ground: Ground, spots: [Spot], taken: [Spot]) -> Spot? {
  spots
    .map(spot => (spot, elbow_room(spot, ground.outline, taken)))
    .sorted_by(((_, room)) => -room)
    .map(((spot, _)) => spot)
    .first_where(spot => @ground_at(spot) == ground.id and not @is_land(spot))
}

// The edge counts for less than another string does, which spreads the strings over the ground.
fn elbow_room(spot: Spot, outline: Outline, taken: [Spot]) -> Int {
  var room = 3.0 * outline.distance_to_edge(spot)
  for other in taken { room = min(room, spot.distance_to(other)) }
  room.to_int_clamped()
}
