// The family's sketch of their waters: the harbor, the land and the named grounds.
import json { Json }
import ./geometry { Outline, Spot }

pub type Room = Int where 1 <= it <= 99, "A ground has room for 1 to 99 strings."
pub type Miles = Int where 1 <= it <= 200, "The sketch can be 1 to 200 miles across."

// `room` is how many strings the family would put on it at once.
pub data Ground is Json { key id: Int, name: Text, outline: Outline, room: Room = 3 }

pub data Sketch is Json {
  harbor: Spot = Spot { x: 120, y: 380 },
  miles_across: Miles = 10,
  land: List<Outline> = [],
  grounds: List<Ground> = [],
}

// The id of the ground that a spot is on, or none for open water. Where grounds overlap, the
// smallest has it, so that a patch can be marked out inside a larger ground.
pub fn Sketch.ground_at(self, spot: Spot) -> Int? {
  claim (result is none) == @grounds.all(ground => not ground.outline.holds(spot))
  claim if result is some(id) {
    any ground in @grounds {
      ground.id == id and ground.outline.holds(spot) and every other in @grounds {
        if other.outline.holds(spot) { ground.outline.area() <= other.outline.area() }
      }
    }
  }

  around = @around(spot)
  if around.size == 1 { return @grounds[around[0]].id }
  @grounds[try around.min_by(i => @grounds[i].outline.area())].id
}

// The positions of the grounds that hold a spot.
fn Sketch.around(self, spot: Spot) -> List<Int> {
  claim every i in result { 0 <= i < @grounds.size and @grounds[i].outline.holds(spot) }
  claim every i, ground in @grounds { result.has(i) == ground.outline.holds(spot) }

  var found = List<Int>()
  for i, ground in @grounds {
    if ground.outline.holds(spot) { found.push(i) }
  }

  found
}

// Measuring a ground is slow, so for many spots, each is measured just once.
pub fn Sketch.areas(self) -> List<Int> { @grounds.map(ground => ground.outline.area()) }

pub fn Sketch.measured_ground_at(self, spot: Spot, areas: [Int]) -> Int? {
  proved require areas == @areas()
  claim result == @ground_at(spot)

  @grounds[try @around(spot).min_by(i => areas[i])].id
}

pub fn Sketch.ground(self, id: Int) -> read Ground? {
  @grounds.first_where(ground => ground.id == id)
}

pub fn Sketch.name_of(self, ground: Int?) -> Text {
  @grounds.first_where(other => other.id == ground)?.name else "Open water"
}

pub fn Sketch.name_at(self, spot: Spot) -> Text { @name_of(@ground_at(spot)) }

pub fn Sketch.is_land(self, spot: Spot) -> Bool { @land.any(shore => shore.holds(spot)) }

// Rubs out whatever is on top at a spot. Land is drawn over the grounds.
pub fn Sketch.erase_at(edit self, spot: Spot) {
  if @land.find_last_where(shore => shore.holds(spot)) is some(at) {
    _ = @land.remove(at)
  } else {
    id = @ground_at(spot)
    @grounds.retain(ground => ground.id != id)
  }
}

pub fn Sketch.miles(self, length: F64) -> F64 {
  length * F64(@miles_across) / F64(geometry.sheet_width)
}

// The coarse grid has this many steps along a ground's longer side.
const coarse_steps = 16

// Water that's narrower than this may be missed, and so may any that's this close to a string.
const least_width = 10.0

// A circle always holds a spot of a grid whose diagonals are no longer than it's wide.
const fine_step = (least_width / F64(2).sqrt()).floor().to_int_clamped()

// A spot in the water of a ground, well inside its edge and away from the spots that are `taken`.
// It's none if no water of the ground's own is found.
pub fn Sketch.free_spot(self, ground: Ground, taken: [Spot]) -> Spot? {
  claim if result is some(spot) { @ground_at(spot) == ground.id and not @is_land(spot) }

  // Most grounds have a free spot on the coarse grid, which is quick to search.
  coarse = @roomiest(ground, coarse_grid(ground.outline), taken)
  if coarse is some(spot) and not taken.has(spot) { return spot }

  // One that's narrow, or largely covered, needs the fine grid.
  water = @own_water(ground)
  clear = water.filter(spot => taken.all(other => spot.distance_to(other) >= least_width))
  if @roomiest(ground, clear, taken) is some(spot) { return spot }

  // One that's crowded gives the best that there is, even if a string lies there already.
  if coarse is none { @roomiest(ground, water, taken) } else { coarse }
}

fn coarse_grid(outline: Outline) -> List<Spot> {
  (low, high) = outline.bounds()
  outline.spots_inside(max(1, max(high.x - low.x, high.y - low.y) / coarse_steps))
}

// The spots of the fine grid that neither land nor a smaller ground takes from this one.
fn Sketch.own_water(self, ground: Ground) -> List<Spot> {
  areas = @areas()
  ground.outline.spots_inside(fine_step)
    .filter(spot => not @is_land(spot) and @measured_ground_at(spot, areas) == ground.id)
}

// Of the `spots` that are in the ground's own water, the one with the most room round it.
fn Sketch.roomiest(self, ground: Ground, spots: [Spot], taken: [Spot]) -> Spot? {
  spots
    .map(spot => (spot, elbow_room(spot, ground.outline, taken)))
    .sorted_by(((_, room)) => -room)
    .map(((spot, _)) => spot)
    .first_where(spot => @ground_at(spot) == ground.id and not @is_land(spot))
}

// The edge counts for less than another string does, which spreads the strings over the ground.
fn elbow_room(spot: Spot, outline: Outline, taken: [Spot]) -> Int {
  var room = 3.0 * outline.distance_to_edge(spot)
  for other in taken { room = min(room, spot.distance_to(other)) }
  room.to_int_clamped()
}
