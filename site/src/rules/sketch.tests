import ./fixtures { at, box, two_grounds }

test "a spot is on the ground round it, or in open water" {
  sketch = two_grounds()
  expect [at(100, 100), at(400, 100), at(500, 100)].map(spot => sketch.name_at(spot))
    == ["Reef", "Open water", "Sand"]
}

test "a patch inside a ground has its own spots" {
  var sketch = two_grounds()
  sketch.grounds.push(Ground { id: 3, name: "Wreck", outline: box(80, 80, 120, 120) })
  expect sketch.name_at(at(100, 100)) == "Wreck"
  expect sketch.name_at(at(200, 100)) == "Reef"
}

test "a free spot keeps clear of other strings" {
  sketch = two_grounds()
  middle = sketch.free_spot(sketch.grounds[0], []) else panic("Reef is empty")
  next = sketch.free_spot(sketch.grounds[0], [middle]) else panic("Reef has room")
  expect next.distance_to(middle) > 80.0
}

test "a ground that's under land has no free spot" {
  sketch = Sketch { ..two_grounds(), land: [box(0, 0, 400, 400)] }
  expect sketch.free_spot(sketch.grounds[0], []) is none
}

// Three strings in turn each get a spot of their own in the ground's water.
fn expect_room(sketch: Sketch, ground: Ground) {
  var taken = List<Spot>()
  for _ in 0..3 {
    spot = sketch.free_spot(ground, taken) else panic("the ground has water of its own")
    expect sketch.ground_at(spot) == ground.id and not sketch.is_land(spot) and not taken.has(spot)
    taken.push(spot)
  }
}

type InsetX = Int where 10 <= it <= 990
type InsetY = Int where 10 <= it <= 750

test "a ground that's a hundredth of the sketch wide has free spots, whichever way it runs" (
  one_end: (InsetX, InsetY),
  other_end: (InsetX, InsetY),
) {
  (a, b) = (at(one_end.0, one_end.1), at(other_end.0, other_end.1))
  length = a.distance_to(b)
  if length < 80.0 { return }

  // Each side is a little over five away, since its corners are rounded.
  (east, south) = (5.7 * F64(b.y - a.y) / length, 5.7 * F64(a.x - b.x) / length)
  corners = [(a, 1.0), (b, 1.0), (b, -1.0), (a, -1.0)].map(
    ((end, side)) => Spot.nearest(F64(end.x) + side * east, F64(end.y) + side * south)
  )
  ground = Ground { id: 1, name: "Ledge", outline: Outline { corners } }
  expect_room(Sketch { grounds: [ground] }, ground)
}

type PoolX = Int where 1 <= it <= 919
type PoolY = Int where 1 <= it <= 749

test "a ground has free spots wherever land or other grounds leave it a strip of water" (
  x: PoolX,
  y: PoolY,
  is_under_land: Bool,
) {
  covers = [
    box(0, 0, 1000, y),
    box(0, y + 10, 1000, 760),
    box(0, 0, x, 760),
    box(x + 80, 0, 1000, 760),
  ]
  ground = Ground { id: 9, name: "Bank", outline: box(0, 0, 1000, 760) }
  patches = List.filled_by(4, i => Ground { id: i, name: "Patch {i}", outline: covers[i] })
  sketch = if is_under_land {
    Sketch { grounds: [ground], land: covers.list() }
  } else {
    Sketch { grounds: patches + [ground] }
  }

  expect_room(sketch, ground)
}
