import ./fixtures { at, box, two_grounds }

test "a spot is on the ground round it, or in open water" {
  sketch = two_grounds()
  expect [at(100, 100), at(400, 100), at(500, 100)].map(spot => sketch.name_at(spot))
    == ["Reef", "Open water", "Sand"]
}

test "a patch inside a ground has its own spots" {
  var sketch = two_grounds()
  sketch.grounds.push(Ground { id: 3, name: "Wreck", outline: box(80, 80, 120, 120) })
  expect sketch.name_at(at(100, 100)) == "Wreck"
  expect sketch.name_at(at(200, 100)) == "Reef"
}

test "a free spot keeps clear of other strings" {
  sketch = two_grounds()
  middle = sketch.free_spot(sketch.grounds[0], []) else panic("Reef is empty")
  next = sketch.free_spot(sketch.grounds[0], [middle]) else panic("Reef has room")
  expect next.distance_to(middle) > 80.0
}

test "a ground that's under land has no free spot" {
  sketch = Sketch { ..two_grounds(), land: [box(0, 0, 400, 400)] }
  expect sketch.free_spot(sketch.grounds[0], []) is none
}
