import ./fixtures { at, box }

fn course(land: [Outline], from: Spot, to: Spot) -> Course {
  Waters(land).courses([from, to])[0][1]
}

test "a course in open water is straight" {
  expect course([], at(0, 0), at(300, 400))
    == Course { spots: [at(0, 0), at(300, 400)], length: 500.0 }
}

test "a course goes round the nearer end of an island" {
  found = course([box(200, 100, 300, 600)], at(100, 200), at(400, 200))
  expect found.spots == [at(100, 200), at(192, 92), at(308, 92), at(400, 200)]
  expect found.length.is_near(399.7, 0.1)
}

test "a course doesn't slip behind land that runs off the sheet" {
  found = course([box(200, 0, 300, 600)], at(100, 50), at(400, 50))
  expect found.spots == [at(100, 50), at(192, 608), at(308, 608), at(400, 50)]
}

test "a harbor that's drawn inland starts from the nearest water" {
  expect course([box(0, 0, 100, 760)], at(90, 300), at(400, 300)).length.is_near(310.0, 1.0)
}

test "with no way through, the course goes straight" {
  expect course([box(200, 0, 300, 760)], at(100, 50), at(400, 50)).length == 300.0
}

test "a course is over land just if a strip from top to bottom lies between its ends" (
  from: Spot,
  to: Spot,
) {
  if [from, to].any(spot => 380 <= spot.x <= 420) { return }
  expect course([box(380, 0, 420, 760)], from, to).is_over_land == ((from.x < 400) != (to.x < 400))
  expect not course([box(380, 0, 420, 400)], from, to).is_over_land
}

test "a course along any border of the sheet doesn't slip past such a strip" {
  y = each(0, 760)
  expect course([box(380, 0, 420, 760)], at(100, y), at(700, y)).is_over_land
  x = each(0, 1000)
  expect course([box(0, 380, 1000, 420)], at(x, 100), at(x, 700)).is_over_land
}

test "no course runs over an island" (from: Spot, to: Spot) {
  land = [Outline.around(at(300, 300), 150.0, 200.0), Outline.around(at(700, 450), 120.0, 180.0)]
  spots = course(land, from, to).spots
  is_inland = land.any(shore => shore.holds(from) or shore.holds(to))
  for i in 1..spots.size {
    if is_inland and (i == 1 or i == spots.size - 1) { continue }
    for step in 1..20 {
      (a, b, share) = (spots[i - 1], spots[i], F64(step) / 20.0)
      spot = Spot.nearest(F64(a.x) + F64(b.x - a.x) * share, F64(a.y) + F64(b.y - a.y) * share)
      expect land.all(shore => not shore.holds(spot) or shore.distance_to_edge(spot) < 1.0)
    }
  }
}

test "no way between the marks is shorter than the course" (from: Spot, to: Spot) {
  waters = Waters([box(200, 100, 260, 600), box(420, 250, 480, 700), box(650, 60, 720, 480)])
  places = [waters.afloat(from), waters.afloat(to)] + waters.marks

  // This is Floyd and Warshall's method.
  var least = places.map(a => places.map(b => waters.gap(a, b)))
  for via in 0..places.size {
    for a in 0..places.size {
      for b in 0..places.size {
        least[a][b] = min(least[a][b], least[a][via] + least[via][b])
      }
    }
  }

  expect waters.courses(places[..2])[0][1].length.is_near(least[0][1], 0.001)
}

test "a course that just touches a corner is as long one way as the other" {
  (land, from, to) = ([box(200, 100, 260, 600)], at(192, 608), at(396, 584))
  expect course(land, from, to).length == course(land, to, from).length
}
