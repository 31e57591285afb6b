import ./fixtures { Scribble, at, box }

fn course(land: [Outline], from: Spot, to: Spot) -> Course {
  Waters(land).courses([from, to])[0][1]
}

test "a course in open water is straight" {
  expect course([], at(0, 0), at(300, 400))
    == Course { spots: [at(0, 0), at(300, 400)], length: 500.0 }
}

test "a course goes round the nearer end of an island" {
  found = course([box(200, 100, 300, 600)], at(100, 200), at(400, 200))
  expect found.spots == [at(100, 200), at(192, 92), at(308, 92), at(400, 200)]
  expect found.length.is_near(399.7, 0.1)
}

test "a course doesn't slip behind land that runs off the sheet" {
  found = course([box(200, 0, 300, 600)], at(100, 50), at(400, 50))
  expect found.spots == [at(100, 50), at(192, 608), at(308, 608), at(400, 50)]
}

test "a harbor that's drawn inland starts from the nearest water" {
  expect course([box(0, 0, 100, 760)], at(90, 300), at(400, 300)).length.is_near(310.0, 1.0)
}

test "with no way through, the course goes straight" {
  expect course([box(200, 0, 300, 760)], at(100, 50), at(400, 50)).length == 300.0
}

test "a course is over land just if a strip from top to bottom lies between its ends" (
  from: Spot,
  to: Spot,
) {
  if [from, to].any(spot => 380 <= spot.x <= 420) { return }
  expect course([box(380, 0, 420, 760)], from, to).is_over_land == ((from.x < 400) != (to.x < 400))
  expect not course([box(380, 0, 420, 400)], from, to).is_over_land
}

test "a course along any border of the sheet doesn't slip past such a strip" {
  y = each(0, 760)
  expect course([box(380, 0, 420, 760)], at(100, y), at(700, y)).is_over_land
  x = each(0, 1000)
  expect course([box(0, 380, 1000, 420)], at(x, 100), at(x, 700)).is_over_land
}

test "no course runs over an island" (from: Spot, to: Spot) {
  land = [Outline.around(at(300, 300), 150.0, 200.0), Outline.around(at(700, 450), 120.0, 180.0)]
  spots = course(land, from, to).spots
  is_inland = land.any(shore => shore.holds(from) or shore.holds(to))
  for i in 1..spots.size {
    if is_inland and (i == 1 or i == spots.size - 1) { continue }
    for step in 1..20 {
      (a, b, share) = (spots[i - 1], spots[i], F64(step) / 20.0)
      spot = Spot.nearest(F64(a.x) + F64(b.x - a.x) * share, F64(a.y) + F64(b.y - a.y) * share)
      expect land.all(shore => not shore.holds(spot) or shore.distance_to_edge(spot) < 1.0)
    }
  }
}

test "no way between the marks is shorter than the course" (from: Spot, to: Spot) {
  waters = Waters([box(200, 100, 260, 600), box(420, 250, 480, 700), box(650, 60, 720, 480)])
  places = [waters.afloat(from), waters.afloat(to)] + waters.marks

  // This is Floyd and Warshall's method.
  var least = places.map(a => places.map(b => waters.gap(a, b)))
  for via in 0..places.size {
    for a in 0..places.size {
      for b in 0..places.size {
        least[a][b] = min(least[a][b], least[a][via] + least[via][b])
      }
    }
  }

  expect waters.courses(places[..2])[0][1].length.is_near(least[0][1], 0.001)
}

test "a course that just touches a corner is as long one way as the other" {
  (land, from, to) = ([box(200, 100, 260, 600)], at(192, 608), at(396, 584))
  expect course(land, from, to).length == course(land, to, from).length
}

fn drawn(scribble: Scribble) -> List<Spot> {
  scribble.map(((x, y)) => at(300 + 100 * x, 180 + 100 * y))
}

// Places on the pegs, between them and all round them.
fn lattice(step: Int) -> List<Spot> {
  var places = List<Spot>()
  for y in 130..=630 by step {
    for x in 250..=750 by step { places.push(at(x, y)) }
  }

  places
}

fn courses_round(land: [List<Spot>], places: [Spot]) -> List<List<Course>> {
  Waters(land.map(corners => Outline { corners })).courses(places)
}

test "land is steered round in the same way, however its line was drawn" (scribble: Scribble) {
  (corners, places) = (drawn(scribble), lattice(250))
  closed = corners + corners[..1]
  halved = List.filled_by(2 * corners.size, i => {
    (a, b) = (closed[i / 2], closed[(i + 1) / 2])
    at((a.x + b.x) / 2, (a.y + b.y) / 2)
  })

  expected = courses_round([corners], places)
  for redrawn in [
    corners.reversed(),
    corners[1..] + corners[..1],
    corners.repeat(2),
    corners.flat_map(corner => [corner, corner]),
    closed,
    halved,
  ] {
    expect courses_round([redrawn], places) == expected
  }
}

test "a line that's hidden in an island makes no difference to the courses" (
  scribble: Scribble,
  is_one_line: Bool,
) {
  margin = each(0, 5)
  island = box(300 - margin, 180 - margin, 700 + margin, 580 + margin).corners

  // Going round the island more often than the scribble can unwind leaves no hole in it.
  one_line = island.repeat(5) + island[..1] + drawn(scribble)
  land: List<List<Spot>> = if is_one_line { [one_line] } else { [drawn(scribble), island] }

  // The last two are on the coast itself.
  places = lattice(250) + [at(700 + margin, 330), at(450, 580 + margin)]
  expect courses_round(land, places) == courses_round([island], places)
}

fn is_well_clear(land: Outline, from: Spot, to: Spot) -> Bool {
  run = Outline { corners: [from, to, to] }
  not land.is_crossed(from, to)
    and [from, to].all(end => not land.holds(end) and land.distance_to_edge(end) > 15.0)
    and land.corners.all(corner => run.distance_to_edge(corner) > 15.0)
}

// The shortest way from the first place to each, by runs between them that give the land a wide
// berth. It knows nothing of headlands or marks.
fn wide_ways(land: Outline, places: [Spot]) -> List<F64> {
  var least = List.filled_by(places.size, i => if i == 0 { 0.0 } else { F64.infinity() })
  var waiting = List.filled_by(places.size, i => i)
  while waiting.find_min_by(i => least[i]) is some(position) {
    from = waiting.swap_remove(position)
    for to in waiting {
      length = least[from] + places[from].distance_to(places[to])
      if length < least[to] and is_well_clear(land, places[from], places[to]) { least[to] = length }
    }
  }

  least
}

test "round land of any shape, a course keeps off it and is as short as any wide way round" (
  scribble: Scribble,
) {
  set_time_limit(120s)
  (land, places) = (Outline { corners: drawn(scribble) }, lattice(50))
  waters = Waters([land])
  for i, wide in wide_ways(land, places) {
    if not wide.is_finite() { continue }
    found = waters.courses([places[0], places[i]])[0][1]
    expect not found.is_over_land and found.length <= wide + offing
    for leg in 1..found.spots.size {
      (a, b) = (found.spots[leg - 1], found.spots[leg])
      for step in 1..20 {
        spot = at(a.x + (b.x - a.x) * step / 20, a.y + (b.y - a.y) * step / 20)
        expect not land.holds(spot) or land.distance_to_edge(spot) < 2.0
      }
    }
  }
}

test "a long, sharp spit is rounded from either side" {
  spits = Outline { corners: [at(300, 280), at(400, 580), at(300, 280), at(700, 180)] }
  expect course([spits], at(250, 130), at(500, 580)).length < 600.0
}

// Each end runs on past the start by `overlap` degrees, veering outward or inward as it does.
fn oval(start: Int, overlap: Int, veer: F64) -> Outline {
  var stroke = List<Spot>()
  for degrees in -overlap..=360 + overlap by 2 {
    angle = F64(start + degrees).to_radians()
    swell = 1.0 + veer * F64(max(0, max(-degrees, degrees - 360))) / 20.0
    stroke.push(
      Spot.nearest(500.0 + 120.0 * swell * angle.cos(), 380.0 + 230.0 * swell * angle.sin())
    )
  }

  Outline.from_stroke(stroke) else panic("an oval has room inside it")
}

type Degrees = Int where 0 <= it < 360

test "an oval whose ends run on and cross is rounded about as closely as a neat one" (
  start: Degrees,
) {
  set_time_limit(120s)
  places = lattice(250).filter(spot => spot != at(500, 380))
  neat = Waters([oval(start, 0, 0.0)]).courses(places)
  for from, row in Waters([oval(start, each(10, 20), each(-0.1, 0.1))]).courses(places) {
    for to, found in row {
      // The ends are land too, and stick out by up to 23.
      expect not found.is_over_land and found.length <= neat[from][to].length + 2.0 * 23.0
    }
  }
}
