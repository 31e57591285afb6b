import ./fixtures { Scribble, at, box }

test "a shape holds what's inside it, and not what's in its bay" {
  bay = Outline {
    corners: [
      at(0, 0), at(90, 0), at(90, 90), at(60, 90), at(60, 30), at(30, 30), at(30, 90), at(0, 90),
    ],
  }

  expect bay.holds(at(15, 60)) and bay.holds(at(45, 15)) and bay.holds(at(15, 30))
  expect not bay.holds(at(45, 60)) and not bay.holds(at(95, 30))
  expect bay.area() == 6300
}

test "a box holds the same spots whichever way it's drawn" (spot: Spot) {
  clockwise = box(100, 100, 700, 500)
  is_inside = 100 <= spot.x < 700 and 100 <= spot.y < 500
  expect clockwise.holds(spot) == is_inside
  expect Outline { corners: clockwise.corners.reversed() }.holds(spot) == is_inside
}

test "a loop that goes round twice still holds its middle" {
  expect Outline { corners: box(0, 0, 50, 50).corners.repeat(2) }.holds(at(25, 25))
}

test "a stroke keeps its corners and loses its wobble" {
  stroke = [at(0, 0), at(50, 1), at(100, 0), at(100, 50), at(100, 100), at(0, 100)]
  expect Outline.from_stroke(stroke) == box(0, 0, 100, 100)
}

test "a dot or a straight stroke is no shape" {
  expect Outline.from_stroke([]) is none
  expect Outline.from_stroke([at(5, 5)]) is none
  expect Outline.from_stroke([at(0, 0), at(50, 3), at(100, 0)]) is none
}

expect Spot.nearest(-4.0, 9000.0) == at(0, sheet_height)

test "a figure of eight with equal lobes has room inside it" {
  expect Outline.from_stroke([at(0, 0), at(200, 100), at(200, 0), at(0, 100)]) is not none
}

test "a shape's area is the spots that it holds, however it's drawn" (scribble: Scribble) {
  corners = scribble.map(((x, y)) => at(40 * x, 40 * y))
  outline = Outline { corners }
  var held = 0
  for x in 0..160 {
    for y in 0..160 {
      if outline.holds(at(x, y)) { held += 1 }
    }
  }

  // Counting spots is rough along the edge.
  expect F64((outline.area() - held).abs()) <= length_of(corners + corners[..1]) / 2.0
  for redrawn in [corners.reversed(), corners.repeat(2), corners[1..] + corners[..1]] {
    expect Outline { corners: redrawn }.area() == outline.area()
  }
}

test "a triangle's area is exact" (a: Spot, b: Spot, c: Spot) {
  expect Outline { corners: [a, b, c] }.area() == turn(a, b, c).abs() / 2
}
