import ./fixtures { caught }

expect [0.0, 2.0, 4.0].map(days => Curve { half_days: 2.0 }.fill(days)) == [0.0, 0.5, 0.75]

test "with no hauls the curve is the usual one, and is called a guess" {
  expect fit([]).curve.half_days == 2.0 and fit([]).is_guess()
}

test "the curve that made the hauls is found again" {
  truth = Curve { half_days: each(0.8, 1.5, 3.0, 5.0) }
  var catches = List<Catch>()
  for ground in 1..=3 {
    for soak in 1..=9 {
      crabs = 100.0 * F64(4 * ground) * truth.fill(F64(soak))
      catches.push(caught(ground, 100 + soak, soak, 100, crabs.round().to_int_clamped()))
    }
  }

  found = fit(catches)
  expect found.curve.half_days.is_near(truth.half_days, 0.06 * truth.half_days)
  expect found.fastest.half_days <= truth.half_days <= found.slowest.half_days
  expect not found.is_guess()
}

test "a rich ground that's always soaked long says nothing about the curve" {
  catches = [
    caught(1, 100, 8, 20, 900), caught(1, 108, 8, 20, 900), caught(2, 100, 1, 20, 10),
    caught(2, 101, 1, 20, 10),
  ]
  expect fit(catches) == fit([])
}

test "nor does a good month that had long soaks" {
  expect fit([caught(1, 100, 1, 20, 10), caught(1, 140, 8, 20, 900)]) == fit([])
}

test "each dot is its haul's share of a full pot" {
  catches = [caught(1, 100, 2, 10, 40), caught(1, 104, 4, 20, 120), caught(2, 104, 4, 20, 7)]
  expect dots(Curve { half_days: 2.0 }, catches)
    == [Dot { days: 2, fill: 0.5 }, Dot { days: 4, fill: 0.75 }]
}

test "hauls are compared if they're in the same fortnight, counting back from the latest" {
  gap = each(13, 14)
  found = fit([caught(1, 100 - gap, 1, 20, 10), caught(1, 100, 8, 20, 900)])
  expect (found == fit([])) == (gap == 14)
}

test "hauls in open water aren't compared" {
  expect fit([caught(none, 100, 1, 20, 10), caught(none, 101, 8, 20, 900)]) == fit([])
}

test "lost pots don't pass for a slow soak" {
  var short = caught(1, 104, 4, 30, 120)
  short.soak.haul.counted = 20
  (catches, same) =
    ([caught(1, 100, 2, 10, 40), short], [caught(1, 100, 2, 10, 40), caught(1, 104, 4, 20, 120)])
  expect fit(catches) == fit(same)
  expect dots(Curve { half_days: 2.0 }, catches) == dots(Curve { half_days: 2.0 }, same)
}
