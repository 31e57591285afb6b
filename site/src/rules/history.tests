import ./fixtures { at }

const start = Setting { day: 10, spot: Spot { x: 100, y: 100 }, pots: 20 }

test "a catch stays where the string soaked, and the next goes where it was moved" {
  history = History.replay(start, [
    Haul { day: 13, crabs: 60, afterward: :moved(at(500, 100)) },
    Haul { day: 15, crabs: 30 },
  ])
  expect history.soaks.map(soak => (soak.setting.spot.x, soak.days())) == [(100, 3), (500, 2)]
}

test "lost pots count from that haul on, and new ones from the next" {
  history = History.replay(start, [
    Haul { day: 11, crabs: 5 },
    Haul { day: 12, crabs: 5, counted: 17 },
    Haul { day: 13, crabs: 5, added: 2 },
    Haul { day: 14, crabs: 5 },
  ])
  expect history.soaks.map(soak => soak.pots()) == [20, 17, 17, 19]
}

test "a haul that's written in late changes only those after it" {
  history = History.replay(start, [Haul { day: 12, crabs: 5 }, Haul { day: 18, crabs: 5 }])
  late = Haul { day: 15, crabs: 9, counted: 18, afterward: :moved(at(500, 100)) }
  soaks = history.revised(none, late).soaks
  expect soaks.map(soak => (soak.days(), soak.pots(), soak.setting.spot.x))
    == [(2, 20, 100), (3, 18, 100), (3, 18, 500)]
  expect history.revised(none, late).revised(15, none) == history
}

test "a string that loses every pot is out of the water" {
  expect History.replay(start, [Haul { day: 12, crabs: 0, counted: 0 }]).now() is none
}

test "a haul that can't have happened is refused" {
  expect History.replay(start, [Haul { day: 10, crabs: 1 }]) fails Impossible {
    day: 10,
    fault: :no_soak,
  }

  expect History.replay(start, [Haul { day: 11, crabs: 0, counted: 21 }]) fails Impossible {
    fault: :too_few_pots,
    ..,
  }

  expect History.replay(start, [Haul { day: 11, crabs: 1, counted: 0 }]) fails Impossible {
    fault: :catch_without_pots,
    ..,
  }

  expect History.replay(start, [Haul { day: 11, crabs: 1, added: 980 }]) fails Impossible {
    fault: :too_many_pots,
    ..,
  }

  landed = Haul { day: 11, crabs: 1, afterward: :ashore }
  expect History.replay(start, [landed, Haul { day: 12, crabs: 1 }]) fails Impossible {
    day: 12,
    fault: :not_in_water,
  }
}

test "a string's state on an earlier morning leaves out that day's haul" {
  history = History.replay(start, [
    Haul { day: 12, crabs: 5, counted: 19 },
    Haul { day: 15, crabs: 5, counted: 17 },
  ])
  expect history.before(10) is none
  expect [12, 13, 15, 16].map(day => history.before(day)?.pots else 0) == [20, 19, 19, 17]
  expect history.before(14, ignored: 12) == start
}

test "a saved history reads back, unless it can't have happened" {
  history = History.replay(start, [Haul { day: 12, crabs: 5, counted: 19 }])
  saved = json.encode(history)
  expect json.try_decode<History>(saved) == history
  expect json.try_decode<History>(saved.replace(`"lost":1`, `"lost":21`)) is none
}

test "in a book that's already saved, the count at each haul that lost pots is the family's own" {
  hauls =
    `[{"day":11,"crabs":5,"added":1},{"day":12,"crabs":5,"lost":3},{"day":13,"crabs":5,"lost":0}]`
  history = json.decode<History>(`{"first":` + json.encode(start) + `,"hauls":` + hauls + "}")
  expect history.hauls().map(haul => haul.counted) == [none, 18, none]
}
