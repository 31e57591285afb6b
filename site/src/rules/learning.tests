import ./fixtures { caught }

const two_days = Curve { half_days: 2.0 }

test "a long soak on poor ground fills the pots, but doesn't make it rich" {
  lessons = learn([caught(1, 100, 2, 10, 50), caught(2, 100, 8, 10, 60)])
  expect lessons.full_pot(1, 100) == 10.0
  expect lessons.full_pot(2, 100) == 6.4
  expect lessons.flattered() == some((2, 1))
}

test "no ground is flattered if the fullest pots are on the richest" {
  expect learn([caught(1, 100, 2, 10, 70), caught(2, 100, 8, 10, 60)]).flattered() is none
}

test "last week's haul counts half as much as today's" {
  rating =
    rate(two_days, [caught(1, 93, 2, 10, 90), caught(1, 100, 2, 10, 30)]) else panic("it has hauls")
  expect rating.logged_per_pot == 5.0 and rating.full_pot == 10.0 and rating.soak_days == 2.0
}

test "a haul with every pot lost says nothing about the ground" {
  var lost = caught(1, 100, 2, 10, 0)
  lost.soak.haul.counted = 0
  expect learn([lost]).full_pot(1, 100) is none
  expect learn([lost, caught(1, 90, 2, 10, 50)]).full_pot(1, 100) == 10.0
}

test "unfished ground and open water are taken to be average" {
  lessons = learn([caught(1, 100, 2, 10, 50), caught(2, 100, 2, 10, 10)])
  expect lessons.full_pot(3, 100) == 6.0 and lessons.full_pot(none, 100) == 6.0
}

test "every figure is a number, however odd the hauls" (hauls: List<(Bool, u16, u8, u8, u16)>) {
  catches = hauls.map(((is_first, day, soak, pots, crabs)) => {
    caught(if is_first { 1 } else { 2 }, day, Int(soak) + 1, Int(pots) + 1, crabs)
  })

  for _, rating in learn(catches).grounds {
    expect [rating.logged_per_pot, rating.full_pot, rating.fair_per_pot].all(
      it => it.is_finite() and it >= 0.0
    )
  }
}

test "a haul's catch is shared among the pots that came up" {
  var short = caught(1, 100, 2, 20, 50)
  short.soak.haul.counted = 10
  short.soak.haul.added = 5
  rating = rate(two_days, [short]) else panic("pots came up")
  expect rating.logged_per_pot == 5.0 and rating.full_pot == 10.0 and rating.soak_days == 2.0
}

test "a haul with every pot lost isn't one of the two that a move needs" {
  var lost = caught(1, 100, 2, 10, 0)
  lost.soak.haul.counted = 0
  rating = rate(two_days, [lost, caught(1, 90, 2, 10, 50)]) else panic("pots came up")
  expect rating.hauls == 1 and rating.close_hauls == 1 and rating.last_day == 90
}

test "a haul in open water counts toward the average, and toward no ground" {
  lessons = learn([caught(1, 100, 2, 10, 50), caught(none, 100, 2, 10, 10)])
  expect lessons.full_pot(1, 100) == 10.0 and lessons.full_pot(none, 100) == 6.0
}
