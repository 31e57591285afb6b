import ./learning

test "the example's curve and richness are found again from its hauls" {
  lessons = learning.learn(example_book(20_000).catches())
  expect lessons.fit.curve.half_days.is_near(true_curve.half_days, 0.5)
    and not lessons.fit.is_guess()

  // A rating is an average of recent hauls, so on changing ground it's about a week behind.
  for patch in Patch.all {
    expect (lessons.full_pot(1 + Int(patch), 20_000) else 0.0).is_near(patch.full_pot(7), 1.0)
  }
}

test "The Deeps looks the best in the example, and Kelp Edge is" {
  book = example_book(20_000)
  (seeming, richest) = learning.learn(book.catches()).flattered() else panic("one is flattered")
  expect book.sketch.name_of(seeming) == "The Deeps" and book.sketch.name_of(richest) == "Kelp Edge"
}
