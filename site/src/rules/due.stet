// The strings that have reached the longest allowed soak. They get the day's time before any other
// string is thought of.
import ./ordering
import ./route { Job, Outlook, Stop, hauls, inserted }

// As many of the `due` strings as there's time for. Those that have soaked longest choose first.
pub fn first_round(outlook: Outlook, due: [Job]) -> List<Stop> {
  claim outlook.fits(result) and has_no_repeats(result)
  claim every stop in result { due.has(stop.job) }

  // A string is only left out if the day has no time for it at any point in the round.
  claim every job in due {
    hauls(result, job) or not can_squeeze_in(outlook, result, job)
  }

  longest_first = due.sorted_by(job => -job.soak)
  var round = List<Stop>()
  loop {
    round = with_one_more(outlook, round, longest_first) else return round
  }
}

pub fn has_no_repeats(stops: [Stop]) -> Bool {
  claim result == every later in 0..stops.size {
    every earlier in 0..later { stops[earlier].job != stops[later].job }
  }

  for i, stop in stops {
    if hauls(stops[..i], stop.job) { return false }
  }

  true
}

spec fn can_squeeze_in(outlook: Outlook, round: [Stop], job: Job) -> Bool {
  any at in 0..=round.size { outlook.fits(inserted(round, at, Stop { job })) }
}

fn with_one_more(outlook: Outlook, round: [Stop], jobs: [Job]) -> List<Stop>? {
  proved require has_no_repeats(round)
  claim if result is some(longer) { outlook.fits(longer) and has_no_repeats(longer) }
  claim if result is some(longer) {
    every stop in longer { round.has(stop) or jobs.has(stop.job) }
  }

  claim if result is none {
    every job in jobs { hauls(round, job) or not can_squeeze_in(outlook, round, job) }
  }

  for job in jobs {
    if hauls(round, job) { continue }
    longer = with_job(outlook, round, job)
    if outlook.fits(longer) { return longer }
  }

  none
}

// The round with one more string, in the quickest order that can be found.
fn with_job(outlook: Outlook, round: [Stop], job: Job) -> List<Stop> {
  claim if has_no_repeats(round) and not hauls(round, job) { has_no_repeats(result) }
  claim every stop in result { round.has(stop) or stop.job == job }
  claim if can_squeeze_in(outlook, round, job) { outlook.fits(result) }

  var best = inserted(round, 0, Stop { job })
  for at in 1..=round.size {
    other = inserted(round, at, Stop { job })
    if outlook.minutes_for(other) < outlook.minutes_for(best) { best = other }
  }

  proposed = ordering.quickest(outlook, best)
  has_same_stops = proposed.all(stop => best.has(stop)) and best.all(stop => proposed.has(stop))
  is_quicker = outlook.minutes_for(proposed) < outlook.minutes_for(best)
  if has_same_stops and has_no_repeats(proposed) and is_quicker { proposed } else { best }
}

// How long a trip would have to be to haul them all.
pub fn minutes_for_all(outlook: Outlook, due: [Job]) -> Int {
  var round = List<Stop>()
  for job in due.sorted_by(job => -job.soak) { round = with_job(outlook, round, job) }
  outlook.minutes_for(round)
}
