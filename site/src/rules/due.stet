// The strings that can't wait for the next sailing day. They get the day's time before any other
// string is thought of.
import ./insertion
import ./route { Job, Outlook, Stop, has_no_repeats, hauls }

// As many of the `due` strings as there's time for. Those that have soaked longest choose first,
// and among equals, the one that adds the least time.
pub fn first_round(outlook: Outlook, due: [Job]) -> List<Stop> {
  claim outlook.trip_minutes(result) <= outlook.minutes and has_no_repeats(result)
  claim every stop in result { due.has(stop.job) and stop.move_to is none }

  // A string is only left out if the day has no time for it at any point in the round.
  claim every job in due {
    hauls(result, job) or not can_squeeze_in(outlook, result, job)
  }

  // Nor is it ever left out for the sake of one that has soaked less.
  claim every job in due { hauls(result, job) or is_crowded_out(outlook, result, job) }

  // And none is left out of a day that's as long as they're said to need.
  claim if minutes_for_all(outlook, due) <= outlook.minutes {
    every job in due { hauls(result, job) }
  }

  // With time for them all there's nothing to choose. They may even fit together where none would
  // fit alone, since a course to water that the land closes off goes straight, and is a short cut.
  whole = whole_round(outlook, due)
  if outlook.fits(whole) { return whole }
  longest_first = due.sorted_by(job => -job.soak)
  var round = List<Stop>()
  loop {
    invariant every job in due {
      round.all(stop => stop.job.soak >= job.soak)
        or hauls(round, job)
        or is_crowded_out(outlook, round, job)
    }

    spec was = round
    prove every job in due {
      if round.all(stop => stop.job.soak >= job.soak) and not can_squeeze_in(outlook, round, job) {
        is_crowded_out(outlook, round, job)
      }
    } by {
      crowds_out(outlook, round, job)
    }

    round = with_one_more(outlook, round, longest_first) else break
    prove every job in due {
      if is_crowded_out(outlook, was, job) { is_crowded_out(outlook, round, job) }
    } by {
      stays_crowded_out(outlook, was, round, job)
    }
  }

  round
}

spec fn can_squeeze_in(outlook: Outlook, round: [Stop], job: Job) -> Bool {
  any at in 0..=round.size {
    outlook.trip_minutes(round[..at] + [Stop { job }] + round[at..]) <= outlook.minutes
  }
}

// Some of the strings that are hauled, none with a shorter soak, make a trip with no time for
// `job`.
pub spec fn is_crowded_out(outlook: Outlook, stops: [Stop], job: Job) -> Bool {
  opaque
  any longer: List<Stop> {
    leaves_no_time(outlook, longer, job) and every stop in longer { hauls(stops, stop.job) }
  }
}

pub spec fn leaves_no_time(outlook: Outlook, longer: [Stop], job: Job) -> Bool {
  opaque
  has_no_repeats(longer)
    and longer.all(stop => stop.job.soak >= job.soak and stop.move_to is none)
    and outlook.trip_minutes(longer) <= outlook.minutes
    and not can_squeeze_in(outlook, longer, job)
}

proof fn crowds_out(outlook: Outlook, round: [Stop], job: Job) {
  require has_no_repeats(round) and outlook.trip_minutes(round) <= outlook.minutes
  require round.all(stop => stop.job.soak >= job.soak and stop.move_to is none)
  require not can_squeeze_in(outlook, round, job)
  claim is_crowded_out(outlook, round, job)
}

pub proof fn stays_crowded_out(outlook: Outlook, stops: [Stop], more: [Stop], job: Job) {
  require is_crowded_out(outlook, stops, job) and every stop in stops { hauls(more, stop.job) }
  claim is_crowded_out(outlook, more, job)
}

// Of the strings with the longest soak that still fit, this adds the one that takes the least time,
// or the first of them if that's equal.
fn with_one_more(outlook: Outlook, round: [Stop], jobs: [Job]) -> List<Stop>? {
  proved require has_no_repeats(round)
  proved require every later in 0..jobs.size {
    every earlier in 0..later { jobs[earlier].soak >= jobs[later].soak }
  }

  claim if result is some(longer) {
    outlook.trip_minutes(longer) <= outlook.minutes and has_no_repeats(longer)
  }

  claim if result is some(longer) {
    every stop in longer {
      round.has(stop) or (jobs.has(stop.job) and stop.move_to is none)
    }
  }

  claim if result is some(longer) {
    every stop in round { longer.has(stop) }
  }

  claim if result is some(longer) {
    every job in jobs {
      hauls(round, job)
        or not can_squeeze_in(outlook, round, job)
        or every stop in longer { round.has(stop) or stop.job.soak >= job.soak }
    }
  }

  claim if result is none {
    every job in jobs { hauls(round, job) or not can_squeeze_in(outlook, round, job) }
  }

  for at, job in jobs {
    if hauls(round, job) { continue }
    longer = with_due(outlook, round, job)
    if outlook.fits(longer) {
      rivals = jobs[at + 1..].filter(other => other.soak == job.soak and not hauls(round, other))
      return quickest_of(outlook, round, longer, rivals)
    }
  }

  none
}

// The round with one of the `rivals` added, if that's quicker than `first`.
fn quickest_of(outlook: Outlook, round: [Stop], first: [Stop], rivals: [Job]) -> List<Stop> {
  claim result == first or any job in rivals { result == with_due(outlook, round, job) }
  claim result == first or outlook.trip_minutes(result) < outlook.trip_minutes(first)
  claim every job in rivals {
    outlook.trip_minutes(result) <= outlook.trip_minutes(with_due(outlook, round, job))
  }

  var best = first.list()
  for job in rivals {
    other = with_due(outlook, round, job)
    if outlook.minutes_for(other) < outlook.minutes_for(best) { best = other }
  }

  best
}

// The round with one more due string, which may go anywhere in it.
fn with_due(outlook: Outlook, round: [Stop], job: Job) -> List<Stop> {
  claim if can_squeeze_in(outlook, round, job) { outlook.trip_minutes(result) <= outlook.minutes }

  insertion.with_job(outlook, round, job, List.filled_by(round.size + 1, at => at))
}

// How long a trip would have to be to haul them all.
pub fn minutes_for_all(outlook: Outlook, due: [Job]) -> Int {
  claim any stops: List<Stop> {
    result == outlook.trip_minutes(stops) and every job in due { hauls(stops, job) }
  }

  outlook.minutes_for(whole_round(outlook, due))
}

// Every one of them, however long that takes.
fn whole_round(outlook: Outlook, due: [Job]) -> List<Stop> {
  claim has_no_repeats(result) and every job in due { hauls(result, job) }
  claim every stop in result { due.has(stop.job) and stop.move_to is none }

  longest_first = due.sorted_by(job => -job.soak)
  var round = List<Stop>()
  for done, job in longest_first {
    invariant every earlier in longest_first[..done] { hauls(round, earlier) }

    if not hauls(round, job) { round = with_due(outlook, round, job) }
  }

  round
}
