// The strings that the family has chosen to haul. They get the time that the due strings leave,
// each in its turn, before any other haul is thought of.
//
// One that doesn't fit here gets a second try in the last pass of search.stet, and only has "No
// time" if that fails too. What's proved here is less: that one order has no time for it.
import ./insertion
import ./route { Job, Outlook, Stop, has_no_repeats, hauls }

// The `round` of due strings, with each chosen string that there's still time for in its turn.
pub fn with_choices(outlook: Outlook, round: [Stop]) -> List<Stop> {
  proved require outlook.trip_minutes(round) <= outlook.minutes and has_no_repeats(round)
  proved require every stop in round { outlook.is_due(stop.job) and stop.move_to is none }
  claim outlook.trip_minutes(result) <= outlook.minutes and has_no_repeats(result)
  claim outlook.has_due_first(result) and every stop in round { result.has(stop) }
  claim every stop in result { round.has(stop) or is_choice(outlook, outlook.chosen, stop) }
  claim if outlook.chosen.is_empty() { result == round }
  claim every turn, job in outlook.chosen {
    outlook.is_due(job) or hauls(result, job) or is_out_of_time(outlook, result, turn)
  }

  var stops = round.list()
  for turn, job in outlook.chosen {
    // Only due strings and earlier choices have been given any time so far.
    invariant every stop in stops {
      round.has(stop) or is_choice(outlook, outlook.chosen[..turn], stop)
    }

    if outlook.is_due(job) or hauls(stops, job) { continue }
    longer = with_choice(outlook, stops, job)
    if outlook.fits(longer) {
      prove every past in 0..turn {
        if is_out_of_time(outlook, stops, past) { is_out_of_time(outlook, longer, past) }
      } by {
        stays_out_of_time(outlook, stops, longer, past)
      }

      stops = longer
    } else {
      proof runs_out_of_time(outlook, stops, turn)
    }
  }

  stops
}

spec fn is_choice(outlook: Outlook, chosen: [Job], stop: Stop) -> Bool {
  chosen.has(stop.job) and not outlook.is_due(stop.job) and stop.move_to is none
}

spec fn can_follow_the_due(outlook: Outlook, stops: [Stop], job: Job) -> Bool {
  any at in 0..=stops.size {
    stops[at..].all(stop => stop.job.soak < outlook.due_soak)
      and outlook.trip_minutes(stops[..at] + [Stop { job }] + stops[at..]) <= outlook.minutes
  }
}

// Some of the strings that are hauled, each of them due or chosen earlier, and none of them moved,
// make a trip with no time for the choice whose `turn` this is.
pub spec fn is_out_of_time(outlook: Outlook, stops: [Stop], turn: Size) -> Bool {
  opaque
  any ahead: List<Stop> {
    takes_the_time(outlook, ahead, turn) and every stop in ahead { hauls(stops, stop.job) }
  }
}

pub spec fn takes_the_time(outlook: Outlook, ahead: [Stop], turn: Size) -> Bool {
  opaque
  outlook.chosen.get(turn) is some(job)
    and ahead.all(stop => stop.job.soak >= outlook.due_soak or outlook.chosen[..turn].has(stop.job))
    and ahead.all(stop => stop.move_to is none)
    and has_no_repeats(ahead)
    and outlook.has_due_first(ahead)
    and outlook.trip_minutes(ahead) <= outlook.minutes
    and not can_follow_the_due(outlook, ahead, job)
}

proof fn runs_out_of_time(outlook: Outlook, stops: [Stop], turn: Size) {
  require turn < outlook.chosen.size
    and not can_follow_the_due(outlook, stops, outlook.chosen[turn])
  require stops.all(
    stop => stop.job.soak >= outlook.due_soak or outlook.chosen[..turn].has(stop.job)
  )
  require stops.all(stop => stop.move_to is none) and has_no_repeats(stops)
  require outlook.has_due_first(stops) and outlook.trip_minutes(stops) <= outlook.minutes
  claim is_out_of_time(outlook, stops, turn)
}

pub proof fn stays_out_of_time(outlook: Outlook, stops: [Stop], more: [Stop], turn: Size) {
  require is_out_of_time(outlook, stops, turn) and every stop in stops { hauls(more, stop.job) }
  claim is_out_of_time(outlook, more, turn)
}

// The stops with one more after those that are due. It goes last, unless somewhere else is quicker.
fn with_choice(outlook: Outlook, stops: [Stop], job: Job) -> List<Stop> {
  proved require outlook.has_due_first(stops) and not outlook.is_due(job)
  claim outlook.has_due_first(result)
  claim if can_follow_the_due(outlook, stops, job) {
    outlook.trip_minutes(result) <= outlook.minutes
  }

  var positions: List<Size> = [stops.size]
  for at, stop in stops {
    invariant every tried in 0..at { outlook.is_due(stops[tried].job) or positions.has(tried) }

    if not outlook.is_due(stop.job) { positions.push(at) }
  }

  insertion.with_job(outlook, stops, job, positions)
}
