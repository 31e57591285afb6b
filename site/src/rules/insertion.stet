// Fits one more string into a route. Due strings and chosen ones both go in this way.
import ./ordering
import ./route { Job, Outlook, Stop, has_no_repeats, hauls, inserted }

// The stops with `job` at the quickest of the `positions`, or the first of those if that's equal,
// and then in the quickest order that can be found.
pub fn with_job(outlook: Outlook, stops: [Stop], job: Job, positions: [Size]) -> List<Stop> {
  proved require positions.size > 0 and every at in positions { at <= stops.size }
  claim if has_no_repeats(stops) and not hauls(stops, job) { has_no_repeats(result) }
  claim every stop in result { stops.has(stop) or stop == Stop { job } }
  claim result.has(Stop { job }) and every stop in stops { result.has(stop) }
  claim every at in positions {
    outlook.trip_minutes(result) <= outlook.trip_minutes(stops[..at] + [Stop { job }] + stops[at..])
  }

  claim outlook.has_due_first(result)
    or any at in positions { not outlook.has_due_first(inserted(stops, at, Stop { job })) }

  best = positions.min_by(at => outlook.minutes_for(inserted(stops, at, Stop { job })))
    else panic("there's always a position")
  reordered(outlook, inserted(stops, best, Stop { job }))
}

// The same stops in a quicker order, if one can be found with the due strings first.
fn reordered(outlook: Outlook, stops: [Stop]) -> List<Stop> {
  claim result.all(stop => stops.has(stop)) and stops.all(stop => result.has(stop))
  claim result == stops or (has_no_repeats(result) and outlook.has_due_first(result))
  claim outlook.trip_minutes(result) <= outlook.trip_minutes(stops)

  proposed = ordering.quickest(outlook, stops)
  has_same_stops = proposed.all(stop => stops.has(stop)) and stops.all(stop => proposed.has(stop))
  is_sound = has_same_stops and has_no_repeats(proposed) and outlook.has_due_first(proposed)
  is_quicker = outlook.minutes_for(proposed) < outlook.minutes_for(stops)
  if is_sound and is_quicker { proposed } else { stops.list() }
}
