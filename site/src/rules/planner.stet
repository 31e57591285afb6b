// Decides a day's route. The time goes to the due strings, then to the chosen ones, and then to the
// search. That only proposes routes, and the best one that keeps the rules is taken.
import ./chosen { is_out_of_time, stays_out_of_time, with_choices }
import ./due { first_round, is_crowded_out, minutes_for_all, stays_crowded_out }
import ./route { Job, Outlook, Stop, has_no_repeats, hauls }
import ./search { Offer }

// `missed` has the strings that are due and won't fit.
pub data Plan { stops: List<Stop>, missed: List<Job> }

pub fn plan(outlook: Outlook, offers: [Offer]) -> Plan {
  proved require every job in outlook.chosen { outlook.jobs.has(job) }

  spec stops = result.stops
  spec due_jobs = outlook.jobs.filter(job => job.soak >= outlook.due_soak)

  // The boat is home in time, and hauls only strings that are there, once each.
  claim outlook.trip_minutes(stops) <= outlook.minutes
  claim has_no_repeats(stops) and every stop in stops { outlook.jobs.has(stop.job) }

  // It makes only the stops that were offered, due or chosen, and no two moves share a berth.
  claim every stop in stops {
    offers.any(offer => offer.stop == stop)
      or ((stop.job.soak >= outlook.due_soak or outlook.chosen.has(stop.job))
        and stop.move_to is none)
  }

  claim every later in 0..stops.size {
    every earlier in 0..later {
      stops[later].move_to is none or stops[later].move_to != stops[earlier].move_to
    }
  }

  // Strings that are due are hauled before any other.
  claim every i in 1..stops.size {
    if stops[i].job.soak >= outlook.due_soak { stops[i - 1].job.soak >= outlook.due_soak }
  }

  // No catch, move or choice takes the place of one. The first round knows of none of them.
  claim every job in due_jobs {
    hauls(stops, job) == hauls(first_round(outlook, due_jobs), job)
  }

  // Among them, the longest soak chooses first.
  claim every job in result.missed { is_crowded_out(outlook, stops, job) }

  // None of them is left in the water without being named, and no other string is named.
  claim result.missed == due_jobs.filter(job => not hauls(stops, job))
  claim result.missed.is_empty() or minutes_for_all(outlook, due_jobs) > outlook.minutes

  // A chosen string gives way only to due strings and to earlier choices.
  claim every turn, job in outlook.chosen {
    job.soak >= outlook.due_soak or hauls(stops, job) or is_out_of_time(outlook, stops, turn)
  }

  due = outlook.jobs.filter(job => outlook.is_due(job))
  due_round = first_round(outlook, due)
  round = with_choices(outlook, due_round)
  prove every job in due { hauls(round, job) == hauls(due_round, job) }
  proposals = search.proposals(outlook, round, offers)
  route =
    proposals.first_where(proposal => keeps_the_rules(outlook, round, offers, proposal)) else round
  prove every job in due { hauls(route, job) or is_crowded_out(outlook, route, job) } by {
    if not hauls(due_round, job) { stays_crowded_out(outlook, due_round, route, job) }
  }

  prove every turn, job in outlook.chosen {
    outlook.is_due(job) or hauls(route, job) or is_out_of_time(outlook, route, turn)
  } by {
    if is_out_of_time(outlook, round, turn) { stays_out_of_time(outlook, round, route, turn) }
  }

  Plan { stops: route, missed: due.filter(job => not hauls(route, job)) }
}

fn keeps_the_rules(outlook: Outlook, round: [Stop], offers: [Offer], proposal: [Stop]) -> Bool {
  outlook.has_due_first(proposal)
    and outlook.fits(proposal)
    and has_no_repeats(proposal)
    and shares_no_berth(proposal)
    and proposal.all(stop => outlook.jobs.has(stop.job))
    and proposal.all(stop => round.has(stop) or offers.any(offer => offer.stop == stop))
    and round.all(stop => hauls(proposal, stop.job))
    and outlook.jobs.all(
      job => not outlook.is_due(job) or hauls(proposal, job) == hauls(round, job)
    )
}

fn shares_no_berth(stops: [Stop]) -> Bool {
  claim result == every later in 0..stops.size {
    every earlier in 0..later {
      stops[later].move_to is none or stops[later].move_to != stops[earlier].move_to
    }
  }

  for i, stop in stops {
    if stop.move_to is not none and stops[..i].any(other => other.move_to == stop.move_to) {
      return false
    }
  }

  true
}
