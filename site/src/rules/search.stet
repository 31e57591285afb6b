// Looks for the best use of the time that the due and chosen strings leave. It starts several
// routes from their round, fills each with hauls and moves, and ranks them. That finds good routes,
// though not always the best one.
//
// The best route then gets a last pass, which tries every order for each string that's still left
// out, chosen ones first. The rule that "No time" means that no order has time rests on that pass.
//
// Nothing here is proved. The planner checks that a route keeps the rules, but not that it's full,
// so the last pass is only tested.
import ./ordering
import ./route { Outlook, Stop, hauls, inserted, place_at, place_before }

// A stop that may be made, and what it would bring in.
pub data Offer { stop: Stop, worth: Int }

// Greed alone stays close to home, so the search also starts from this many of the best offers.
const openings = 10

// Routes that haul every string in `round`, from the most worthwhile to the least.
pub fn proposals(outlook: Outlook, round: [Stop], offers: [Offer]) -> List<List<Stop>> {
  routes = filled_routes(outlook, starts(outlook, round, offers), offers)
  var ranked = routes
    .map(route => tidied(outlook, route, offers))
    .sorted_by(route => (-route.sum(stop => worth_of(stop, offers)), outlook.minutes_for(route)))

  // Trying every order is slow, so only the best route gets the last pass.
  ranked[0] = squeezed_full(outlook, ranked[0], offers)
  ranked
}

// The round, the round run the other way, and the round with each of the best offers.
fn starts(outlook: Outlook, round: [Stop], offers: [Offer]) -> List<List<Stop>> {
  other_way = round.reversed().sorted_by(stop => not outlook.is_due(stop.job))
  var found: List<List<Stop>> = [round.list(), other_way]
  for offer in best_offers(offers).first_items(openings) {
    if best_change(outlook, round, offers, [offer]) is some(start) { found.push(start) }
  }

  found
}

// A quick move can crowd out a better haul, so each start is also filled with the hauls first.
fn filled_routes(outlook: Outlook, begun: [List<Stop>], offers: [Offer]) -> List<List<Stop>> {
  plain_hauls = offers.filter(offer => offer.stop.move_to is none)
  var routes = List<List<Stop>>()
  for start in begun {
    for partial in [copy start, filled(outlook, start, offers, plain_hauls)] {
      route = filled(outlook, partial, offers, offers)
      if not routes.has(route) { routes.push(route) }
    }
  }

  routes
}

// A quicker order may leave time for another stop.
fn tidied(outlook: Outlook, route: [Stop], offers: [Offer]) -> List<Stop> {
  filled(outlook, ordering.quickest(outlook, route), offers, offers)
}

// The last pass. A haul may fit only in an order that would be slower without it.
fn squeezed_full(outlook: Outlook, start: [Stop], offers: [Offer]) -> List<Stop> {
  var route = start.list()
  while squeezed_in(outlook, route, offers) is some(longer) {
    route = filled(outlook, longer, offers, offers)
  }

  route
}

// The route with one more haul, if any order has time for one. A chosen string that chosen.stet had
// no time for gets its second try here, ahead of the others. It's none if there would be too many
// stops to try every order.
fn squeezed_in(outlook: Outlook, route: [Stop], offers: [Offer]) -> List<Stop>? {
  if route.size >= ordering.most_stops { return none }
  spare = outlook.minutes - outlook.minutes_for(ordering.quickest(outlook, route))
  worthwhile = best_offers(offers).filter(it => it.worth > 0 and it.stop.move_to is none)
  for job in outlook.chosen + worthwhile.map(offer => offer.stop.job) {
    stop = Stop { job }
    if outlook.is_due(job) or hauls(route, job) or least_added(outlook, route, stop) > spare {
      continue
    }

    longer = ordering.quickest(outlook, route + [stop])
    if outlook.fits(longer) { return longer }
  }

  none
}

// Whatever the order, a stop comes between two others, or the harbor, and adds at least this much.
fn least_added(outlook: Outlook, route: [Stop], stop: Stop) -> Int {
  var least = Int.max_value()
  for before in 0..=route.size {
    for after in 0..=route.size {
      (from, to) = (place_before(route, before), place_at(route, after))
      least = min(least, by_way_of(outlook, from, stop, to) - outlook.leg(from, to))
    }
  }

  least
}

// The best plain haul and the best move for each string, with the most worthwhile first.
fn best_offers(offers: [Offer]) -> List<Offer> {
  best_first = offers.sorted_by(offer => -offer.worth)
  groups = best_first.group_by(offer => (offer.stop.job.id, offer.stop.move_to is none))
  groups.values().map(group => group[0])
}

pub fn worth_of(stop: Stop, offers: [Offer]) -> Int {
  offers.first_where(offer => offer.stop == stop)?.worth else 0
}

fn filled(outlook: Outlook, start: [Stop], offers: [Offer], allowed: [Offer]) -> List<Stop> {
  var route = start.list()
  while best_change(outlook, route, offers, allowed) is some(better) { route = better }
  route
}

// A stop that goes in at a position, either ahead of the stop that's there or in place of it.
type Change { stop: Stop, at: Size, replaces: Bool, minutes: Int, gain: Int }

// The route with whichever of the `allowed` offers adds the most for each minute that it takes.
fn best_change(outlook: Outlook, route: [Stop], offers: [Offer], allowed: [Offer]) -> List<Stop>? {
  spare = outlook.minutes - outlook.minutes_for(route)
  worths = route.map(stop => worth_of(stop, offers))
  changes = allowed.filter_map(offer => change_for(outlook, route, worths, offer))
  useful = changes.filter(change => change.gain > 0 and change.minutes <= spare)
  change = try useful.max_by(it => 1000 * it.gain / max(1, it.minutes))
  var changed = route.list()
  if change.replaces {
    changed[change.at] = change.stop
  } else {
    changed = inserted(route, change.at, change.stop)
  }

  changed
}

fn change_for(outlook: Outlook, route: [Stop], worths: [Int], offer: Offer) -> Change? {
  stop = offer.stop
  if stop.move_to is not none and route.any(other => other.move_to == stop.move_to) { return none }
  if route.find_where(other => other.job.id == stop.job.id) is some(at) {
    (from, to) = (place_before(route, at), place_at(route, at + 1))
    minutes = by_way_of(outlook, from, stop, to) - by_way_of(outlook, from, route[at], to)
    return Change { stop, at, replaces: true, minutes, gain: offer.worth - worths[at] }
  }

  if outlook.is_due(stop.job) { return none }
  var best: Change? = none
  for at in route.count(other => outlook.is_due(other.job))..=route.size {
    (from, to) = (place_before(route, at), place_at(route, at))
    minutes = by_way_of(outlook, from, stop, to) - outlook.leg(from, to)
    if minutes < (best?.minutes else Int.max_value()) {
      best = Change { stop, at, replaces: false, minutes, gain: offer.worth }
    }
  }

  best
}

fn by_way_of(outlook: Outlook, from: Size, stop: Stop, to: Size) -> Int {
  outlook.leg(from, stop.job.place) + outlook.minutes_at(stop) + outlook.leg(stop.ends_at(), to)
}
