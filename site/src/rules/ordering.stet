// The quickest order for a set of stops. Nothing here is trusted: the planner checks what it gets.
import ./route { Outlook, Stop, harbor, place_at, place_before }

// The work doubles with each stop, so a longer route is only untangled.
pub const most_stops = 10

// The quickest way found to make some set of the stops and end at a given one.
type Way { minutes: Int, previous: Size? }

// Strings that are due stay ahead of the rest. This is Held and Karp's method, in which a set of
// stops is a number with a bit for each.
pub fn quickest(outlook: Outlook, stops: [Stop]) -> List<Stop> {
  count = stops.size
  if count < 2 { return stops.list() }
  if count > most_stops { return untangled(outlook, stops) }
  ways = best_ways(outlook, stops)
  var set = (1 << count) - 1
  var last = List.filled_by(count, i => i).min_by(i => {
    way = ways[set * count + i] else return Int.max_value()
    way.minutes + outlook.leg(stops[i].ends_at(), harbor)
  })

  var order = List<Stop>()
  while last is some(i) {
    order.push(stops[i])
    last = ways[set * count + i]?.previous
    set -= 1 << i
  }

  order.reversed()
}

// Turns a stretch of the route round, or takes a stop from one end of it to the other, for as long
// as that saves time.
fn untangled(outlook: Outlook, stops: [Stop]) -> List<Stop> {
  var route = stops.list()
  loop {
    before = outlook.minutes_for(route)
    var least = before
    for from in 0..stops.size {
      for to in from + 2..=stops.size {
        if outlook.is_due(route[from].job) != outlook.is_due(route[to - 1].job) { break }
        if not can_shorten(outlook, route, from, to) { continue }
        for other in rearranged(route, from, to) {
          minutes = outlook.minutes_for(other)
          if minutes < least { (route, least) = (copy other, minutes) }
        }
      }
    }

    if least == before { return route }
  }
}

// Whether any of the `rearranged` routes is quicker. Few are, and this tells without making them.
fn can_shorten(outlook: Outlook, route: [Stop], from: Size, to: Size) -> Bool {
  (start, end) = (place_before(route, from), place_at(route, to))
  (first, last) = (route[from], route[to - 1])
  (second, next_to_last) = (route[from + 1], route[to - 2])
  var turned = in_and_out(outlook, start, last, first, end)
  for i in from + 1..to {
    turned += hop(outlook, route[i], route[i - 1]) - hop(outlook, route[i - 1], route[i])
  }

  first_to_back = in_and_out(outlook, start, second, first, end) - hop(outlook, first, second)
  last_to_front =
    in_and_out(outlook, start, last, next_to_last, end) - hop(outlook, next_to_last, last)
  rotated = min(first_to_back, last_to_front) + hop(outlook, last, first)
  min(turned, rotated) < in_and_out(outlook, start, first, last, end)
}

fn in_and_out(outlook: Outlook, start: Size, first: Stop, last: Stop, end: Size) -> Int {
  outlook.leg(start, first.job.place) + outlook.leg(last.ends_at(), end)
}

fn hop(outlook: Outlook, from: Stop, to: Stop) -> Int { outlook.leg(from.ends_at(), to.job.place) }

fn rearranged(route: [Stop], from: Size, to: Size) -> List<List<Stop>> {
  stretch = route[from..to]
  last = stretch.size - 1
  [stretch.reversed(), stretch[1..] + stretch[..1], stretch[last..] + stretch[..last]].map(
    middle => route[..from] + middle + route[to..]
  )
}

fn best_ways(outlook: Outlook, stops: [Stop]) -> List<Way?> {
  count = stops.size
  var due = 0
  for i, stop in stops {
    if outlook.is_due(stop.job) { due += 1 << i }
  }

  var ways = List<Way?>.filled(count << count, none)
  for set in 0..(1 << count) {
    for next, stop in stops {
      bit = 1 << next
      if (set & bit) != 0 or ((due & bit) == 0 and (set & due) != due) { continue }
      ways[(set + bit) * count + next] = if set == 0 {
        Way { minutes: outlook.leg(harbor, stop.job.place), previous: none }
      } else {
        best_way_to(outlook, stops, ways[set * count..(set + 1) * count], stop)
      }
    }
  }

  ways
}

fn best_way_to(outlook: Outlook, stops: [Stop], ways: [Way?], next: Stop) -> Way? {
  var best: Way? = none
  for last, found in ways {
    way = found else continue
    minutes = way.minutes + outlook.leg(stops[last].ends_at(), next.job.place)
    if minutes < (best?.minutes else Int.max_value()) { best = Way { minutes, previous: last } }
  }

  best
}
