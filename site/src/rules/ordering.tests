import random
import ./due
import ./fixtures { Site, ids, orders, outlook_of }

test "no order with the due strings first is quicker" (sites: List<Site>) {
  outlook = outlook_of(sites.first_items(5), 0, berths: [(40, -25)])
  stops = outlook.jobs.map(job => Stop {
    job,
    move_to: if job.id == 2 { outlook.jobs.size + 1 } else { none },
  })

  allowed = orders(stops).filter(order => order.is_sorted_by(stop => not outlook.is_due(stop.job)))
  found = quickest(outlook, stops)
  expect allowed.any(order => ids(order) == ids(found))
  expect allowed.all(order => outlook.minutes_for(order) >= outlook.minutes_for(found))
}

// The least time for all of the stops, however many there are.
fn least_minutes(outlook: Outlook, stops: [Stop]) -> Int {
  endings = best_ways(outlook, stops).last_items(stops.size).list()
  totals = List.filled_by(stops.size, i => {
    way = endings[i] else panic("they're all due, so any can come last")
    way.minutes + outlook.leg(stops[i].ends_at(), harbor) + stops.sum(stop => stop.job.minutes)
  })

  totals.min() else 0
}

test "on made-up days with 11 to 13 due strings, their round is nearly always the quickest" {
  set_time_limit(120s)
  var rng = random.new(1), wasted = List<Int>()
  for day in 0..60 {
    sites = List.filled_by(11 + day % 3, _ => Site {
      east: i8(rng.below(80)),
      south: i8(rng.below(60) - 30),
      soak: u8(7 + rng.below(4)),
      minutes: 15,
    })

    outlook = outlook_of(sites, 0)
    least = least_minutes(outlook, outlook.jobs.map(job => Stop { job }))
    wasted.push(due.minutes_for_all(outlook, outlook.jobs) - least)
  }

  expect wasted.count(minutes => minutes == 0) >= 54
  expect wasted.all(minutes => 0 <= minutes < 15)
}

type Many = List<Site> where 11 <= it.size <= 14

test "a long route keeps its stops, with the due ones first, and gets no slower" (sites: Many) {
  outlook = outlook_of(sites, 0, berths: [(40, -25)])
  stops = outlook.jobs
    .map(job => Stop { job, move_to: if job.id == 2 { sites.size + 1 } else { none } })
    .sorted_by(stop => not outlook.is_due(stop.job))
  found = quickest(outlook, stops)
  expect found.sorted_by(stop => stop.job.id) == stops.sorted_by(stop => stop.job.id)
  expect found.is_sorted_by(stop => not outlook.is_due(stop.job))
  expect outlook.minutes_for(found) <= outlook.minutes_for(stops)
}

test "a stretch is passed over just if no way of rearranging it is quicker" (sites: List<Site>) {
  outlook = outlook_of(sites.first_items(6), 0, berths: [(40, -25)])
  stops = outlook.jobs.map(job => Stop {
    job,
    move_to: if job.id == 2 { outlook.jobs.size + 1 } else { none },
  })

  for from in 0..stops.size {
    for to in from + 2..=stops.size {
      expect can_shorten(outlook, stops, from, to) == rearranged(stops, from, to)
        .any(it => outlook.minutes_for(it) < outlook.minutes_for(stops))
    }
  }
}
