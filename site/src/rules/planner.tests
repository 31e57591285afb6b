import random
import ./ordering
import ./fixtures { Site, ids, outlook_of, site }

fn offered(outlook: Outlook, worths: [Int]) -> List<Offer> {
  outlook.jobs.map(job => Offer { stop: Stop { job }, worth: worths[job.id - 1] })
}

test "an empty string at the limit comes before a full one that's nearer" {
  outlook = outlook_of([site(5, 4), site(40, 7)], each(110, 140))
  found = plan(outlook, offered(outlook, [900, 0]))
  expect ids(found.stops) == if outlook.minutes == 110 { [2] } else { [2, 1] }
  expect found.missed == []
}

test "a due string that won't fit is named, and the time goes to others" {
  outlook = outlook_of([site(5, 4), site(40, 7)], 109)
  found = plan(outlook, offered(outlook, [900, 900]))
  expect ids(found.stops) == [1] and found.missed.map(job => job.id) == [2]
}

test "with no time, nothing is hauled" {
  outlook = outlook_of([site(5, 4), site(40, 7)], 0)
  found = plan(outlook, offered(outlook, [900, 900]))
  expect found.stops == [] and found.missed.size == 1
}

test "a long run to good ground beats a short one to poor" {
  outlook = outlook_of([site(-5, 4), site(60, 4), site(60, 4)], 180)
  expect ids(plan(outlook, offered(outlook, [40, 100, 100])).stops).sorted() == [2, 3]
}

test "a string is moved if there's time, and only one goes to each berth" {
  outlook = outlook_of([site(10, 4), site(10, 4)], each(80, 500), berths: [(30, 0)])
  moves = outlook.jobs.map(job => Offer { stop: Stop { job, move_to: 3 }, worth: 15 })
  stops = plan(outlook, offered(outlook, [10, 10]) + moves).stops
  expect stops.size == 2
  expect stops.count(stop => stop.move_to == 3) == if outlook.minutes == 80 { 0 } else { 1 }
}

test "a proposal is turned down if two moves share a berth, or a move wasn't offered" {
  outlook = outlook_of([site(10, 4), site(10, 4)], 500, berths: [(30, 0), (35, 0), (40, 0)])
  offers = outlook.jobs.flat_map(job => [3, 4].map(berth => Offer {
    stop: Stop { job, move_to: berth },
    worth: 15,
  }))

  berth = each(3, 4, 5)
  proposal = [
    Stop { job: outlook.jobs[0], move_to: 3 },
    Stop { job: outlook.jobs[1], move_to: berth },
  ]
  expect keeps_the_rules(outlook, [], offers, proposal) == (berth == 4)
}

test "a proposal is turned down if it leaves out a chosen string that fits" {
  outlook = outlook_of([site(10, 4), site(10, 4)], 500)
  (offers, stops) = (offered(outlook, [0, 900]), outlook.jobs.map(job => Stop { job }))
  expect keeps_the_rules(outlook, stops[..1], offers, stops)
  expect not keeps_the_rules(outlook, stops[..1], offers, stops[1..])
}

test "the search's best route always keeps the rules" (
  sites: List<Site>,
  minutes: u8,
  picks: List<u8>,
) {
  var outlook = outlook_of(sites.first_items(7), 4 * Int(minutes), berths: [(30, 0)])
  outlook.chosen = picks.filter_map(pick => outlook.jobs.get(pick % 16))
  moves =
    outlook.jobs.map(job => Offer { stop: Stop { job, move_to: outlook.jobs.size + 1 }, worth: 50 })
  offers = offered(outlook, outlook.jobs.map(job => 10 + 7 * job.id)) + moves
  round =
    with_choices(outlook, first_round(outlook, outlook.jobs.filter(job => outlook.is_due(job))))
  expect plan(outlook, offers).stops == search.proposals(outlook, round, offers)[0]
}

// The most that any choice of strings could bring in.
fn best_possible(outlook: Outlook, offers: [Offer], taken: [Offer]) -> Int {
  if not outlook.fits(ordering.quickest(outlook, taken.map(offer => offer.stop))) { return 0 }
  first = offers.first() else return taken.sum(offer => offer.worth)
  max(
    best_possible(outlook, offers[1..], taken),
    best_possible(outlook, offers[1..], taken + [first]),
  )
}

test "on made-up days, the plan brings in nearly as much as the best possible" {
  var rng = random.new(1), planned = 0, possible = 0
  for _ in 0..40 {
    sites = List.filled_by(8, _ => {
      Site {
        east: i8(rng.below(70)),
        south: i8(rng.below(80) - 40),
        soak: 4,
        minutes: u8(20 + rng.below(25)),
      }
    })

    outlook = outlook_of(sites, 150 + rng.below(200))
    offers = offered(outlook, List.filled_by(8, _ => 20 + rng.below(150)))
    planned += plan(outlook, offers).stops.sum(stop => search.worth_of(stop, offers))
    possible += best_possible(outlook, offers, [])
  }

  expect 100 * planned >= 98 * possible
}

// Whether some order of the `rest`, with the due ones first, gets the boat home in time. It tries
// each, and gives up on one as soon as it's too late.
fn can_be_fitted(outlook: Outlook, place: Size, spare: Int, rest: [Stop]) -> Bool {
  if rest.is_empty() { return outlook.legs[place][0] <= spare }
  if rest.any(
    stop => outlook.legs[place][stop.job.place] + outlook.legs[stop.job.place][0] > spare
  ) {
    return false
  }

  due = rest.filter(stop => stop.job.soak >= outlook.due_soak)
  (if due.is_empty() { rest.list() } else { due }).any(next => {
    end = next.move_to else next.job.place
    carrying = if next.move_to is none { 0 } else { outlook.legs[next.job.place][end] + 10 }
    left = spare - outlook.legs[place][next.job.place] - carrying
    can_be_fitted(outlook, end, left, rest.filter(stop => stop != next))
  })
}

test "on made-up days of up to ten strings, no order has time for one that's left" (seed: u8) {
  set_time_limit(120s)
  var rng = random.new(seed)
  for count in 4..=10 {
    sites = List.filled_by(count, _ => Site {
      east: i8(rng.below(80)),
      south: i8(rng.below(80) - 40),
      soak: u8(3 + rng.below(7)),
      minutes: u8(5 + rng.below(25)),
    })

    // The hardest days have about enough time for them all.
    var outlook = outlook_of(sites, 0, berths: [(30, 0)])
    all = outlook.jobs.map(job => Stop { job }).sorted_by(stop => not outlook.is_due(stop.job))
    outlook.minutes =
      max(0, outlook.minutes_for(ordering.quickest(outlook, all)) + 30 - rng.below(90))
    outlook.chosen = outlook.jobs.filter(_ => rng.below(8) == 0)
    moves = outlook.jobs
      .filter(_ => rng.below(4) == 0)
      .map(job => Offer { stop: Stop { job, move_to: count + 1 }, worth: 200 })

    stops =
      plan(outlook, offered(outlook, outlook.jobs.map(_ => 20 + rng.below(150))) + moves).stops
    for job in outlook.jobs.filter(job => not hauls(stops, job)) {
      longer = stops + [Stop { job }]
      spare = outlook.minutes - longer.sum(stop => stop.job.minutes)
      expect not can_be_fitted(outlook, 0, spare, longer)
    }
  }
}
