import ./fixtures { Site, ids, orders, outlook_of }

test "when only one will fit, it's the one that has soaked longer, though it's farther" {
  outlook = outlook_of(
    [
      Site { east: 10, south: 0, soak: 7, minutes: 30 },
      Site { east: -40, south: 0, soak: 9, minutes: 30 },
    ],
    110,
  )
  expect ids(first_round(outlook, outlook.jobs)) == [2]
  expect minutes_for_all(outlook, outlook.jobs) == 160
}

test "a string that's out of reach doesn't hold up the others" {
  outlook = outlook_of(
    [
      Site { east: 10, south: 0, soak: 7, minutes: 30 },
      Site { east: -40, south: 0, soak: 9, minutes: 30 },
    ],
    109,
  )
  expect ids(first_round(outlook, outlook.jobs)) == [1]
}

// The time for these stops, in the quickest of all their orders.
fn least_minutes(outlook: Outlook, stops: [Stop]) -> Int {
  orders(stops).map(order => outlook.minutes_for(order)).min() else panic("there's always an order")
}

test "the round matches a model that tries every order" (
  sites: List<Site>,
  minutes: u8,
  is_after_a_blow: Bool,
) {
  soaked = sites.first_items(5)
    .map(site => Site { ..site, soak: if is_after_a_blow { site.soak % 2 } else { site.soak } })
  outlook = outlook_of(soaked, 4 * Int(minutes))
  var expected = List<Stop>()
  loop {
    waiting = outlook.jobs.filter(job => not ids(expected).has(job.id))
    timed = waiting.map(job => (job, least_minutes(outlook, expected + [Stop { job }])))
    fitting = timed.filter(((_, time)) => time <= outlook.minutes)
    (next, _) = fitting.min_by(((job, time)) => (-job.soak, time, job.id)) else break
    expected.push(Stop { job: next })
  }

  all_due = Outlook { ..outlook, due_soak: 0 }
  expect ids(first_round(all_due, outlook.jobs)).sorted() == ids(expected).sorted()
}

test "the time that's said to be enough for them all is enough" (sites: List<Site>) {
  outlook = Outlook { ..outlook_of(sites.first_items(6), 0), due_soak: 0 }
  longer = Outlook { ..outlook, minutes: minutes_for_all(outlook, outlook.jobs) }
  expect first_round(longer, outlook.jobs).size == outlook.jobs.size
}

test "twelve due strings are all hauled on a day that has time for them" {
  places: List<(i8, i8)> = [
    (20, -10), (70, -30), (70, -30), (70, 0), (40, -10), (0, 10), (30, -30), (0, 0), (60, -20),
    (10, -20), (80, 10), (40, 30),
  ]
  sites = places.map(((east, south)) => Site { east, south, soak: 7, minutes: 15 })
  outlook = outlook_of(sites, 450)
  by_hand = [6, 12, 11, 4, 3, 2, 9, 5, 7, 1, 10, 8].map(id => Stop { job: outlook.jobs[id - 1] })
  expect outlook.fits(by_hand)
  expect first_round(outlook, outlook.jobs).size == 12
}

test "among equal soaks, hauling counts toward the time, and a tie goes to the one entered first" {
  hauling: u8 = each(49, 50, 51)
  outlook = outlook_of(
    [
      Site { east: -20, south: 0, soak: 7, minutes: 30 },
      Site { east: 10, south: 0, soak: 7, minutes: hauling },
    ],
    100,
  )
  expect ids(first_round(outlook, outlook.jobs)) == if hauling < 50 { [2] } else { [1] }
}
