import ./fixtures { Site, ids, orders, outlook_of }

test "when only one will fit, it's the one that has soaked longer, though it's farther" {
  outlook = outlook_of(
    [
      Site { east: 10, south: 0, soak: 7, minutes: 30 },
      Site { east: -40, south: 0, soak: 9, minutes: 30 },
    ],
    110,
  )
  expect ids(first_round(outlook, outlook.jobs)) == [2]
  expect minutes_for_all(outlook, outlook.jobs) == 160
}

test "a string that's out of reach doesn't hold up the others" {
  outlook = outlook_of(
    [
      Site { east: 10, south: 0, soak: 7, minutes: 30 },
      Site { east: -40, south: 0, soak: 9, minutes: 30 },
    ],
    109,
  )
  expect ids(first_round(outlook, outlook.jobs)) == [1]
}

test "the round matches a model that tries every order" (sites: List<Site>, minutes: u8) {
  outlook = outlook_of(sites.first_items(5), 4 * Int(minutes))
  var expected = List<Stop>()
  for job in outlook.jobs.sorted_by(job => -job.soak) {
    if orders(expected + [Stop { job }]).any(order => outlook.fits(order)) {
      expected.push(Stop { job })
    }
  }

  all_due = Outlook { ..outlook, longest_soak: 0 }
  expect ids(first_round(all_due, outlook.jobs)).sorted() == ids(expected).sorted()
}

test "the time that's said to be enough for them all is enough" (sites: List<Site>) {
  outlook = Outlook { ..outlook_of(sites.first_items(6), 0), longest_soak: 0 }
  longer = Outlook { ..outlook, minutes: minutes_for_all(outlook, outlook.jobs) }
  expect first_round(longer, outlook.jobs).size == outlook.jobs.size
}

test "twelve due strings are all hauled on a day that has time for them" {
  places: List<(i8, i8)> = [
    (20, -10), (70, -30), (70, -30), (70, 0), (40, -10), (0, 10), (30, -30), (0, 0), (60, -20),
    (10, -20), (80, 10), (40, 30),
  ]
  sites = places.map(((east, south)) => Site { east, south, soak: 7, minutes: 15 })
  outlook = outlook_of(sites, 450)
  by_hand = [6, 12, 11, 4, 3, 2, 9, 5, 7, 1, 10, 8].map(id => Stop { job: outlook.jobs[id - 1] })
  expect outlook.fits(by_hand)
  expect first_round(outlook, outlook.jobs).size == 12
}
