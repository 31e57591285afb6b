import ./fixtures { Site, ids, orders, outlook_of }

test "no order with the due strings first is quicker" (sites: List<Site>) {
  outlook = outlook_of(sites.first_items(5), 0, berths: [(40, -25)])
  stops = outlook.jobs.map(job => Stop {
    job,
    move_to: if job.id == 2 { outlook.jobs.size + 1 } else { none },
  })

  allowed = orders(stops).filter(order => order.is_sorted_by(stop => not outlook.is_due(stop.job)))
  found = quickest(outlook, stops)
  expect allowed.any(order => ids(order) == ids(found))
  expect allowed.all(order => outlook.minutes_for(order) >= outlook.minutes_for(found))
}
