import ./fixtures { Site, ids, orders, outlook_of, site }
import ./planner
import ./search { Offer }

fn choosing(outlook: Outlook, chosen: [Int]) -> Outlook {
  Outlook { ..outlook, chosen: chosen.filter_map(id => outlook.jobs.get(id - 1)) }
}

// The ids of the strings that are hauled, if only those that aren't chosen hold any crabs.
fn planned(outlook: Outlook) -> List<Int> {
  offers = outlook.jobs.map(job => Offer {
    stop: Stop { job },
    worth: if outlook.chosen.has(job) { 0 } else { 900 },
  })

  ids(planner.plan(outlook, offers).stops)
}

test "an empty string that's chosen takes the place of a full one, but not of a due one" {
  sites = [site(5, 4), site(40, 1), site(-10, 7)]
  expect planned(outlook_of(sites, 160)) == [3, 1]
  expect planned(choosing(outlook_of(sites, 160), [2])) == [3, 2]
  expect planned(choosing(outlook_of(sites, 159), [2])) == [3, 1]
}

test "choices get their time in turn, and one that won't fit doesn't hold up the next" {
  outlook = outlook_of([site(40, 1), site(-30, 1), site(10, 1)], 140)
  expect planned(choosing(outlook, [1, 2, 3])).sorted() == [1, 3]
  expect planned(choosing(outlook, [2, 1, 3])).sorted() == [2, 3]
}

test "a due string that's chosen doesn't go ahead of one that has soaked longer" {
  expect planned(choosing(outlook_of([site(10, 7), site(-40, 9)], 110), [1])) == [2]
}

test "a chosen string comes after the due ones, even if that's the long way round" {
  sites = [site(20, 7), site(-20, 7), Site { ..site(0, 1), south: 15 }]
  expect planned(choosing(outlook_of(sites, 190), [3])).find(3) == 2
  expect not planned(choosing(outlook_of(sites, 189), [3])).has(3)
}

test "a long round of due strings is turned about to end near a chosen one" {
  east: i8 = each(-60, 60)
  sites = List.filled_by(12, i => Site { east: i8(10 * i - 55), south: 50, soak: 7, minutes: 10 })
  outlook = outlook_of(sites + [Site { east, south: 50, soak: 1, minutes: 10 }], 399)
  expect planned(choosing(outlook, [13])).find(13) == 12
}

type Few = Int where 1 <= it <= 5

test "the choices match a model that tries every order" (
  sites: List<Site>,
  chosen: List<Few>,
  minutes: u8,
) {
  plain = outlook_of(sites.first_items(5), 4 * Int(minutes))
  outlook = choosing(plain, chosen.map(id => Int(id)))
  var expected = planner.plan(plain, []).stops
  for job in outlook.chosen {
    if job.soak >= 7 or ids(expected).has(job.id) { continue }
    allowed = orders(expected + [Stop { job }])
      .filter(order => order == order.sorted_by(stop => stop.job.soak < 7))
    if allowed.any(order => outlook.fits(order)) { expected.push(Stop { job }) }
  }

  bound =
    planned(outlook).filter(id => chosen.any(it => it == id) or outlook.jobs[id - 1].soak >= 7)
  expect bound.sorted() == ids(expected).sorted()
}
