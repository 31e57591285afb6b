import ./fixtures { Site, outlook_of }

test "a trip's time has the run out, the work, any carrying, and the run home" {
  sites = [
    Site { east: 30, south: 0, soak: 3, minutes: 20 },
    Site { east: 30, south: 40, soak: 3, minutes: 25 },
  ]
  outlook = outlook_of(sites, 600, berths: [(0, 40)])
  (first, second) = (outlook.jobs[0], outlook.jobs[1])
  expect outlook.minutes_for([]) == 0
  expect outlook.minutes_for([Stop { job: first }, Stop { job: second }]) == 30 + 20 + 40 + 25 + 50
  expect outlook.minutes_for([Stop { job: first, move_to: 3 }, Stop { job: second }])
    == 30 + 20 + 50 + 10 + 30 + 25 + 50
}
