// A day's work as plain numbers: the strings that could be hauled, and the minutes between places.

// Places are numbered, and the harbor is the first.
pub const harbor = 0

// Stacking a string on deck and shooting it again takes this much longer than running it back.
pub const moving_minutes = 10

// A string in the water. `soak` is its days there by the day of the trip.
pub data Job { id: Int, place: Size, soak: Int, minutes: Int }

// A string to haul, and the place to carry it to if it's to be moved.
pub data Stop { job: Job, move_to: Size? = none }

pub fn Stop.ends_at(self) -> Size { @move_to else @job.place }

// `legs` has the minutes of steaming from each place to each. A string is due if it has soaked for
// `due_soak` days or more. `chosen` has the jobs that the family chose, in the order that they did.
pub data Outlook {
  jobs: List<Job>,
  legs: List<List<Int>>,
  due_soak: Int,
  minutes: Size,
  chosen: List<Job> = [],
}

pub fn Outlook.is_due(self, job: Job) -> Bool { job.soak >= @due_soak }

pub fn Outlook.has_due_first(self, stops: [Stop]) -> Bool {
  claim result == every i in 1..stops.size {
    if stops[i].job.soak >= @due_soak { stops[i - 1].job.soak >= @due_soak }
  }

  for i in 1..stops.size {
    if @is_due(stops[i].job) and not @is_due(stops[i - 1].job) { return false }
  }

  true
}

pub fn Outlook.leg(self, from: Size, to: Size) -> Int { @legs[from][to] }

// The minutes from reaching a string until it's back in the water.
pub fn Outlook.minutes_at(self, stop: Stop) -> Int {
  to = stop.move_to else return stop.job.minutes
  stop.job.minutes + @leg(stop.job.place, to) + moving_minutes
}

// What a trip takes, said without the code's helpers so that the claims can judge them. The boat
// steams to each string from wherever it last was, works it, and at the end steams home.
pub spec fn Outlook.trip_minutes(self, stops: [Stop]) -> Int {
  if stops.is_empty() { 0 } else { @minutes_out(stops) + @steaming(last_place(stops), harbor) }
}

// From leaving the harbor until the last of these strings is back in the water.
pub spec fn Outlook.minutes_out(self, stops: [Stop]) -> Int {
  stop = stops.last() else return 0
  earlier = stops[..stops.size - 1]
  carrying = if stop.move_to is some(berth) { @steaming(stop.job.place, berth) + 10 } else { 0 }
  @minutes_out(earlier)
    + @steaming(last_place(earlier), stop.job.place)
    + stop.job.minutes
    + carrying
}

pub spec fn last_place(stops: [Stop]) -> Size {
  stop = stops.last() else return harbor
  stop.move_to else stop.job.place
}

pub spec fn Outlook.steaming(self, from: Size, to: Size) -> Int {
  if from < @legs.size and to < @legs[from].size { @legs[from][to] } else { 0 }
}

// The minutes from leaving the harbor until the boat is back.
pub fn Outlook.minutes_for(self, stops: [Stop]) -> Int {
  claim result == @trip_minutes(stops)

  if stops.is_empty() { return 0 }
  var minutes = 0, place: Size = harbor
  for stop in stops {
    minutes += @leg(place, stop.job.place) + @minutes_at(stop)
    place = stop.ends_at()
  }

  minutes + @leg(place, harbor)
}

pub fn Outlook.fits(self, stops: [Stop]) -> Bool { @minutes_for(stops) <= @minutes }

pub fn hauls(stops: [Stop], job: Job) -> Bool {
  claim result == any stop in stops { stop.job == job }

  stops.any(stop => stop.job == job)
}

pub fn has_no_repeats(stops: [Stop]) -> Bool {
  claim result == every later in 0..stops.size {
    every earlier in 0..later { stops[earlier].job != stops[later].job }
  }

  for i, stop in stops {
    if hauls(stops[..i], stop.job) { return false }
  }

  true
}

pub fn inserted(stops: [Stop], at: Size, stop: Stop) -> List<Stop> {
  require at <= stops.size

  stops[..at] + [stop] + stops[at..]
}

// Where the boat comes from to make the stop at a position.
pub fn place_before(stops: [Stop], at: Size) -> Size {
  if at == 0 { harbor } else { stops[at - 1].ends_at() }
}

// Where the stop at a position begins. After the last, the boat goes home.
pub fn place_at(stops: [Stop], at: Size) -> Size { stops.get(at)?.job.place else harbor }
