// A day's work as plain numbers: the strings that could be hauled, and the minutes between places.

// Places are numbered, and the harbor is the first.
pub const harbor = 0

// Stacking a string on deck and shooting it again takes this much longer than running it back.
pub const moving_minutes = 10

// A string in the water. `soak` is its days there by the day of the trip.
pub data Job { id: Int, place: Size, soak: Int, minutes: Int }

// A string to haul, and the place to carry it to if it's to be moved.
pub data Stop { job: Job, move_to: Size? = none }

pub fn Stop.ends_at(self) -> Size { @move_to else @job.place }

// `legs` has the minutes of steaming from each place to each.
pub data Outlook { jobs: List<Job>, legs: List<List<Int>>, longest_soak: Int, minutes: Size }

pub fn Outlook.is_due(self, job: Job) -> Bool { job.soak >= @longest_soak }

pub fn Outlook.leg(self, from: Size, to: Size) -> Int { @legs[from][to] }

// The minutes from reaching a string until it's back in the water.
pub fn Outlook.minutes_at(self, stop: Stop) -> Int {
  to = stop.move_to else return stop.job.minutes
  stop.job.minutes + @leg(stop.job.place, to) + moving_minutes
}

// The minutes from leaving the harbor until the boat is back.
pub fn Outlook.minutes_for(self, stops: [Stop]) -> Int {
  if stops.is_empty() { return 0 }
  var minutes = 0, place: Size = harbor
  for stop in stops {
    minutes += @leg(place, stop.job.place) + @minutes_at(stop)
    place = stop.ends_at()
  }

  minutes + @leg(place, harbor)
}

pub fn Outlook.fits(self, stops: [Stop]) -> Bool { @minutes_for(stops) <= @minutes }

pub fn hauls(stops: [Stop], job: Job) -> Bool { stops.any(stop => stop.job == job) }

pub fn inserted(stops: [Stop], at: Size, stop: Stop) -> List<Stop> {
  require at <= stops.size

  stops[..at] + [stop] + stops[at..]
}
