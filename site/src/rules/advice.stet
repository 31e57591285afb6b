// Puts a survey to the planner, and turns its answer into what the page shows.
import ./book { Boat, Book, Choice, Fleet }
import ./history { Setting }
import ./learning { Lessons }
import ./waters { Waters }
import ./due
import ./geometry { Spot }
import ./planner
import ./route { Job, Outlook, Stop, harbor, hauls, last_place }
import ./search { Offer }
import ./sketch { Sketch }
import ./survey { Berth, Forecast, Survey, is_worth_a_move }

part lemmas/advice

// A string that's less full than this is still fishing well, and isn't worth fresh bait.
const ready_fill = 0.5

// Until there are hauls to go by, strings are ranked as if a full pot held this many crabs.
const guessed_full_pot = 10.0

pub data Shift { berth: Berth, gain: Int, way: List<Spot> }

// `arrives` is in minutes from leaving the harbor.
pub data Visit { string: Forecast, is_due: Bool, shift: Shift?, arrives: Int }

pub type Reason = still_filling | nothing_expected | no_time
pub data Left { string: Forecast, reason: Reason }

// A string that's to be hauled, with no way found by water to it, to its new spot, or to either.
pub data CutOff { key id: Int, name: Text, at_string: Bool, at_berth: Bool }

// `next_sailing` is the first sailing day after the trip. After a long stay, even a string that's
// set on the trip will be past the limit by then. `chosen` has the ids of the strings that were
// chosen for this day, and are still to be hauled.
pub data Advice {
  day: Int,
  next_sailing: Int,
  is_long_stay: Bool,
  visits: List<Visit>,
  missed: List<Forecast>,
  left: List<Left>,
  chosen: List<Int>,
  cut_off: List<CutOff>,
  minutes: Int,
  minutes_for_due: Int,
  track: List<Spot>,
  miles: F64,
}

pub fn Advice.crabs(self) -> Int? {
  if @visits.any(visit => visit.string.crabs is none) { return none }
  @visits.sum(visit => visit.string.crabs else 0)
}

// Some string would be hauled if there were time.
pub fn Advice.is_short_of_time(self) -> Bool {
  not @missed.is_empty() or @left.any(it => it.reason == :no_time)
}

// The chosen strings that are left for want of time. Any that are due are in `missed` instead.
pub fn Advice.unmet_choices(self) -> List<Forecast> {
  @left.map(it => it.string).filter(string => @chosen.has(string.id))
}

pub spec fn Advice.hauls(self, id: Int) -> Bool { @visits.any(visit => visit.string.id == id) }

pub spec fn Advice.names(self, id: Int) -> Bool { @missed.any(string => string.id == id) }

pub spec fn Advice.leaves(self, id: Int) -> Bool { @left.any(it => it.string.id == id) }

// Every string is planned for, and none is just left to go past the limit without a warning.
pub spec fn Advice.overlooks_none(self, fleet: Fleet) -> Bool {
  @next_sailing == fleet.in_port.next_sailing(@day)
    and (every string in fleet.strings {
      @hauls(string.id) or @names(string.id) or @leaves(string.id)
    })
    and every it in @left {
      @is_long_stay or it.string.soak + @next_sailing - @day <= fleet.boat.longest_soak
    }
}

// It's chosen for that day, and hasn't been hauled or set on it.
pub spec fn is_chosen(string: Forecast, fleet: Fleet, day: Int) -> Bool {
  string.soak > 0 and fleet.choices.has(Choice { day, string_id: string.id })
}

spec fn chosen_ids(survey: Survey, fleet: Fleet) -> [Int] {
  fleet.choices
    .filter(
      it => it.day == survey.day
        and survey.strings.any(string => string.id == it.string_id and string.soak > 0)
    )
    .map(it => it.string_id)
}

// A chosen string is left only for want of time, and is still shown as chosen.
pub spec fn Advice.heeds_choices(self, fleet: Fleet) -> Bool {
  every it in @left {
    if is_chosen(it.string, fleet, @day) { it.reason == :no_time and @chosen.has(it.string.id) }
  }
}

spec fn shift_apart(visits: [Visit]) -> Bool {
  every later in 0..visits.size {
    every earlier in 0..later {
      if visits[earlier].shift is some(one) and visits[later].shift is some(other) {
        one.berth.spot != other.berth.spot
      }
    }
  }
}

pub fn advise(fleet: Fleet, survey: Survey, minutes: Size) -> Advice {
  spec limit = fleet.boat.longest_soak
  spec wait = result.next_sailing - survey.day
  spec asked = outlook_for(fleet, survey, minutes)
  spec due_soak = asked.due_soak

  // A string is due if it would be past the limit by the next sailing day, unless it's freshly set.
  claim result.day == survey.day and result.next_sailing == fleet.in_port.next_sailing(survey.day)
  claim every soak: Int { (soak >= due_soak) == (soak > 0 and soak + wait > limit) }
  claim result.is_long_stay == (wait > limit)

  // It tells the planner's route and no other, so all that's proved of that route holds here.
  spec stops = planner.plan(asked, offers(asked, survey)).stops
  claim result.visits.size == stops.size
    and every i, visit in result.visits { visit.tells(stops[i], survey, due_soak) }
  claim result.minutes == asked.trip_minutes(stops) and result.minutes <= minutes

  // No string is hauled twice, those that are due come first, and no other is under half full
  // unless it's chosen.
  claim result.visits.all_distinct(visit => visit.string.id)
  claim every i in 1..result.visits.size {
    if result.visits[i].string.soak >= due_soak { result.visits[i - 1].string.soak >= due_soak }
  }

  claim every visit in result.visits {
    visit.string.soak >= due_soak
      or is_chosen(visit.string, fleet, survey.day)
      or not (visit.string.fill < 0.5)
  }

  // Just this day's choices count.
  claim every string in survey.strings {
    result.chosen.has(string.id) == is_chosen(string, fleet, survey.day)
  }

  claim result.heeds_choices(fleet)

  // Each string that isn't hauled is named if it's due, and otherwise it's left.
  claim every string in survey.strings {
    result.names(string.id) == (string.soak >= due_soak and not result.hauls(string.id))
      and result.leaves(string.id) == (string.soak < due_soak and not result.hauls(string.id))
  }

  claim every it in result.visits {
    any string in survey.strings { identical(it.string, string) }
  }

  claim every named in result.missed {
    any string in survey.strings { identical(named, string) }
  }

  claim every it in result.left {
    any string in survey.strings { identical(it.string, string) }
  }

  // None is named if the day is as long as the due strings are said to need.
  claim result.missed.is_empty() or result.minutes_for_due > minutes

  // Every move is one that the survey found for that string, and no two end at the same spot.
  claim every visit in result.visits {
    if visit.shift is some(shift) {
      any move in survey.moves {
        survey.strings[move.string].id == visit.string.id
          and survey.berths[move.berth] == shift.berth
      }
    }
  }

  claim shift_apart(result.visits)

  outlook = outlook_for(fleet, survey, minutes)
  plan = planner.plan(outlook, offers(outlook, survey))
  resting = outlook.jobs.filter(job => not outlook.is_due(job) and not hauls(plan.stops, job))
  track = track_of(plan.stops, survey)
  told = visits(outlook, survey, plan.stops)

  // A string's position in the survey ties its visit to its job.
  prove every i, job in outlook.jobs {
    told.any(visit => visit.string.id == survey.strings[i].id) == hauls(plan.stops, job)
  }

  // It ties a string that's named to its job too.
  missed = plan.missed.map(job => survey.strings[job.id])
  prove every i, job in outlook.jobs {
    missed.any(string => string.id == survey.strings[i].id)
      == (outlook.is_due(job) and not hauls(plan.stops, job))
  }

  next_sailing = fleet.in_port.next_sailing(survey.day)
  Advice {
    day: survey.day,
    next_sailing,
    is_long_stay: next_sailing - survey.day > fleet.boat.longest_soak,
    visits: told,
    missed,
    left: resting.map(job => left(survey.strings[job.id], outlook.chosen.has(job))),
    chosen: outlook.chosen.map(job => survey.strings[job.id].id),
    cut_off: cut_off(plan.stops, survey, fleet.sketch),
    minutes: outlook.minutes_for(plan.stops),
    minutes_for_due: due.minutes_for_all(outlook, outlook.jobs.filter(job => outlook.is_due(job))),
    track,
    miles: fleet.sketch.miles(geometry.length_of(track)),
  }
}

// A job's id is its string's position in the survey. Times are rounded up, so as never to flatter.
fn outlook_for(fleet: Fleet, survey: Survey, minutes: Size) -> Outlook {
  spec wait = fleet.in_port.next_sailing(survey.day) - survey.day
  claim result.minutes == minutes
  claim every soak: Int {
    (soak >= result.due_soak) == (soak > 0 and soak + wait > fleet.boat.longest_soak)
  }

  // Each string is one job, at its own place, with its own soak and just enough time for its pots.
  claim result.jobs.size == survey.strings.size
  claim every i, job in result.jobs {
    job.id == i and job.place == i + 1 and job.soak == survey.strings[i].soak
  }

  claim every i, job in result.jobs {
    (job.minutes - 1) * fleet.boat.pots_an_hour
      < 60 * survey.strings[i].pots
      <= job.minutes * fleet.boat.pots_an_hour
  }

  claim result.legs.size == survey.courses.size and every from, row in survey.courses {
    result.legs[from].size == row.size and every to, course in row {
      result.legs[from][to] == minutes_to_steam(course.length, fleet)
    }
  }

  // It's given the day's choices, in their order.
  claim result.chosen.map(job => survey.strings[job.id].id) == chosen_ids(survey, fleet)
  claim every job in result.chosen { result.jobs.has(job) }
  claim every i, job in result.jobs {
    result.chosen.has(job) == is_chosen(survey.strings[i], fleet, survey.day)
  }

  jobs = List.filled_by(survey.strings.size, i => {
    string = survey.strings[i]
    Job {
      id: i,
      place: i + 1,
      soak: string.soak,
      minutes: (60 * string.pots).ceil_div(fleet.boat.pots_an_hour),
    }
  })

  legs = survey.courses.map(row => row.map(course => minutes_to_steam(course.length, fleet)))
  days_in_port = fleet.in_port.next_sailing(survey.day) - survey.day - 1
  chosen = chosen_in(survey, fleet).map(i => jobs[i])
  Outlook { jobs, legs, due_soak: max(1, fleet.boat.longest_soak - days_in_port), minutes, chosen }
}

// The positions in the survey of the strings that are chosen, in the order that they were.
fn chosen_in(survey: Survey, fleet: Fleet) -> List<Size> {
  claim every i in result { i < survey.strings.size }
  claim result.map(i => survey.strings[i].id) == chosen_ids(survey, fleet)

  fleet.choices.filter_map(choice => {
    if choice.day != survey.day { return none }
    survey.strings.find_where(string => string.id == choice.string_id and string.soak > 0)
  })
}

fn minutes_to_steam(length: F64, fleet: Fleet) -> Int {
  (60.0 * fleet.sketch.miles(length) / F64(fleet.boat.knots)).ceil().to_int_clamped()
}

// The stop moves its string, if at all, by one of the survey's moves for it.
spec fn is_surveyed(stop: Stop, survey: Survey) -> Bool {
  stop.move_to is none or any move in survey.moves {
    move.string == stop.job.id and stop.move_to == 1 + survey.strings.size + move.berth
  }
}

// The visit is to the stop's string, and shifts it to the stop's berth.
spec fn Visit.tells(self, stop: Stop, survey: Survey, due_soak: Int) -> Bool {
  0 <= stop.job.id < survey.strings.size
    and identical(@string, survey.strings[stop.job.id])
    and @is_due == (@string.soak >= due_soak)
    and (@shift is none) == (stop.move_to is none)
    and if @shift is some(shift) and stop.move_to is some(place) {
      survey.berths.get(place - 1 - survey.strings.size) == shift.berth
    }
}

fn berth_place(survey: Survey, berth: Size) -> Size { 1 + survey.strings.size + berth }

fn offers(outlook: Outlook, survey: Survey) -> List<Offer> {
  proved require outlook.jobs.size == survey.strings.size
    and every i, job in outlook.jobs { job.id == i }
  claim every offer in result { is_surveyed(offer.stop, survey) }
  claim every offer in result {
    survey.strings.get(offer.stop.job.id) is some(string)
      and (offer.stop.job.soak >= outlook.due_soak
        or outlook.chosen.has(offer.stop.job)
        or not (string.fill < 0.5))
  }

  var found = List<Offer>()
  for i, string in survey.strings {
    job = outlook.jobs[i]
    if string.fill < ready_fill and not outlook.is_due(job) and not outlook.chosen.has(job) {
      continue
    }

    worth = string.crabs else (F64(string.pots) * guessed_full_pot * string.fill).to_int_clamped()
    found.push(Offer { stop: Stop { job }, worth })
    for move in survey.moves.filter(move => move.string == i) {
      stop = Stop { job, move_to: berth_place(survey, move.berth) }
      found.push(Offer { stop, worth: worth + move.gain })
    }
  }

  found
}

fn visits(outlook: Outlook, survey: Survey, stops: [Stop]) -> List<Visit> {
  proved require every stop in stops {
    is_surveyed(stop, survey) and survey.strings.get(stop.job.id)?.soak == stop.job.soak
  }

  claim result.size == stops.size
    and every i, visit in result { visit.tells(stops[i], survey, outlook.due_soak) }
  claim every i, visit in result {
    visit.arrives
      == outlook.minutes_out(stops[..i])
        + outlook.steaming(last_place(stops[..i]), stops[i].job.place)
  }

  var found = List<Visit>(), clock = 0, place: Size = harbor
  for done, stop in stops {
    invariant clock == outlook.minutes_out(stops[..done]) and place == last_place(stops[..done])

    clock += outlook.leg(place, stop.job.place)
    move = survey.moves.first_where(
      it => it.string == stop.job.id and stop.move_to == berth_place(survey, it.berth)
    )
    found.push(Visit {
      string: survey.strings[stop.job.id],
      is_due: outlook.is_due(stop.job),
      shift: move.map(it => Shift {
        berth: survey.berths[it.berth],
        gain: it.gain,
        way: survey.courses[stop.job.place][stop.ends_at()].spots,
      }),
      arrives: clock,
    })

    clock += outlook.minutes_at(stop)
    place = stop.ends_at()
  }

  found
}

fn left(string: Forecast, is_wanted: Bool) -> Left {
  claim identical(result.string, string) and if is_wanted { result.reason == :no_time }

  if is_wanted { return Left { string, reason: :no_time } }
  if string.fill < ready_fill { return Left { string, reason: :still_filling } }
  Left { string, reason: if string.crabs == 0 { :nothing_expected } else { :no_time } }
}

fn cut_off(stops: [Stop], survey: Survey, sketch: Sketch) -> List<CutOff> {
  stops.filter_map(stop => {
    (string, place) = (survey.strings[stop.job.id], stop.job.place)

    // Land may have been drawn over a string since it was set.
    at_string = survey.courses[harbor][place].is_over_land or sketch.is_land(string.spot)
    at_berth = stop.move_to is some(berth) and survey.courses[harbor][berth].is_over_land
    if not (at_string or at_berth) { return none }
    CutOff { id: string.id, name: string.name, at_string, at_berth }
  })
}

fn track_of(stops: [Stop], survey: Survey) -> List<Spot> {
  places: List<Size> =
    [harbor] + stops.flat_map(stop => [stop.job.place, stop.ends_at()]) + [harbor]
  var track = copy survey.courses[harbor][harbor].spots
  for i in 1..places.size {
    track.extend(survey.courses[places[i - 1]][places[i]].spots[1..])
  }

  track
}
