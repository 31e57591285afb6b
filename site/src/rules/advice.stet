// Puts a survey to the planner, and turns its answer into what the page shows.
import ./book { Book }
import ./due
import ./geometry { Spot }
import ./planner
import ./route { Job, Outlook, Stop, harbor, hauls }
import ./search { Offer }
import ./survey { Berth, Forecast, Survey }

// A string that's less full than this is still fishing well, and isn't worth fresh bait.
const ready_fill = 0.5

// Until there are hauls to go by, strings are ranked as if a full pot held this many crabs.
const guessed_full_pot = 10.0

pub data Shift { berth: Berth, gain: Int, way: List<Spot> }

// `arrives` is in minutes from leaving the harbor.
pub data Visit { string: Forecast, is_due: Bool, shift: Shift?, arrives: Int }

pub type Reason = still_filling | nothing_expected | no_time
pub data Left { string: Forecast, reason: Reason }

pub data Advice {
  visits: List<Visit>,
  missed: List<Forecast>,
  left: List<Left>,
  minutes: Int,
  minutes_for_due: Int,
  track: List<Spot>,
  miles: F64,
}

pub fn Advice.crabs(self) -> Int? {
  if @visits.any(visit => visit.string.crabs is none) { return none }
  @visits.sum(visit => visit.string.crabs else 0)
}

pub fn advise(book: Book, survey: Survey, minutes: Size) -> Advice {
  outlook = outlook_for(book, survey, minutes)
  plan = planner.plan(outlook, offers(outlook, survey))
  resting = outlook.jobs.filter(job => not outlook.is_due(job) and not hauls(plan.stops, job))
  track = track_of(plan.stops, survey)
  Advice {
    visits: visits(outlook, survey, plan.stops),
    missed: plan.missed.map(job => survey.strings[job.id]),
    left: resting.map(job => left(survey.strings[job.id])),
    minutes: outlook.minutes_for(plan.stops),
    minutes_for_due: due.minutes_for_all(outlook, outlook.jobs.filter(job => outlook.is_due(job))),
    track,
    miles: book.sketch.miles(geometry.length_of(track)),
  }
}

// A job's id is its string's position in the survey. Times are rounded up, so as never to flatter.
fn outlook_for(book: Book, survey: Survey, minutes: Size) -> Outlook {
  jobs = List.filled_by(survey.strings.size, i => {
    string = survey.strings[i]
    Job {
      id: i,
      place: i + 1,
      soak: string.soak,
      minutes: (60 * string.pots).ceil_div(book.boat.pots_an_hour),
    }
  })

  legs = survey.courses.map(row => row.map(course => {
    (60.0 * book.sketch.miles(course.length) / F64(book.boat.knots)).ceil().to_int_clamped()
  }))

  Outlook { jobs, legs, longest_soak: book.boat.longest_soak, minutes }
}

fn berth_place(survey: Survey, berth: Size) -> Size { 1 + survey.strings.size + berth }

fn offers(outlook: Outlook, survey: Survey) -> List<Offer> {
  var found = List<Offer>()
  for i, string in survey.strings {
    job = outlook.jobs[i]
    if string.fill < ready_fill and not outlook.is_due(job) { continue }
    worth = string.crabs else (F64(string.pots) * guessed_full_pot * string.fill).to_int_clamped()
    found.push(Offer { stop: Stop { job }, worth })
    for move in survey.moves.filter(move => move.string == i) {
      stop = Stop { job, move_to: berth_place(survey, move.berth) }
      found.push(Offer { stop, worth: worth + move.gain })
    }
  }

  found
}

fn visits(outlook: Outlook, survey: Survey, stops: [Stop]) -> List<Visit> {
  var found = List<Visit>(), clock = 0, place: Size = harbor
  for stop in stops {
    clock += outlook.leg(place, stop.job.place)
    move = survey.moves.first_where(
      it => it.string == stop.job.id and stop.move_to == berth_place(survey, it.berth)
    )
    found.push(Visit {
      string: survey.strings[stop.job.id],
      is_due: outlook.is_due(stop.job),
      shift: move.map(it => Shift {
        berth: survey.berths[it.berth],
        gain: it.gain,
        way: survey.courses[stop.job.place][stop.ends_at()].spots,
      }),
      arrives: clock,
    })

    clock += outlook.minutes_at(stop)
    place = stop.ends_at()
  }

  found
}

fn left(string: Forecast) -> Left {
  if string.fill < ready_fill { return Left { string, reason: :still_filling } }
  Left { string, reason: if string.crabs == 0 { :nothing_expected } else { :no_time } }
}

fn track_of(stops: [Stop], survey: Survey) -> List<Spot> {
  places: List<Size> =
    [harbor] + stops.flat_map(stop => [stop.job.place, stop.ends_at()]) + [harbor]
  var track = copy survey.courses[harbor][harbor].spots
  for i in 1..places.size {
    track.extend(survey.courses[places[i - 1]][places[i]].spots[1..])
  }

  track
}
