// What the hauls say about each ground, once the length of each soak is allowed for.
import ./book { Catch }
import ./curve { Curve, Fit }
import ./history { Day }

// A haul counts for half as much with each week that passes.
const memory_days = 7.0

// A haul that's more than this many days older than another says little beside it.
pub const days_to_trust = 21

// A ground that's gone unhauled for more days than this may have changed altogether.
const days_to_forecast = 60

// Grounds are compared by what a pot would hold after a soak of this many days.
pub const fair_soak = 3

// Recent averages over some hauls. `full_pot` is the richness: the crabs that a pot would end up
// with. `close_hauls` leaves out those that are over three weeks older than the last.
pub data Rating {
  hauls: Int,
  close_hauls: Int,
  last_day: Day,
  logged_per_pot: F64,
  soak_days: F64,
  full_pot: F64,
  fair_per_pot: F64,
}

// It's none if no pots came up.
pub fn rate(curve: Curve, catches: [Catch]) -> Rating? {
  claim (result is none) == catches.all(entry => entry.soak.pots() <= 0)
  claim if result is some(rating) {
    catches.any(entry => entry.soak.pots() > 0 and entry.soak.haul.day == rating.last_day)
      and catches.all(entry => entry.soak.pots() <= 0 or entry.soak.haul.day <= rating.last_day)
      and rating.close_hauls == catches.count(
        entry => entry.soak.pots() > 0 and rating.last_day - 21 <= entry.soak.haul.day
      )
  }

  counted = catches.filter(entry => entry.soak.pots() > 0)
  last_day = try counted.map(entry => entry.soak.haul.day).max()
  var crabs = 0.0, pots = 0.0, pot_days = 0.0, full_pots = 0.0
  for entry in counted {
    weight = (F64(entry.soak.haul.day - last_day) / memory_days).exp2()
    crabs += weight * F64(entry.soak.haul.crabs)
    pots += weight * F64(entry.soak.pots())
    pot_days += weight * F64(entry.soak.pots() * entry.soak.days())
    full_pots += weight * curve.full_pots(entry)
  }

  Rating {
    hauls: counted.size,
    close_hauls: counted.count(entry => last_day - entry.soak.haul.day <= days_to_trust),
    last_day,
    logged_per_pot: crabs / pots,
    soak_days: pot_days / pots,
    full_pot: crabs / full_pots,
    fair_per_pot: crabs / full_pots * curve.fill(F64(fair_soak)),
  }
}

pub data Lessons { fit: Fit, grounds: Map<Int, Rating>, overall: Rating? }

pub fn learn(catches: [Catch]) -> Lessons {
  // A ground is rated by all the catches that are credited to it, and by no others.
  claim every id, rating in result.grounds {
    identical(rate(result.fit.curve, catches.filter(entry => entry.ground == id)), some(rating))
  }

  // Every ground that a pot has come up from is rated.
  claim every entry in catches {
    if entry.ground is some(id) and entry.soak.pots() > 0 { result.grounds.has(id) }
  }

  fit = curve.fit(catches)
  var grounds = Map<Int, Rating>()
  groups = catches.group_by(entry => entry.ground)
  for ground, group in groups {
    invariant every entry in catches {
      if entry.ground is some(id) and entry.soak.pots() > 0 {
        _rest.has(entry.ground) or grounds.has(id)
      }
    }

    if ground is some(id) and rate(fit.curve, group) is some(rating) { grounds[id] = rating }
  }

  Lessons { fit, grounds, overall: rate(fit.curve, catches) }
}

// What a full pot should hold on `day`. Open water is taken to be average, and so is a ground that
// hasn't been fished this season.
pub fn Lessons.full_pot(self, ground: Int?, day: Int) -> F64? {
  claim if ground is some(id) and @grounds.get(id) is some(rating) and rating.last_day >= day - 60 {
    identical(result, some(rating.full_pot))
  } else {
    identical(result, @overall?.full_pot)
  }

  if ground is some(id)
      and @grounds.get(id) is some(rating)
      and day - rating.last_day <= days_to_forecast {
    return rating.full_pot
  }

  @overall?.full_pot
}

// A ground's worth as each day's hauls showed it, from the day `since` on.
pub fn Lessons.trend(self, catches: [Catch], ground: Int, since: Int) -> List<Rating> {
  recent = catches.filter(entry => entry.ground == ground and entry.soak.haul.day >= since)
  days = recent.group_by(entry => entry.soak.haul.day).values()
  days.filter_map(hauls => rate(@fit.curve, hauls)).sorted_by(rating => rating.last_day)
}

// The same lessons, without the grounds that haven't been hauled in the last three weeks.
pub fn Lessons.lately(self, today: Int) -> Lessons {
  var kept = copy self
  kept.grounds.retain((_, rating) => today - rating.last_day <= days_to_trust)
  kept
}

// The ground that has the fullest pots in the log, and a different one that's really the richest.
pub fn Lessons.flattered(self) -> (Int, Int)? {
  ratings = @grounds.map((id, rating) => (id, rating))
  (seeming, seeming_rating) = try ratings.max_by(((_, rating)) => rating.logged_per_pot)
  (richest, richest_rating) = try ratings.max_by(((_, rating)) => rating.full_pot)
  if richest_rating.full_pot < 1.05 * seeming_rating.full_pot or seeming == richest { return none }
  (seeming, richest)
}
