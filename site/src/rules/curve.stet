// The filling curve. A pot fishes hardest on fresh bait, so it closes half of the gap to full in
// each equal stretch of time. That stretch is all there is to learn about the curve.
import ./book { Catch }

pub data Curve { half_days: F64 }

// How full a pot is after a soak, from 0 to 1.
pub fn Curve.fill(self, days: F64) -> F64 { 1.0 - (-days / @half_days).exp2() }

// How many full pots a haul amounts to. Twenty pots that are half full are ten.
pub fn Curve.full_pots(self, entry: Catch) -> F64 {
  F64(entry.soak.pots()) * @fill(F64(entry.soak.days()))
}

// The likeliest curve, and two that the true one lies between about nine times in ten.
pub data Fit { curve: Curve, fastest: Curve, slowest: Curve }

pub fn Fit.is_guess(self) -> Bool { @slowest.half_days > 4.0 * @fastest.half_days }

// What's assumed before there are any hauls, and how far off that may be, as a logarithm.
const usual_half_days = 2.0
const usual_spread = 0.7

// Crabs come in bunches, so counts scatter about this many times as much as chance alone would
// give.
const bunching = 3.0

// A ground's richness is taken to be steady for this long.
const steady_days = 14

// Compares long soaks with short ones on the same ground in the same fortnight, and nowhere else.
// So neither a rich ground nor a good week can pass for the effect of a long soak.
pub fn fit(catches: [Catch]) -> Fit {
  groups = comparable_groups(catches)
  curves =
    List.filled_by(81, i => Curve { half_days: usual_half_days * (F64(i - 40) / 14.0).exp2() })
  scores = curves.map(
    curve => groups.sum(group => log_likelihood(curve, group)) / bunching + log_prior(curve)
  )
  best = scores.max() else panic("there are always curves to try")
  weights = scores.map(score => (score - best).exp())
  Fit {
    curve: curves[percentile(weights, 0.5)],
    fastest: curves[percentile(weights, 0.05)],
    slowest: curves[percentile(weights, 0.95)],
  }
}

// Open water is left out, since two hauls there may be miles apart.
pub fn comparable_groups(catches: [Catch]) -> List<List<Catch>> {
  latest = catches.map(entry => Int(entry.soak.haul.day)).max() else return []
  counted = catches.filter(entry => entry.soak.pots() > 0 and entry.ground is not none)
  groups = counted.group_by(entry => (entry.ground, (latest - entry.soak.haul.day) / steady_days))
  groups.values().filter(group => group.size > 1)
}

// Given a group's total, the curve says what share of the crabs each haul should have had.
fn log_likelihood(curve: Curve, group: [Catch]) -> F64 {
  whole = group.sum(entry => curve.full_pots(entry))
  group.sum(entry => F64(entry.soak.haul.crabs) * (curve.full_pots(entry) / whole).ln())
}

fn log_prior(curve: Curve) -> F64 {
  -((curve.half_days / usual_half_days).ln() / usual_spread).powi(2) / 2.0
}

fn percentile(weights: [F64], share: F64) -> Size {
  var left = share * weights.sum()
  for i, weight in weights {
    left -= weight
    if left <= 0.0 { return i }
  }

  weights.size - 1
}

// A haul, as a share of what full pots would have held on that ground in that fortnight.
pub data Dot { days: Int, fill: F64 }

pub fn dots(curve: Curve, catches: [Catch]) -> List<Dot> {
  var found = List<Dot>()
  for group in comparable_groups(catches) {
    crabs = group.sum(entry => Int(entry.soak.haul.crabs))
    if crabs == 0 { continue }
    full = F64(crabs) / group.sum(entry => curve.full_pots(entry))
    for entry in group {
      per_pot = F64(entry.soak.haul.crabs) / F64(entry.soak.pots())
      found.push(Dot { days: entry.soak.days(), fill: per_pot / full })
    }
  }

  found
}
