// The days that follow a plan, each planned as if the ones before it had been followed.
import ./advice { Advice, Visit }
import ./book { Fleet, Lying }
import ./learning { Lessons }
import ./waters { Waters }
import ./survey

// With the day that's planned, these make a week.
pub const later_days = 6

// `plan` is none on a day in port.
pub data Later { key day: Int, plan: Advice? }

pub fn days_after(
  first: Advice,
  fleet: Fleet,
  lessons: Lessons,
  waters: Waters,
  minutes: Size,
) -> List<Later> {
  claim result.size == 6 and every i, later in result {
    later.day == first.day + 1 + i and (later.plan is none) == fleet.in_port.has(later.day)
  }

  claim every later in result {
    if later.plan is some(plan) {
      plan.day == later.day
        and plan.minutes <= minutes
        and plan.overlooks_none(fleet)
        and plan.heeds_choices(fleet)
    }
  }

  var lying = followed(fleet, first), days = List<Later>()
  for i in 0..later_days {
    invariant lying.boat == fleet.boat and identical(lying.in_port, fleet.in_port)
    invariant lying.choices == fleet.choices
    invariant lying.strings.size == fleet.strings.size
      and every at, was in fleet.strings { lying.strings[at].id == was.id }

    day = first.day + 1 + i
    if fleet.in_port.has(day) {
      days.push(Later { day, plan: none })
    } else {
      plan = advice.advise(lying, survey.survey(lying, lessons, waters, day), minutes)
      lying = followed(lying, plan)
      days.push(Later { day, plan })
    }
  }

  days
}

// A string that's hauled goes back that day with all its pots, at its new spot if it's moved.
spec fn is_put_back(now: Lying, was: Lying, visit: Visit, day: Int) -> Bool {
  visit.string.id == was.id
    and now.id == was.id
    and now.name == was.name
    and now.setting.day == day
    and now.setting.pots == was.setting.pots
    and now.setting.spot
      == if visit.shift is some(shift) { shift.berth.spot } else { visit.string.spot }
}

fn followed(fleet: Fleet, plan: Advice) -> Fleet {
  claim result.boat == fleet.boat and result.sketch == fleet.sketch
  claim identical(result.in_port, fleet.in_port) and result.choices == fleet.choices
  claim result.strings.size == fleet.strings.size and every i, was in fleet.strings {
    if plan.hauls(was.id) {
      any visit in plan.visits { is_put_back(result.strings[i], was, visit, plan.day) }
    } else {
      result.strings[i] == was
    }
  }

  var after = copy fleet
  for visit in plan.visits {
    after.set_again(visit.string.id, plan.day, visit.shift?.berth.spot else visit.string.spot)
  }

  after
}
