// The days that follow a plan, each planned as if the ones before it had been followed.
import ./advice { Advice }
import ./book { Fleet }
import ./learning { Lessons }
import ./waters { Waters }
import ./survey

// With the day that's planned, these make a week.
pub const later_days = 6

// `plan` is none on a day in port.
pub data Later { key day: Int, plan: Advice? }

pub fn days_after(
  first: Advice,
  fleet: Fleet,
  lessons: Lessons,
  waters: Waters,
  minutes: Size,
) -> List<Later> {
  var lying = followed(fleet, first), days = List<Later>()
  for i in 0..later_days {
    day = first.day + 1 + i
    if fleet.in_port.has(day) {
      days.push(Later { day, plan: none })
    } else {
      plan = advice.advise(lying, survey.survey(lying, lessons, waters, day), minutes)
      lying = followed(lying, plan)
      days.push(Later { day, plan })
    }
  }

  days
}

// Each string that's hauled goes back that day with all its pots, at its new spot if it's moved.
fn followed(fleet: Fleet, plan: Advice) -> Fleet {
  var after = copy fleet
  for visit in plan.visits {
    after.set_again(visit.string.id, plan.day, visit.shift?.berth.spot else visit.string.spot)
  }

  after
}
