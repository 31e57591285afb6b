// What a correction does to the rest of a string's life.
import ./history { Day, Haul, History, Setting, Soak }
import ./sketch { Sketch }

// A haul that's kept would have another count or, if its count is the family's own, other losses.
pub data Recount { was: Soak, now: Soak }

pub fn Recount.day(self) -> Day { @now.haul.day }

// It's negative if fewer would have come up.
pub fn Recount.more_pots(self) -> Int { @now.pots() - @was.pots() }

// The catch of `day` would go from one ground to another. Open water is none.
pub data Recredit { day: Day, from: Int?, to: Int? }

// Whether the string would come back into the water, or leave it.
pub type Presence = as_before | back(Setting) | gone

pub data Aftermath {
  recounts: List<Recount> = [],
  recredits: List<Recredit> = [],
  presence: Presence = :as_before,
}

pub fn between(was: History, now: History, sketch: Sketch) -> Aftermath {
  claim are_recounts(result.recounts, was, now)

  // Each haul that's kept is listed if its catch changes ground, and no other is.
  claim every after in now.soaks {
    every before in was.soaks { is_told(result.recredits, before, after, sketch) }
  }

  claim every it in result.recredits {
    it.from != it.to
      and was.soaks.any(
        soak => soak.haul.day == it.day and sketch.ground_at(soak.setting.spot) == it.from
      )
      and now.soaks.any(
        soak => soak.haul.day == it.day and sketch.ground_at(soak.setting.spot) == it.to
      )
  }

  // No string leaves the plan, or rejoins it, unannounced.
  claim match result.presence {
    :as_before => (was.now() is none) == (now.now() is none)
    :back(setting) => was.now() is none and now.now() == setting
    :gone => was.now() is not none and now.now() is none
  }

  var recredits = List<Recredit>()
  for after in now.soaks { recredits.append(recredits_for(after, was.soaks, sketch)) }

  presence: Presence = match (was.now(), now.now()) {
    (none, some(setting)) => :back(setting)
    (some(_), none) => :gone
    else => :as_before
  }

  Aftermath { recounts: recounts(was, now), recredits, presence }
}

// Each haul that's kept is listed if its count or its losses change, and no other is.
pub spec fn are_recounts(listed: [Recount], was: History, now: History) -> Bool {
  every it: Recount {
    listed.has(it)
      == (was.soaks.has(it.was)
        and now.soaks.has(it.now)
        and it.was.haul == it.now.haul
        and (it.was.pots() != it.now.pots() or it.was.lost() != it.now.lost()))
  }
}

fn recounts(was: History, now: History) -> List<Recount> {
  claim are_recounts(result, was, now)

  now.soaks.flat_map(after => {
    was.soaks
      .filter(before => before.setting.pots != after.setting.pots and before.haul == after.haul)
      .map(before => Recount { was: before, now: after })
  })
}

spec fn is_told(recredits: [Recredit], before: Soak, after: Soak, sketch: Sketch) -> Bool {
  (from, to) = (sketch.ground_at(before.setting.spot), sketch.ground_at(after.setting.spot))
  before.haul != after.haul
    or from == to
    or recredits.has(Recredit { day: after.haul.day, from, to })
}

fn recredits_for(after: Soak, was: [Soak], sketch: Sketch) -> List<Recredit> {
  claim every before in was { is_told(result, before, after, sketch) }
  claim every it in result {
    it.from != it.to
      and it.day == after.haul.day
      and it.to == sketch.ground_at(after.setting.spot)
      and was.any(
        soak => soak.haul.day == it.day and sketch.ground_at(soak.setting.spot) == it.from
      )
  }

  var found = List<Recredit>()
  for before in was {
    if before.haul != after.haul or before.setting.spot == after.setting.spot { continue }
    (from, to) = (sketch.ground_at(before.setting.spot), sketch.ground_at(after.setting.spot))
    if from != to { found.push(Recredit { day: after.haul.day, from, to }) }
  }

  found
}

// A revision that the book would refuse has none, and nor has such a first setting.
pub fn of_revision(was: History, dropped: Day?, added: Haul?, sketch: Sketch) -> Aftermath {
  claim if was.revised(dropped, added) returns revised {
    are_recounts(result.recounts, was, revised)
  }

  now = was.revised(dropped, added) catch _ { return Aftermath {} }
  between(was, now, sketch)
}

pub fn of_first_setting(was: History, first: Setting, sketch: Sketch) -> Aftermath {
  now = History.replay(first, was.hauls()) catch _ { return Aftermath {} }
  between(was, now, sketch)
}
