// The life of one string: where it was first set, and each haul since. Two of the book's rules are
// kept here. A catch belongs to the place where the string soaked, and a lost pot stays lost.
import json { Json }
import time
import ./geometry { Spot }

part lemmas/history

pub type Day = time.DayNumber
pub type Pots = Int where 0 <= it <= 999, "Give a number of pots up to 999."
pub type Crabs = Int where 0 <= it <= 99_999, "Give a whole number of crabs, up to 99,999."

// A string going into the water.
pub data Setting is Json { day: Day, spot: Spot, pots: Pots } where pots > 0

// What became of a string after it was hauled.
pub type Afterward = reset | moved(Spot) | ashore
pub Afterward is Json

// A haul records how the string changed, and not where or how long it was. So a correction to one
// haul carries through to those after it.
pub data Haul is Json {
  day: Day,
  crabs: Crabs,
  lost: Pots = 0,
  added: Pots = 0,
  afterward: Afterward = :reset,
}

// One stay on the seabed, from a setting to the haul that ended it.
pub data Soak { setting: Setting, haul: Haul }

pub fn Soak.days(self) -> Int { @haul.day - @setting.day }

// The pots that came up. Those lost in this soak are already left out.
pub fn Soak.pots(self) -> Int { @setting.pots - @haul.lost }

// How the string went back into the water, if it did.
pub fn Soak.next_setting(self) -> Setting? {
  spec pots_left = @setting.pots - @haul.lost + @haul.added
  claim (result is none) == (@haul.afterward == :ashore or not (0 < pots_left <= 999))
  claim if result is some(next) { next.day == @haul.day and next.pots == pots_left }
  claim if result is some(next) {
    if @haul.afterward is :moved(spot) { next.spot == spot } else { next.spot == @setting.spot }
  }

  pots = try Pots.of(@pots() + @haul.added)
  if pots == 0 { return none }
  match @haul.afterward {
    :reset => Setting { day: @haul.day, spot: @setting.spot, pots }
    :moved(spot) => Setting { day: @haul.day, spot, pots }
    :ashore => none
  }
}

pub type Fault = not_in_water | no_soak | lost_too_many | catch_without_pots | too_many_pots

// Why a haul can't have happened, and its day.
pub data Impossible { day: Day, fault: Fault }

fn Soak.fault(self) -> Fault? {
  if @days() < 1 { return :no_soak }
  if @pots() < 0 { return :lost_too_many }
  if @pots() == 0 and @haul.crabs > 0 { return :catch_without_pots }
  if Pots.of(@pots() + @haul.added) is none { return :too_many_pots }
  none
}

// A haul comes at least a day after the setting, loses only pots that were there, and has no crabs
// without a pot.
pub spec fn can_end(setting: Setting, haul: Haul) -> Bool {
  pots_up = setting.pots - haul.lost
  haul.day > setting.day
    and pots_up >= 0
    and (pots_up > 0 or haul.crabs == 0)
    and pots_up + haul.added <= 999
}

// How a string lies after some hauls. It's none if it's out of the water, or they can't have
// happened.
pub spec fn left_by(first: Setting, hauls: [Haul]) -> Setting? {
  claim if result is some(setting) {
    setting.pots == first.pots + hauls.sum(haul => haul.added - haul.lost)
      and setting.day == (hauls.last()?.day else first.day)
  }

  haul = hauls.last() else return first
  setting = try left_by(first, hauls[..hauls.size - 1])
  if can_end(setting, haul) { Soak { setting, haul }.next_setting() } else { none }
}

pub spec fn could_happen(first: Setting, hauls: [Haul]) -> Bool {
  every i, haul in hauls {
    left_by(first, hauls[..i]) is some(setting) and can_end(setting, haul)
  }
}

// The hauls without any on the day `dropped`, and with `added` in its place by date.
pub spec fn corrected(hauls: [Haul], dropped: Day?, added: Haul?) -> [Haul] {
  haul = added else return hauls.filter(it => it.day != dropped)
  hauls.filter(it => it.day < haul.day and it.day != dropped)
    + [haul]
    + hauls.filter(it => it.day >= haul.day and it.day != dropped)
}

pub type History { pub readonly first: Setting, pub readonly soaks: List<Soak> }
  // Each soak is at the place, and with the pots, that the haul before it left.
  claim if @soaks.size > 0 { @soaks[0].setting == @first }
  claim every i in 1..@soaks.size { @soaks[i - 1].next_setting() == @soaks[i].setting }
  // No string is hauled twice in a day or loses more pots than it had, and no crabs come from no
  // pots.
  claim every soak in @soaks {
    soak.haul.day > soak.setting.day
      and soak.haul.lost <= soak.setting.pots
      and (soak.haul.crabs == 0 or soak.haul.lost < soak.setting.pots)
  }

pub fn History.new(first: Setting) -> History { History { first, soaks: [] } }

// How the string lies now, or none if it's ashore or has lost every pot.
pub fn History.now(self) -> Setting? {
  if @soaks.last() is some(soak) { soak.next_setting() } else { @first }
}

pub fn History.hauls(self) -> List<Haul> { @soaks.map(soak => soak.haul) }

// Adds a haul after all the others.
fn History.add(edit self, haul: Haul) {
  claim succeeds == (old @now() is some(setting) and can_end(setting, haul))
  claim if fails { identical(self, old self) }
  claim @first == old @first

  // The catch goes to where the string lay before this haul, wherever it's put afterward.
  claim if succeeds and old @now() is some(setting) {
    @soaks == old @soaks + [Soak { setting, haul }]
  }

  setting = @now() else fail Impossible { day: haul.day, fault: :not_in_water }
  soak = Soak { setting, haul }
  if soak.fault() is some(fault) { fail Impossible { day: haul.day, fault } }
  @soaks.push(soak)
}

pub fn History.replay(first: Setting, hauls: [Haul]) -> History {
  claim succeeds == could_happen(first, hauls)
  claim if succeeds { result.first == first and result.hauls() == hauls }
  claim left_by(first, hauls) == if succeeds { result.now() } else { none }

  var history = History(first)
  for haul in hauls { history.add(haul) }
  history
}

// The same history without any haul on the day `dropped`, and with `added` in its place by date.
pub fn History.revised(self, dropped: Day?, added: Haul?) -> History {
  claim succeeds == could_happen(@first, corrected(@hauls(), dropped, added))
  claim if succeeds {
    result.first == @first and result.hauls() == corrected(@hauls(), dropped, added)
  }

  claim if succeeds and added is some(haul) { result.hauls().has(haul) }
  claim if succeeds {
    every haul in @hauls() { haul.day == dropped or result.hauls().has(haul) }
  }

  claim if succeeds {
    every haul in result.hauls() {
      haul == added or (haul.day != dropped and @hauls().has(haul))
    }
  }

  hauls = @hauls()
  haul = added else return History.replay(@first, hauls.filter(it => it.day != dropped))
  earlier = hauls.filter(it => it.day < haul.day and it.day != dropped)
  later = hauls.filter(it => it.day >= haul.day and it.day != dropped)
  History.replay(@first, earlier + [haul] + later)
}

// How the string lay on the morning of `day`, leaving out any haul on the day `ignored`.
pub fn History.before(self, day: Day, ignored: Day? = none) -> Setting? {
  spec counted = @hauls().filter(haul => haul.day < day and haul.day != ignored)
  claim result == if @first.day < day { left_by(@first, counted) } else { none }

  // No pot that was lost before that day is counted, and none that's lost later is left out.
  claim if result is some(setting) {
    setting.day < day and setting.pots == @first.pots + counted.sum(haul => haul.added - haul.lost)
  }

  if @first.day >= day { return none }
  earlier = @hauls().filter(haul => haul.day < day and haul.day != ignored)
  history = History.replay(@first, earlier) catch _ { return none }
  history.now()
}

// The haul on `day` would have this many more pots, or fewer if it's negative.
pub data Recount { day: Day, pots: Int }

// The other hauls whose pots would change if the history were revised.
pub fn History.recounts(self, dropped: Day?, added: Haul?) -> List<Recount> {
  claim every recount in result {
    recount.pots != 0 and recount.pots == change_by(recount.day, @hauls(), dropped, added)
  }

  claim every haul in @hauls() {
    result.any(recount => recount.day == haul.day)
      == (haul.day != dropped and change_by(haul.day, @hauls(), dropped, added) != 0)
  }

  hauls = @hauls()
  undone = hauls.sum(haul => if haul.day == dropped { haul.added - haul.lost } else { 0 })
  recounts = hauls.map(haul => {
    gained = if added is some(new) and new.day < haul.day { new.added - new.lost } else { 0 }
    taken = if dropped is some(day) and day < haul.day { undone } else { 0 }
    Recount { day: haul.day, pots: gained - taken }
  })

  prove every i, haul in hauls {
    recounts[i].day == haul.day and recounts[i].pots == change_by(haul.day, hauls, dropped, added)
  } by {
    change_has_two_parts(haul.day, hauls, dropped, added)
  }

  recounts.filter(recount => recount.day != dropped and recount.pots != 0)
}

spec fn gained_by(day: Day, hauls: [Haul]) -> Int {
  hauls.sum(haul => if haul.day < day { haul.added - haul.lost } else { 0 })
}

spec fn change_by(day: Day, hauls: [Haul], dropped: Day?, added: Haul?) -> Int {
  opaque
  gained_by(day, corrected(hauls, dropped, added)) - gained_by(day, hauls)
}

// Nothing that's done at a haul or after it can change the place that its catch is credited to.
pub proof fn later_moves_change_no_credit(one: History, other: History, index: Size) {
  require one.first == other.first and index < one.soaks.size and index < other.soaks.size
  require every i in 0..index { one.soaks[i].haul == other.soaks[i].haul }
  claim one.soaks[index].setting == other.soaks[index].setting

  if index > 0 { later_moves_change_no_credit(one, other, index - 1) }
}

// At any haul, the count is short of every pot lost up to and at that haul.
pub proof fn lost_pots_stay_lost(history: History, index: Size) {
  require index < history.soaks.size

  spec lost = history.soaks[..index + 1].sum(soak => Int(soak.haul.lost))
  spec added = history.soaks[..index].sum(soak => Int(soak.haul.added))
  claim history.soaks[index].pots() == history.first.pots - lost + added

  if index > 0 { lost_pots_stay_lost(history, index - 1) }
}

pub data SavedHistory is Json { first: Setting, hauls: List<Haul> }

// Loading replays the hauls, so it turns down a history that can't have happened.
pub History is StandIn {
  fn stand_in(self) -> SavedHistory { SavedHistory { first: @first, hauls: @hauls() } }

  fn from_stand_in(take saved: SavedHistory) -> History? {
    claim if result is some(history) { history.stand_in() == saved }

    History.replay(saved.first, saved.hauls) catch _ { return none }
  }
}
