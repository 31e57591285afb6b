// The life of one string: where it was first set, and each haul since. Three of the book's rules
// are kept here. A catch belongs to the place where the string soaked, a lost pot is lost once, and
// a count that the family gave stands.
import json { Json }
import time
import ./geometry { Spot }

part lemmas/history

pub type Day = time.DayNumber
pub type Pots = Int where 0 <= it <= 999, "Give a number of pots up to 999."
pub type Crabs = Int where 0 <= it <= 99_999, "Give a whole number of crabs, up to 99,999."

// A string going into the water.
pub data Setting is Json { day: Day, spot: Spot, pots: Pots } where pots > 0

// What became of a string after it was hauled.
pub type Afterward = reset | moved(Spot) | ashore
pub Afterward is Json

// A haul records only what the family said, and the rest follows from the hauls before it.
// `counted` is the pots that came up, if they gave a count of their own. Otherwise they all did.
pub data Haul {
  day: Day,
  crabs: Crabs,
  counted: Pots? = none,
  added: Pots = 0,
  afterward: Afterward = :reset,
}

// One stay on the seabed, from a setting to the haul that ended it.
pub data Soak { setting: Setting, haul: Haul }

pub fn Soak.days(self) -> Int { @haul.day - @setting.day }

// The pots that came up. Those lost in this soak are already left out.
pub fn Soak.pots(self) -> Int { @haul.counted else @setting.pots }

pub fn Soak.lost(self) -> Int { @setting.pots - @pots() }

// How the string went back into the water, if it did.
pub fn Soak.next_setting(self) -> Setting? {
  spec pots_left = (@haul.counted else @setting.pots) + @haul.added
  claim (result is none) == (@haul.afterward == :ashore or not (0 < pots_left <= 999))
  claim if result is some(next) { next.day == @haul.day and next.pots == pots_left }
  claim if result is some(next) {
    if @haul.afterward is :moved(spot) { next.spot == spot } else { next.spot == @setting.spot }
  }

  pots = try Pots.of(@pots() + @haul.added)
  if pots == 0 { return none }
  match @haul.afterward {
    :reset => Setting { day: @haul.day, spot: @setting.spot, pots }
    :moved(spot) => Setting { day: @haul.day, spot, pots }
    :ashore => none
  }
}

pub type Fault = not_in_water | no_soak | too_few_pots | catch_without_pots | too_many_pots

// Why a haul can't have happened, and its day.
pub data Impossible { day: Day, fault: Fault }

fn Soak.fault(self) -> Fault? {
  if @days() < 1 { return :no_soak }
  if @lost() < 0 { return :too_few_pots }
  if @pots() == 0 and @haul.crabs > 0 { return :catch_without_pots }
  if Pots.of(@pots() + @haul.added) is none { return :too_many_pots }
  none
}

// A haul comes at least a day after the setting, brings up only pots that were there, and has no
// crabs without a pot.
pub spec fn can_end(setting: Setting, haul: Haul) -> Bool {
  pots_up = haul.counted else setting.pots
  haul.day > setting.day
    and pots_up <= setting.pots
    and (pots_up > 0 or haul.crabs == 0)
    and pots_up + haul.added <= 999
}

// The last count that was given, or else the first setting's, with the pots added since.
pub spec fn pots_after(first: Setting, hauls: [Haul]) -> Int {
  haul = hauls.last() else return first.pots
  if haul.counted is some(pots) { return pots + haul.added }
  pots_after(first, hauls[..hauls.size - 1]) + haul.added
}

// How a string lies after some hauls. It's none if it's out of the water, or they can't have
// happened.
pub spec fn left_by(first: Setting, hauls: [Haul]) -> Setting? {
  claim if result is some(setting) {
    setting.pots == pots_after(first, hauls) and setting.day == (hauls.last()?.day else first.day)
  }

  haul = hauls.last() else return first
  setting = try left_by(first, hauls[..hauls.size - 1])
  if can_end(setting, haul) { Soak { setting, haul }.next_setting() } else { none }
}

pub spec fn could_happen(first: Setting, hauls: [Haul]) -> Bool {
  every i, haul in hauls {
    left_by(first, hauls[..i]) is some(setting) and can_end(setting, haul)
  }
}

// The hauls without any on the day `dropped`, and with `added` in its place by date.
pub spec fn corrected(hauls: [Haul], dropped: Day?, added: Haul?) -> [Haul] {
  haul = added else return hauls.filter(it => it.day != dropped)
  hauls.filter(it => it.day < haul.day and it.day != dropped)
    + [haul]
    + hauls.filter(it => it.day >= haul.day and it.day != dropped)
}

pub type History { pub readonly first: Setting, pub readonly soaks: List<Soak> }
  // Each soak is at the place, and with the pots, that the haul before it left.
  claim if @soaks.size > 0 { @soaks[0].setting == @first }
  claim every i in 1..@soaks.size { @soaks[i - 1].next_setting() == @soaks[i].setting }
  // No string is hauled twice in a day or brings up more pots than it had, and no crabs come from
  // no pots.
  claim every soak in @soaks {
    soak.haul.day > soak.setting.day
      and soak.pots() <= soak.setting.pots
      and (soak.haul.crabs == 0 or soak.pots() > 0)
  }

pub fn History.new(first: Setting) -> History { History { first, soaks: [] } }

// How the string lies now, or none if it's ashore or has lost every pot.
pub fn History.now(self) -> Setting? {
  if @soaks.last() is some(soak) { soak.next_setting() } else { @first }
}

pub fn History.hauls(self) -> List<Haul> { @soaks.map(soak => soak.haul) }

pub fn History.is_counted_on(self, day: Day?) -> Bool {
  @soaks.any(soak => soak.haul.day == day and soak.haul.counted is not none)
}

// Adds a haul after all the others.
fn History.add(edit self, haul: Haul) {
  claim succeeds == (old @now() is some(setting) and can_end(setting, haul))
  claim if fails { identical(self, old self) }
  claim @first == old @first

  // The catch goes to where the string lay before this haul, wherever it's put afterward.
  claim if succeeds and old @now() is some(setting) {
    @soaks == old @soaks + [Soak { setting, haul }]
  }

  setting = @now() else fail Impossible { day: haul.day, fault: :not_in_water }
  soak = Soak { setting, haul }
  if soak.fault() is some(fault) { fail Impossible { day: haul.day, fault } }
  @soaks.push(soak)
}

pub fn History.replay(first: Setting, hauls: [Haul]) -> History {
  claim succeeds == could_happen(first, hauls)
  claim if succeeds { result.first == first and result.hauls() == hauls }
  claim left_by(first, hauls) == if succeeds { result.now() } else { none }

  var history = History(first)
  for haul in hauls { history.add(haul) }
  history
}

// The same history without any haul on the day `dropped`, and with `added` in its place by date.
pub fn History.revised(self, dropped: Day?, added: Haul?) -> History {
  claim succeeds == could_happen(@first, corrected(@hauls(), dropped, added))
  claim if succeeds {
    result.first == @first and result.hauls() == corrected(@hauls(), dropped, added)
  }

  claim if succeeds and added is some(haul) { result.hauls().has(haul) }
  claim if succeeds {
    every haul in @hauls() { haul.day == dropped or result.hauls().has(haul) }
  }

  claim if succeeds {
    every haul in result.hauls() {
      haul == added or (haul.day != dropped and @hauls().has(haul))
    }
  }

  hauls = @hauls()
  haul = added else return History.replay(@first, hauls.filter(it => it.day != dropped))
  earlier = hauls.filter(it => it.day < haul.day and it.day != dropped)
  later = hauls.filter(it => it.day >= haul.day and it.day != dropped)
  History.replay(@first, earlier + [haul] + later)
}

// The history as it stood on the morning of `day`, leaving out any haul on the day `ignored`. It
// fails if a later haul needed the pots that were added at that one.
fn History.until(self, day: Day, ignored: Day?) -> History {
  History.replay(@first, @hauls().filter(haul => haul.day < day and haul.day != ignored))
}

// How the string lay on the morning of `day`, leaving out any haul on the day `ignored`.
pub fn History.before(self, day: Day, ignored: Day? = none) -> Setting? {
  spec earlier = @hauls().filter(haul => haul.day < day and haul.day != ignored)
  claim result == if @first.day < day { left_by(@first, earlier) } else { none }

  // No pot that was lost before that day is counted, and none that's lost later is left out.
  claim if result is some(setting) {
    setting.day < day and setting.pots == pots_after(@first, earlier)
  }

  if @first.day >= day { return none }
  history = @until(day, ignored) catch _ { return none }
  history.now()
}

// The first haul before `day` that can't have happened without the one on the day `ignored`.
pub fn History.stranded_before(self, day: Day, ignored: Day?) -> Impossible? {
  _ = @until(day, ignored) catch why { return why }
  none
}

// Nothing that's done at a haul or after it can change the place that its catch is credited to.
pub proof fn later_moves_change_no_credit(one: History, other: History, index: Size) {
  require one.first == other.first and index < one.soaks.size and index < other.soaks.size
  require every i in 0..index { one.soaks[i].haul == other.soaks[i].haul }
  claim one.soaks[index].setting == other.soaks[index].setting

  if index > 0 { later_moves_change_no_credit(one, other, index - 1) }
}

// At any haul, the count is short of every pot lost up to and at that haul, once each.
pub proof fn lost_pots_stay_lost(history: History, index: Size) {
  require index < history.soaks.size

  spec lost = history.soaks[..index + 1].sum(soak => soak.lost())
  spec added = history.soaks[..index].sum(soak => Int(soak.haul.added))
  claim history.soaks[index].pots() == history.first.pots - lost + added

  if index > 0 { lost_pots_stay_lost(history, index - 1) }
}

// A count that the family gave outlasts any change to another haul or to the first setting, and is
// still their own afterward.
pub proof fn counts_stand(was: History, dropped: Day?, added: Haul?, now: History) {
  require now.hauls() == corrected(was.hauls(), dropped, added)
  claim every before in was.soaks {
    if before.haul.counted is not none and before.haul.day != dropped {
      any after in now.soaks { after.haul == before.haul and after.pots() == before.pots() }
    }
  }
}

// A haul is written with its losses in place of its count. Any count that lost pots is the family's
// own, so `is_counted` is only written for one of theirs that lost none.
pub data SavedHaul is Json {
  day: Day,
  crabs: Crabs,
  lost: Pots = 0,
  added: Pots = 0,
  afterward: Afterward = :reset,
  is_counted: Bool? = none,
}

pub data SavedHistory is Json { first: Setting, hauls: List<SavedHaul> }

spec fn SavedHaul.tells(self, soak: Soak) -> Bool {
  @day == soak.haul.day
    and @crabs == soak.haul.crabs
    and @lost == soak.lost()
    and @added == soak.haul.added
    and @afterward == soak.haul.afterward
    and (soak.haul.counted is not none) == (@lost > 0 or @is_counted == true)
}

spec fn SavedHistory.tells(self, history: History) -> Bool {
  @first == history.first
    and @hauls.size == history.soaks.size
    and every i, haul in @hauls { haul.tells(history.soaks[i]) }
}

// Loading replays the hauls, so it turns down a history that can't have happened.
pub History is StandIn {
  fn stand_in(self) -> SavedHistory {
    claim result.tells(self)

    hauls = @soaks.map(soak => {
      Haul { day, crabs, counted, added, afterward } = soak.haul
      is_counted: Bool? = if counted == soak.setting.pots { true } else { none }
      SavedHaul { day, crabs, lost: soak.lost(), added, afterward, is_counted }
    })

    SavedHistory { first: @first, hauls }
  }

  fn from_stand_in(take saved: SavedHistory) -> History? {
    claim if result is some(history) { saved.tells(history) }

    var history = History(saved.first)
    for haul in saved.hauls {
      SavedHaul { day, crabs, lost, added, afterward, is_counted } = haul
      pots = try Pots.of((try history.now()).pots - lost)
      counted: Pots? = if lost > 0 or is_counted == true { pots } else { none }
      history.add(Haul { day, crabs, counted, added, afterward }) catch _ { return none }
    }

    history
  }
}
