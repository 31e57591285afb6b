// Everything that the family writes down: their boat, their days in port, their sketch, their
// strings' hauls, and the strings that they've chosen to haul.
import json { Json }
import unicode
import ./geometry { Outline, Spot }
import ./history { Day, Haul, History, Impossible, Setting, Soak, corrected, could_happen, left_by }
import ./in_port { InPort, Weekday }
import ./sketch { Ground, Miles, Room, Sketch }

pub type Knots = Int where 1 <= it <= 40, "Give a speed from 1 to 40 knots."
pub type PotsAnHour = Int where 1 <= it <= 600, "Give from 1 to 600 pots an hour."
pub type SoakLimit = Int where 1 <= it <= 60, "Give from 1 to 60 days."

pub data Boat is Json {
  knots: Knots = 7,
  pots_an_hour: PotsAnHour = 40,
  longest_soak: SoakLimit = 7,
}

pub data PotString is Json { key id: Int, name: Text, history: History }

// A string that the family wants hauled on a day, whatever the plan would say.
pub data Choice is Json { day: Int, string_id: Int }

// `choices` are in the order that they were made.
pub type Book {
  pub is_example: Bool = false,
  pub boat: Boat,
  pub readonly in_port: InPort,
  pub readonly sketch: Sketch,
  pub readonly strings: List<PotString>,
  pub readonly choices: List<Choice> = [],
  next_id: Int,
}
  // An id names one string or one ground, and the next to be given out is free.
  claim @strings.all_distinct(string => string.id)
  claim @sketch.grounds.all_distinct(ground => ground.id)
  claim every string in @strings { string.id < @next_id }
  claim every ground in @sketch.grounds { ground.id < @next_id }
  // So a new string doesn't inherit a choice.
  claim every choice in @choices { choice.string_id < @next_id }

pub fn Book.blank() -> Book {
  Book { boat: Boat {}, in_port: InPort(), sketch: Sketch {}, strings: [], next_id: 1 }
}

pub type Refusal =
  | no_name
  | name_taken(Text)
  | name_retaken(Text)
  | gone
  | on_land
  | in_future
  | no_hauls
  | never_sails
  | unfinished(string: Text)
  | impossible(string: Text, why: Impossible)

pub fn Book.string(self, id: Int) -> read PotString? { @strings.first_where(it => it.id == id) }

// A string that's on the seabed.
pub data Lying { key id: Int, name: Text, setting: Setting }

pub fn Book.in_water(self) -> List<Lying> {
  claim every string in @strings {
    if string.history.now() is some(setting) {
      result.has(Lying { id: string.id, name: string.name, setting })
    }
  }

  claim result.all_distinct(lying => lying.id)
  claim every lying in result {
    any string in @strings {
      string.id == lying.id and string.name == lying.name and string.history.now() == lying.setting
    }
  }

  @strings.filter_map(it => Lying { id: it.id, name: it.name, setting: try it.history.now() })
}

// All that a plan needs of a book, which is none of its hauls.
pub type Fleet {
  pub readonly boat: Boat,
  pub readonly in_port: InPort,
  pub readonly sketch: Sketch,
  pub readonly strings: List<Lying>,
  pub readonly choices: List<Choice>,
}
  claim @strings.all_distinct(string => string.id)
  claim @sketch.grounds.all_distinct(ground => ground.id)

pub fn Book.fleet(self) -> Fleet {
  Fleet { boat: @boat, in_port: @in_port, sketch: @sketch, strings: @in_water(), choices: @choices }
}

// Supposes that a string is hauled and goes back with all its pots.
pub fn Fleet.set_again(edit self, id: Int, day: Day, spot: Spot) {
  claim identical(self, Fleet { ..old self, strings: @strings })
  claim @strings.size == old @strings.size and every i, was in old @strings {
    @strings[i]
      == if was.id == id {
        Lying { ..was, setting: Setting { ..was.setting, day, spot } }
      } else {
        was
      }
  }

  for edit string in @strings {
    if string.id == id { string.setting = Setting { ..string.setting, day, spot } }
  }
}

// A haul, with the ground that its crabs count for. That's none for open water.
pub data Catch { string_id: Int, string: Text, soak: Soak, ground: Int? }

pub fn Book.catches(self) -> List<Catch> {
  claim every entry in result { entry.ground == @sketch.ground_at(entry.soak.setting.spot) }
  claim every entry in result {
    any string in @strings {
      string.id == entry.string_id
        and string.name == entry.string
        and string.history.soaks.has(entry.soak)
    }
  }

  claim result.map(entry => entry.soak) == @strings.flat_map(string => string.history.soaks)

  areas = @sketch.areas()
  @strings.flat_map(string => string.history.soaks.map(soak => {
    Catch {
      string_id: string.id,
      string: string.name,
      soak,
      ground: @sketch.measured_ground_at(soak.setting.spot, areas),
    }
  }))
}

fn checked_name(typed: Str, others: [Text]) -> Text {
  name = unicode.trim(typed)
  if name.is_empty() { fail Refusal.no_name }
  if others.first_where(other => unicode.name_key(other) == unicode.name_key(name)) is some(other) {
    fail Refusal.name_taken(other)
  }

  name
}

// A string that has come ashore gives up its name, so that it can be set again under it.
fn Book.string_name(self, typed: Str, id: Int) -> Text {
  checked_name(typed, @in_water().filter(other => other.id != id).map(other => other.name))
}

spec fn PotString.is_namesake_of(self, other: PotString) -> Bool {
  @id != other.id and unicode.name_key(@name) == unicode.name_key(other.name)
}

// The string is in the water, and so is one of the others that has its name.
fn PotString.clashes(self, others: [PotString]) -> Bool {
  claim result
    == (@history.now() is not none
      and any other in others { other.history.now() is not none and @is_namesake_of(other) })

  @history.now() is not none and others.any(other => {
    other.id != @id
      and other.history.now() is not none
      and unicode.name_key(@name) == unicode.name_key(other.name)
  })
}

fn Book.ground_name(self, typed: Str, id: Int) -> Text {
  others = @sketch.grounds.filter(other => other.id != id).map(other => other.name)
  checked_name(typed, others + [@sketch.name_of(none)])
}

pub fn Book.add_ground(edit self, name: Str, room: Room, outline: Outline) {
  @sketch.grounds.push(Ground { id: @next_id, name: @ground_name(name, @next_id), outline, room })
  @next_id += 1
}

pub fn Book.change_ground(edit self, id: Int, name: Str, room: Room) {
  new_name = @ground_name(name, id)
  edit ground = @sketch.grounds.first_where(it => it.id == id) else fail Refusal.gone
  (ground.name, ground.room) = (new_name, room)
}

pub fn Book.remove_ground(edit self, id: Int) { @sketch.grounds.retain(ground => ground.id != id) }

pub fn Book.add_land(edit self, outline: Outline) { @sketch.land.push(outline) }

pub fn Book.erase_at(edit self, spot: Spot) { @sketch.erase_at(spot) }

pub fn Book.move_harbor(edit self, spot: Spot) { @sketch.harbor = spot }

pub fn Book.set_scale(edit self, miles_across: Miles) { @sketch.miles_across = miles_across }

pub fn Book.mark_day(edit self, day: Day, stays_in: Bool) {
  claim identical(self, Book { ..old self, in_port: @in_port }) and @in_port.has(day) == stays_in

  @in_port.mark(day, stays_in)
}

pub fn Book.choose_weekday(edit self, weekday: Weekday, stays_in: Bool) {
  claim identical(self, Book { ..old self, in_port: @in_port })
  claim if fails { identical(self, old self) } else { @in_port.weekdays.has(weekday) == stays_in }

  if not @in_port.choose(weekday, stays_in) { fail Refusal.never_sails }
}

// A choice that's been made already keeps its place.
pub fn Book.choose_haul(edit self, choice: Choice) {
  claim identical(self, Book { ..old self, choices: @choices })
  claim fails == not @strings.any(string => string.id == choice.string_id)
  claim @choices
    == if fails or (old @choices).has(choice) { old @choices } else { old @choices + [choice] }

  if @string(choice.string_id) is none { fail Refusal.gone }
  if not @choices.has(choice) { @choices.push(choice) }
}

pub fn Book.take_back(edit self, choice: Choice) {
  claim identical(self, Book { ..old self, choices: @choices })
  claim @choices == (old @choices).filter(other => other != choice)

  @choices.retain(other => other != choice)
}

fn Book.check_setting(self, setting: Setting, today: Day) {
  if setting.day > today { fail Refusal.in_future }
  if @sketch.is_land(setting.spot) { fail Refusal.on_land }
}

pub fn Book.add_string(edit self, name: Str, first: Setting, today: Day) {
  claim if fails { identical(self, old self) }
  claim if succeeds {
    @strings.last() is some(added)
      and @strings == old @strings + [added]
      and added.history == History(first)
  }

  @check_setting(first, today)
  @strings.push(PotString {
    id: @next_id,
    name: @string_name(name, @next_id),
    history: History(first),
  })

  @next_id += 1
}

// Corrects a string's name, or how it was first set.
pub fn Book.change_string(edit self, id: Int, name: Str, first: Setting, today: Day) {
  claim if fails { identical(self, old self) }
  claim @strings.size == old @strings.size and every i, was in old @strings {
    if succeeds and was.id == id {
      @strings[i].id == id
        and @strings[i].history.first == first
        and @strings[i].history.hauls() == was.history.hauls()
    } else {
      @strings[i] == was
    }
  }

  at = @strings.find_where(it => it.id == id) else fail Refusal.gone
  if first != @strings[at].history.first { @check_setting(first, today) }
  new_name = if name == @strings[at].name { @strings[at].name } else { @string_name(name, id) }
  history = History.replay(first, @strings[at].history.hauls()) catch why {
    fail Refusal.impossible(new_name, why)
  }

  @strings[at] = PotString { id, name: new_name, history }
}

pub fn Book.remove_string(edit self, id: Int) {
  claim @strings == (old @strings).filter(string => string.id != id)

  @strings.retain(string => string.id != id)
}

// What a trip says about one string. It takes out any haul on the day `dropped`, and adds `haul`.
pub data Revision { string_id: Int, dropped: Day?, haul: Haul? }

pub spec fn PotString.can_take(self, dropped: Day?, haul: Haul?) -> Bool {
  opaque
  could_happen(@history.first, corrected(@history.hauls(), dropped, haul))
}

// It's out of the water and would come back, and another string has been given its name.
pub spec fn PotString.may_clash(self, dropped: Day?, haul: Haul?, others: [PotString]) -> Bool {
  @history.now() is none
    and left_by(@history.first, corrected(@history.hauls(), dropped, haul)) is not none
    and any other in others { @is_namesake_of(other) }
}

// It's the same string as `was`, but for the haul that's dropped and the one that's added.
pub spec fn PotString.is_revised(self, was: PotString, dropped: Day?, haul: Haul?) -> Bool {
  @id == was.id
    and @name == was.name
    and @history.first == was.history.first
    and @history.hauls() == corrected(was.history.hauls(), dropped, haul)
}

// Writes a trip into the book, or corrects one.
pub fn Book.revise(edit self, revisions: [Revision]) {
  proved require revisions.all_distinct(revision => revision.string_id)

  // A trip goes in whole or not at all. It's refused only if some string can't take its part, or
  // would come back under a name that's been given to another.
  spec can_take = every it in revisions {
    any was in old @strings { was.id == it.string_id and was.can_take(it.dropped, it.haul) }
  }

  claim if fails { identical(self, old self) } else { can_take }
  claim if fails and can_take {
    any it in revisions {
      any was in old @strings {
        was.id == it.string_id and was.may_clash(it.dropped, it.haul, old @strings)
      }
    }
  }

  claim every i, was in old @strings {
    if was.history.now() is none { not @strings[i].clashes(@strings) }
  }

  // Each haul goes on its own string, and the rest of the book is left alone.
  claim identical(self, Book { ..old self, strings: @strings })
    and @strings.size == old @strings.size
  claim if succeeds {
    every i, was in old @strings {
      every it in revisions {
        if it.string_id == was.id { @strings[i].is_revised(was, it.dropped, it.haul) }
      }
    }
  }

  claim every i, was in old @strings {
    if revisions.all(it => it.string_id != was.id) { @strings[i] == was }
  }

  var strings = copy @strings
  for done, revision in revisions {
    invariant strings.size == @strings.size and every i, was in @strings { strings[i].id == was.id }
    invariant every i, was in @strings {
      if revisions[..done].all(it => it.string_id != was.id) { strings[i] == was }
    }

    // No string is named twice, so each revision that's been made still stands.
    invariant every i, was in @strings {
      every it in revisions[..done] {
        if it.string_id == was.id { strings[i].is_revised(was, it.dropped, it.haul) }
      }
    }

    edit string = strings.first_where(it => it.id == revision.string_id) else fail Refusal.gone
    string.history = string.history.revised(revision.dropped, revision.haul) catch why {
      fail Refusal.impossible(string.name, why)
    }
  }

  for i, string in strings {
    if @strings[i].history.now() is none and string.clashes(strings) {
      proof history.soaks_follow_hauls(string.history, string.history.soaks.size)
      fail Refusal.name_retaken(string.name)
    }
  }

  @strings = strings
}

pub fn Book.remove_trip(edit self, day: Day) {
  spec can_take = every was in old @strings { was.can_take(day, none) }
  claim if fails { identical(self, old self) } else { can_take }
  claim if fails and can_take {
    any was in old @strings { was.may_clash(day, none, old @strings) }
  }

  claim identical(self, Book { ..old self, strings: @strings })
    and @strings.size == old @strings.size
  claim if succeeds {
    every i, was in old @strings { @strings[i].is_revised(was, day, none) }
  }

  @revise(@strings.map(string => Revision { string_id: string.id, dropped: day, haul: none }))
}

// A book as it's written down. It may have been changed by hand, so its ids can be anything.
// `in_port` is left out until a day has been chosen, and `choices` while there are none.
pub data SavedBook is Json {
  is_example: Bool = false,
  boat: Boat,
  in_port: InPort? = none,
  sketch: Sketch,
  strings: List<PotString>,
  choices: List<Choice>? = none,
  next_id: Int,
}

// Past this, there might be no numbers left for new ids.
const highest_id = 1 << 52

// If its ids could clash, a book is numbered afresh. It isn't refused, since it may be the family's
// only copy.
pub fn Book.opened(saved: SavedBook) -> Book {
  spec grounds = saved.sketch.grounds

  // Nothing but the ids is ever changed, except that a choice of no string may be dropped.
  claim result.boat == saved.boat and result.is_example == saved.is_example
  claim result.in_port == (saved.in_port else InPort())
  claim result.sketch == Sketch { ..saved.sketch, grounds: result.sketch.grounds }
  claim result.strings.size == saved.strings.size and result.sketch.grounds.size == grounds.size
  claim every i, string in result.strings {
    string == PotString { ..saved.strings[i], id: string.id }
  }

  claim every i, ground in result.sketch.grounds {
    ground == Ground { ..grounds[i], id: ground.id }
  }

  // Each choice stays with its string, whatever that's now numbered.
  claim every choice in saved.choices else [] {
    if saved.strings.find_where(it => it.id == choice.string_id) is some(at) {
      result.choices.has(Choice { ..choice, string_id: result.strings[at].id })
    }
  }

  SavedBook { is_example, boat, sketch, strings, next_id, .. } = saved
  in_port = saved.in_port else InPort()
  choices = saved.choices else []
  if next_id <= highest_id
      and are_sound(strings.map(it => it.id), next_id)
      and are_sound(sketch.grounds.map(it => it.id), next_id)
      and choices.all(it => it.string_id < next_id) {
    return Book { is_example, boat, in_port, sketch, strings, choices, next_id }
  }

  numbered = List.filled_by(sketch.grounds.size, i => Ground { ..sketch.grounds[i], id: i + 1 })
  Book {
    is_example,
    boat,
    in_port,
    sketch: Sketch { ..sketch, grounds: numbered },
    strings: List.filled_by(strings.size, i => PotString { ..strings[i], id: i + 1 }),
    choices: choices.filter_map(choice => {
      Choice { ..choice, string_id: 1 + (try strings.find_where(it => it.id == choice.string_id)) }
    }),
    next_id: max(sketch.grounds.size, strings.size) + 1,
  }
}

fn are_sound(ids: [Int], next_id: Int) -> Bool {
  claim result == (ids.all_distinct(id => id) and every id in ids { id < next_id })

  for i, id in ids {
    if id >= next_id or ids[..i].has(id) { return false }
  }

  true
}

pub Book is Json

pub Book is StandIn {
  fn stand_in(self) -> SavedBook {
    SavedBook {
      is_example: @is_example,
      boat: @boat,
      in_port: if @in_port == InPort() { none } else { @in_port },
      sketch: @sketch,
      strings: @strings,
      choices: if @choices.is_empty() { none } else { @choices },
      next_id: @next_id,
    }
  }

  fn from_stand_in(take saved: SavedBook) -> Book? { Book.opened(saved) }
}

// A book that's saved and opened again is the same book.
pub proof fn reads_back(book: Book) {
  require book.next_id <= highest_id
  claim Book.opened(book.stand_in()) == book
}
