// A trip as it's being typed, and how it becomes hauls in the book.
import json { Json }
import ./aftermath { Aftermath, are_recounts }
import ./book { Book, PotString, Refusal, Revision }
import ./geometry { Spot }
import ./history { Afterward, Crabs, Day, Haul, Impossible, Pots, Setting, Soak }

// What's been typed for one string. `pots` is the count that came up, if that's been touched.
pub data Entry is Json {
  crabs: Text = "",
  pots: Text? = none,
  added: Text = "",
  afterward: Afterward = :reset,
}

// `corrects` is the day of the trip that this one replaces. The entries go by their strings' ids.
pub data Draft is Json { day: Day, corrects: Day? = none, entries: Map<Int, Entry> = Map() }

pub fn Draft.entry(self, id: Int) -> Entry { @entries.get(id) else Entry {} }

// A draft of a trip that's already in the book.
pub fn Draft.of_trip(book: Book, day: Day) -> Draft {
  claim result.day == day and result.corrects == day
  claim every string in book.strings { shows_trip(result.entries, string, day) }

  var entries = Map<Int, Entry>()
  for done, string in book.strings {
    invariant every other in book.strings[..done] { shows_trip(entries, other, day) }
    invariant every other in book.strings[done..] { not entries.has(other.id) }

    soak = string.history.soaks.first_where(it => it.haul.day == day) else continue
    entries[string.id] = entry_for(soak)
  }

  Draft { day, corrects: day, entries }
}

// The string has an entry if it was hauled that day, and it reads just as that haul was logged.
spec fn shows_trip(entries: Map<Int, Entry>, string: PotString, day: Day) -> Bool {
  soak = string.history.soaks.first_where(it => it.haul.day == day)
    else return not entries.has(string.id)
  entries.get(string.id) is some(entry) and entry.is_logged_as(soak, soak.haul.counted is not none)
}

fn entry_for(soak: Soak) -> Entry {
  claim result.is_logged_as(soak, soak.haul.counted is not none)

  Entry {
    crabs: "{soak.haul.crabs}",
    pots: if soak.haul.counted is some(pots) { "{pots}" } else { none },
    added: if soak.haul.added > 0 { "{soak.haul.added}" } else { "" },
    afterward: soak.haul.afterward,
  }
}

// The same draft, with only the entries that differ from those in `logged`.
pub fn Draft.changes_from(self, logged: Draft) -> Draft {
  var changes = copy self
  changes.entries.retain((id, entry) => logged.entries.get(id) != entry)
  changes
}

// The trip as it's `logged`, with this draft's day and entries laid over it.
pub fn Draft.over(self, logged: Draft) -> Draft {
  var entries = copy logged.entries
  for id, entry in @entries { entries[id] = entry }
  Draft { ..self, entries }
}

// Undo can free an id, or bring back a book in which it's another string's. So an entry is kept
// only if its string is still there, with the same name or, if that's been mended, the same hauls.
pub fn Draft.carried(self, from: Book, to: Book) -> Draft {
  var kept = copy self
  kept.entries.retain((id, _) => {
    now = to.string(id) else return false
    was = from.string(id) else return true
    now.name == was.name or now.history == was.history
  })

  kept
}

pub type Slip =
  | no_catch
  | bad_catch
  | bad_pots
  | more_pots_than(Int)
  | bad_added
  | catch_without_pots
  | not_in_water
  | already_hauled
  | strands(Impossible)

// What an entry amounts to.
pub type Reading = not_hauled | hauled(Haul) | wrong(Slip)

fn Entry.is_blank(self, pots_before: Int?) -> Bool {
  count = @pots?.trim() else ""
  is_same_count = count.is_empty() or (pots_before is some(before) and count.to_int() == before)
  @crabs.is_blank() and @added.is_blank() and @afterward == :reset and is_same_count
}

fn number_in(text: Str, if_blank: Int) -> Int? {
  if text.is_blank() { if_blank } else { text.trim().to_int() }
}

// A catch may have commas between its thousands, but nowhere else, since "1,2" could mean anything.
fn catch_in(text: Str) -> Int? {
  claim if text.trim().to_int() is some(plain) {
    result == plain
  } else if result is some(number) {
    text.trim() == number.with_commas()
  }

  if text.trim().to_int() is some(plain) { return plain }
  number = try text.trim().replace(",", "").to_int()
  if text.trim() == number.with_commas() { number } else { none }
}

// The soak has the catch, the pots and the move that were typed. A count that's typed is the
// family's own if it's not what the form offered, or it replaces one of their own.
spec fn Entry.is_logged_as(self, soak: Soak, was_counted: Bool) -> Bool {
  count = @pots else ""
  catch_in(@crabs) == soak.haul.crabs
    and @afterward == soak.haul.afterward
    and (if count.is_blank() { soak.lost() == 0 } else { count.trim().to_int() == soak.pots() })
    and (soak.haul.counted is not none)
      == (not count.is_blank() and (was_counted or count.trim().to_int() != soak.setting.pots))
    and (if @added.is_blank() {
      soak.haul.added == 0
    } else {
      @added.trim().to_int() == soak.haul.added
    })
}

// There's a catch, and the numbers make sense for a string that had `pots_before`.
spec fn Entry.is_sound(self, pots_before: Int) -> Bool {
  count = @pots else ""
  crabs = catch_in(@crabs) else return false
  pots = if count.is_blank() { pots_before } else { count.trim().to_int() else -1 }
  added = if @added.is_blank() { 0 } else { @added.trim().to_int() else -1 }
  not @crabs.is_blank()
    and 0 <= crabs <= 99_999
    and 0 <= pots <= pots_before
    and (pots > 0 or crabs == 0)
    and 0 <= added <= 999 - pots
}

// `was_counted` says that this corrects a haul whose count is the family's own.
fn Entry.haul(self, day: Day, before: Setting, was_counted: Bool) -> Haul fails Slip {
  claim if succeeds {
    not @crabs.is_blank() and @is_logged_as(Soak { setting: before, haul: result }, was_counted)
  }

  claim if @is_sound(before.pots) and before.day < day {
    succeeds and history.can_end(before, result)
  }

  claim if succeeds { result.day == day }

  if @crabs.is_blank() { fail Slip.no_catch }
  crabs = Crabs.of(catch_in(@crabs) else -1) else fail Slip.bad_catch
  pots = Pots.of(number_in(@pots else "", before.pots) else -1) else fail Slip.bad_pots
  added = Pots.of(number_in(@added, 0) else -1) else fail Slip.bad_added
  if pots > before.pots { fail Slip.more_pots_than(before.pots) }
  if pots == 0 and crabs > 0 { fail Slip.catch_without_pots }
  is_own = pots != before.pots or (was_counted and not (@pots else "").is_blank())
  Haul { day, crabs, counted: if is_own { pots } else { none }, added, afterward: @afterward }
}

// One string's line in the form. `before` is how it lay that morning, if it could be hauled.
pub data Line { key id: Int, name: Text, before: Setting?, entry: Entry, reading: Reading }

// Where the string's buoy is shown: at its new place if it's been moved.
pub fn Line.spot(self) -> Spot? {
  if @entry.afterward is :moved(spot) { spot } else { @before?.spot }
}

// The strings that could have been hauled that day, and any others that have something typed or
// are in the trip that's being corrected.
pub fn Draft.lines(self, book: Book) -> List<Line> {
  lines = book.strings.map(string => @line(string))
  lines.filter(line => {
    is_corrected = @corrects is not none and @entries.has(line.id)
    line.before is not none or line.reading != :not_hauled or is_corrected
  })
}

// What else saving the trip would do to a line's string.
pub fn Draft.aftermath(self, line: Line, book: Book) -> Aftermath {
  // Blanking a haul is a correction too.
  spec typed = if line.reading is :hauled(haul) { some(haul) } else { none }
  claim if @entries.has(line.id)
      and line.reading is not :wrong(_)
      and book.string(line.id) is some(was)
      and was.history.revised(@corrects, typed) returns revised {
    are_recounts(result.recounts, was.history, revised)
  }

  string = book.string(line.id) else return Aftermath {}
  match line.reading {
    :hauled(haul) => aftermath.of_revision(string.history, @corrects, haul, book.sketch)
    :not_hauled if @entries.has(line.id) =>
      aftermath.of_revision(string.history, @corrects, none, book.sketch)
    else => Aftermath {}
  }
}

// This is the haul that was typed for the string, or none if no catch was.
spec fn Draft.calls_for(self, string: PotString, found: Haul?) -> Bool {
  opaque
  entry = @entry(string.id)
  haul = found else return entry.crabs.is_blank()
  haul.day == @day
    and not entry.crabs.is_blank()
    and string.history.before(@day, ignored: @corrects) is some(setting)
    and entry.is_logged_as(Soak { setting, haul }, string.history.is_counted_on(@corrects))
}

// A string's part of an everyday trip: it was in the water by the day before, and its entry is
// sound.
spec fn Draft.is_plain_haul(self, string: PotString) -> Bool {
  opaque
  @corrects is none
    and string.history.now() is some(setting)
    and setting.day < @day
    and @entry(string.id).is_sound(setting.pots)
}

fn Draft.line(self, string: PotString) -> Line {
  spec typed = @entry(string.id)
  claim result.id == string.id and result.name == string.name and result.entry == typed
  claim if result.reading == :not_hauled { @calls_for(string, none) }

  // A lost pot, a new pot or a move that's typed without a catch is never passed over.
  claim if result.reading == :not_hauled { typed.added.is_blank() and typed.afterward == :reset }
  claim if result.reading == :not_hauled
      and typed.pots is some(count)
      and not count.trim().is_empty() {
    result.before is some(setting) and count.trim().to_int() == setting.pots
  }

  claim if result.reading is :hauled(haul) { @calls_for(string, haul) }
  claim if @is_plain_haul(string) {
    result.reading is :hauled(haul) and string.can_take(none, haul)
  }

  proof history.lies_as_last_left(string.history, @day)
  entry = @entry(string.id)
  is_logged = @day != @corrects and string.history.hauls().any(haul => haul.day == @day)
  before = if is_logged { none } else { string.history.before(@day, ignored: @corrects) }
  reading: Reading = if entry.is_blank(before.map(it => Int(it.pots))) {
    :not_hauled
  } else if before is some(setting) {
    was_counted = string.history.is_counted_on(@corrects)
    Reading.hauled(entry.haul(@day, setting, was_counted)) catch slip { :wrong(slip) }
  } else if is_logged {
    :wrong(:already_hauled)
  } else if string.history.stranded_before(@day, @corrects) is some(why) {
    :wrong(:strands(why))
  } else {
    :wrong(:not_in_water)
  }

  Line { id: string.id, name: string.name, before, entry, reading }
}

pub fn Draft.is_blank(self, book: Book) -> Bool {
  @lines(book).all(line => line.reading == :not_hauled)
}

pub fn Draft.hauls(self, book: Book) -> List<Haul> {
  @lines(book).filter_map(line => if line.reading is :hauled(haul) { haul } else { none })
}

// What saving the trip does to a string. One that has no entry isn't touched.
spec fn Draft.turns(self, was: PotString, now: PotString) -> Bool {
  opaque
  entry = @entries.get(was.id) else return now == was
  if entry.crabs.is_blank() { return now.is_revised(was, @corrects, none) }
  any soak in now.history.soaks {
    soak.haul.day == @day
      and entry.is_logged_as(soak, was.history.is_counted_on(@corrects))
      and now.is_revised(was, @corrects, soak.haul)
  }
}

pub fn Draft.write_into(self, edit book: Book, today: Day) {
  claim if fails { identical(book, old book) }

  // Each string gets what was typed for it, and nothing else in the book changes.
  claim book.sketch == old book.sketch and book.boat == old book.boat
  claim book.in_port == old book.in_port and book.choices == old book.choices
  claim book.strings.size == old book.strings.size
  claim if succeeds {
    @day <= today and every i, was in old book.strings { @turns(was, book.strings[i]) }
  }

  // An everyday trip is never refused.
  spec entered = (old book.strings).filter(string => @entries.has(string.id))
  claim if @day <= today
      and entered.size > 0
      and every string in entered { @is_plain_haul(string) } {
    succeeds
  }

  if @day > today { fail Refusal.in_future }
  revisions = @revisions(book.strings)
  if revisions.all(revision => revision.haul is none) { fail Refusal.no_hauls }
  book.revise(revisions)
  prove every i, was in old book.strings { @turns(was, book.strings[i]) } by {
    if revisions.first_where(it => it.string_id == was.id) is some(it) {
      revision_is_as_typed(self, was, it.haul, book.strings[i])
    }
  }
}

// One for each string that has an entry.
fn Draft.revisions(self, strings: [PotString]) -> List<Revision> {
  proved require strings.all_distinct(string => string.id)
  claim if succeeds { result.all_distinct(it => it.string_id) }
  claim if succeeds {
    every string in strings {
      @entries.has(string.id) == result.any(it => it.string_id == string.id)
    }
  }

  claim if succeeds {
    every it in result {
      any string in strings { @revises(string, it) }
    }
  }

  claim if fails {
    any string in strings { @entries.has(string.id) and not @is_plain_haul(string) }
  }

  var revisions = List<Revision>()
  for string in strings {
    if not @entries.has(string.id) { continue }
    haul: Haul? = match @line(string).reading {
      :not_hauled => none
      :hauled(haul) => haul
      :wrong(:strands(why)) => fail Refusal.impossible(string.name, why)
      :wrong(_) => fail Refusal.unfinished(string.name)
    }

    revisions.push(Revision { string_id: string.id, dropped: @corrects, haul })
  }

  revisions
}

spec fn Draft.revises(self, string: PotString, revision: Revision) -> Bool {
  revision.string_id == string.id
    and @entries.has(string.id)
    and revision.dropped == @corrects
    and @calls_for(string, revision.haul)
    and if @is_plain_haul(string) {
      revision.haul is not none and string.can_take(@corrects, revision.haul)
    }
}

proof fn revision_is_as_typed(draft: Draft, was: PotString, found: Haul?, now: PotString) {
  require draft.entries.has(was.id) and draft.calls_for(was, found)
  require now.is_revised(was, draft.corrects, found)
  claim draft.turns(was, now)

  if found is some(haul) {
    history.haul_finds_string_as_it_lay(was.history, draft.corrects, haul, now.history)
  }
}
