// A trip as it's being typed, and how it becomes hauls in the book.
import json { Json }
import ./book { Book, PotString, Refusal, Revision }
import ./geometry { Spot }
import ./history { Afterward, Crabs, Day, Haul, Pots, Setting }

// What's been typed for one string. `pots` is the count that came up, if that's been touched.
pub data Entry is Json {
  crabs: Text = "",
  pots: Text? = none,
  added: Text = "",
  afterward: Afterward = :reset,
}

// `corrects` is the day of the trip that this one replaces. The entries go by their strings' ids.
pub data Draft is Json { day: Day, corrects: Day? = none, entries: Map<Int, Entry> = Map() }

pub fn Draft.entry(self, id: Int) -> Entry { @entries.get(id) else Entry {} }

// A draft of a trip that's already in the book.
pub fn Draft.of_trip(book: Book, day: Day) -> Draft {
  var entries = Map<Int, Entry>()
  for string in book.strings {
    soak = string.history.soaks.first_where(it => it.haul.day == day) else continue
    entries[string.id] = Entry {
      crabs: "{soak.haul.crabs}",
      pots: if soak.haul.lost > 0 { "{soak.pots()}" } else { none },
      added: if soak.haul.added > 0 { "{soak.haul.added}" } else { "" },
      afterward: soak.haul.afterward,
    }
  }

  Draft { day, corrects: day, entries }
}

pub type Slip =
  | no_catch
  | bad_catch
  | bad_pots
  | more_pots_than(Int)
  | bad_added
  | catch_without_pots
  | not_in_water
  | already_hauled

// What an entry amounts to.
pub type Reading = not_hauled | hauled(Haul) | wrong(Slip)

fn Entry.is_blank(self, pots_before: Int?) -> Bool {
  count = @pots?.trim() else ""
  is_same_count = count.is_empty() or (pots_before is some(before) and count.to_int() == before)
  @crabs.is_blank() and @added.is_blank() and @afterward == :reset and is_same_count
}

fn number_in(text: Str, if_blank: Int?) -> Int? {
  if text.is_blank() { if_blank } else { text.trim().to_int() }
}

fn Entry.haul(self, day: Day, before: Setting) -> Haul fails Slip {
  // The count that's typed is the count at this haul, and whatever is missing from it was lost.
  claim if succeeds and @pots is some(typed) and not typed.is_blank() {
    typed.trim().to_int() == before.pots - result.lost
  }

  claim if succeeds { result.day == day and result.afterward == @afterward }

  if @crabs.is_blank() { fail Slip.no_catch }
  crabs = Crabs.of(number_in(@crabs, none) else -1) else fail Slip.bad_catch
  pots = Pots.of(number_in(@pots else "", before.pots) else -1) else fail Slip.bad_pots
  added = Pots.of(number_in(@added, 0) else -1) else fail Slip.bad_added
  if pots > before.pots { fail Slip.more_pots_than(before.pots) }
  if pots == 0 and crabs > 0 { fail Slip.catch_without_pots }
  Haul { day, crabs, lost: before.pots - pots, added, afterward: @afterward }
}

// One string's line in the form. `before` is how it lay that morning, if it could be hauled.
pub data Line { key id: Int, name: Text, before: Setting?, entry: Entry, reading: Reading }

// Where the string's buoy is shown: at its new place if it's been moved.
pub fn Line.spot(self) -> Spot? {
  if @entry.afterward is :moved(spot) { spot } else { @before?.spot }
}

// The strings that could have been hauled that day, and any others that have something typed.
pub fn Draft.lines(self, book: Book) -> List<Line> {
  lines = book.strings.map(string => @line(string))
  lines.filter(line => line.before is not none or line.reading != :not_hauled)
}

fn Draft.line(self, string: PotString) -> Line {
  entry = @entry(string.id)
  is_logged = @day != @corrects and string.history.hauls().any(haul => haul.day == @day)
  before = if is_logged { none } else { string.history.before(@day, ignored: @corrects) }
  reading: Reading = if entry.is_blank(before.map(it => Int(it.pots))) {
    :not_hauled
  } else if before is some(setting) {
    Reading.hauled(entry.haul(@day, setting)) catch slip { :wrong(slip) }
  } else {
    :wrong(if is_logged { :already_hauled } else { :not_in_water })
  }

  Line { id: string.id, name: string.name, before, entry, reading }
}

// How many pots a haul would add to each of its string's later hauls, or take away if it's
// negative.
pub fn Draft.later_pots(self, book: Book, line: Line) -> Int {
  :hauled(haul) = line.reading else return 0
  string = book.string(line.id) else return 0
  hauls = string.history.hauls()
  if not hauls.any(other => other.day > @day and other.day != @corrects) { return 0 }
  replaced = hauls.filter(other => other.day == @corrects)
  haul.added - haul.lost - replaced.sum(other => other.added - other.lost)
}

pub fn Draft.hauls(self, book: Book) -> List<Haul> {
  @lines(book).filter_map(line => if line.reading is :hauled(haul) { haul } else { none })
}

pub fn Draft.write_into(self, edit book: Book, today: Day) {
  claim if fails { identical(book, old book) }

  if @day > today { fail Refusal.in_future }
  var revisions = List<Revision>()
  for string in book.strings {
    if not @entries.has(string.id) { continue }
    haul: Haul? = match @line(string).reading {
      :not_hauled => none
      :hauled(haul) => haul
      :wrong(_) => fail Refusal.unfinished(string.name)
    }

    revisions.push(Revision { string_id: string.id, dropped: @corrects, haul })
  }

  if revisions.all(revision => revision.haul is none) { fail Refusal.no_hauls }
  book.revise(revisions)
}
