// One string's part of the trip form.
import widgets/toasts
import ../rules/aftermath { Aftermath }
import ../rules/draft { Entry, Line, Slip }
import ../rules/geometry { Spot }
import ../rules/history { Afterward, Day, Haul, Soak }
import ../store
import ../words

// `taken` has the other strings' places, which a move to a ground keeps clear of. `is_redated`
// says that the trip is being moved to another day.
pub view StringLine(
  line: Line,
  aftermath: Aftermath,
  day: Day,
  taken: [Spot],
  is_redated: Bool,
  has_tried: Bool,
  on.change: Entry,
) {
  fn put_back(option: Str) {
    if afterward_for(option, taken) is some(afterward) {
      on.change(Entry { ..line.entry, afterward })
    }
  }

  entry = line.entry

  <div class="line" class.hauled={line.reading is :hauled(_)} role="group" aria-label={line.name}>
    <div class="name">
      <strong>{line.name}</strong>
      if line.before is some(before) {
        <small>
          {words.dotted([
            store.sketch.name_at(before.spot),
            words.unbroken(words.days(day - before.day)),
          ])}
        </small>
      }
    </div>
    <label>
      <span>"Crabs"</span>
      <input
        inputmode="numeric"
        autocomplete="off"
        aria-label="Crabs in {line.name}"
        value={entry.crabs}
        on.input={on.change(Entry { ..entry, crabs: value })}
      />
    </label>
    <label>
      <span>"Pots up"</span>
      <input
        inputmode="numeric"
        autocomplete="off"
        aria-label="Pots up on {line.name}"
        value={pots_shown(line)}
        on.input={on.change(Entry { ..entry, pots: value })}
      />
    </label>
    <label>
      <span>"New pots"</span>
      <input
        inputmode="numeric"
        autocomplete="off"
        aria-label="New pots on {line.name}"
        value={entry.added}
        on.input={on.change(Entry { ..entry, added: value })}
      />
    </label>
    <label class="afterward">
      <span>"Then"</span>
      <select
        aria-label="Then, for {line.name}"
        value={option_for(entry.afterward)}
        on.change={put_back(value)}
      >
        <option value="reset">"Same spot"</option>
        for ground in store.sketch.grounds {
          <option value="{ground.id}">"To {ground.name}"</option>
        }
        if option_for(entry.afterward) == "open" { <option value="open">"To open water"</option> }
        <option value="ashore">"Brought ashore"</option>
      </select>
    </label>
    match line.reading {
      :not_hauled => <Remarks said={blanking_remarks(aftermath, is_redated)}/>
      :hauled(haul) => <Remarks said={remarks(line, haul, aftermath, is_redated)}/>
      :wrong(slip) => <p class="remark" class.danger={has_tried or slip != :no_catch}>
        {words.unbroken(explain(slip, line.name))}
      </p>
    }
  </div>
}

view Remarks(said: [Text]) {
  if not said.is_empty() { <p class="remark">{words.unbroken(said.join(" "))}</p> }
}

fn pots_shown(line: Line) -> Text {
  line.entry.pots else (line.before.map(it => "{it.pots}") else "")
}

// The value of the option under "Then" that stands for it.
fn option_for(afterward: Afterward) -> Text {
  match afterward {
    :reset => "reset"
    :ashore => "ashore"
    :moved(spot) => store.sketch.ground_at(spot).map(id => "{id}") else "open"
  }
}

fn afterward_for(option: Str, taken: [Spot]) -> Afterward? {
  if option == "reset" { return :reset }
  if option == "ashore" { return :ashore }
  ground = try store.sketch.ground(try option.to_int())
  spot = store.sketch.free_spot(ground, taken) else {
    toasts.show("{ground.name} is covered by land or by other grounds.", kind: :warning)
    return none
  }

  :moved(spot)
}

// What the haul will do to the book, where that isn't plain.
fn remarks(line: Line, haul: Haul, aftermath: Aftermath, is_redated: Bool) -> List<Text> {
  before = line.before else return []
  soak = Soak { setting: before, haul }
  pots_after = soak.pots() + haul.added
  var said = List<Text>()
  if soak.lost() > 0 { said.push("{words.pots(soak.lost())} lost.") }
  if pots_after == 0 { said.push("The whole string is gone.") }
  if pots_after > 0 and haul.afterward != :ashore and soak.lost() + haul.added > 0 {
    said.push("It goes back with {pots_after}.")
  }

  if haul.afterward is :moved(_) {
    said.push("This catch counts for {store.sketch.name_at(before.spot)}.")
  }

  // Where this haul is what ends the string, the line has said so already.
  is_last = pots_after == 0 or haul.afterward == :ashore
  untold = Aftermath {
    ..aftermath,
    presence: if is_last { :as_before } else { aftermath.presence },
  }

  said + later_remarks(untold, is_redated)
}

fn blanking_remarks(aftermath: Aftermath, is_redated: Bool) -> List<Text> {
  var said = later_remarks(aftermath, is_redated)
  if not aftermath.recounts.is_empty() {
    said.insert(0, "Blanking this haul undoes its change of pots.")
  }

  said
}

// When a trip changes its day, the hauls that it passes change by one number, and those after by
// another, so they're told by their dates.
fn later_remarks(aftermath: Aftermath, is_redated: Bool) -> List<Text> {
  words.aftermath(aftermath, store.sketch, if is_redated { none } else { "later hauls" })
}

fn explain(slip: Slip, string: Str) -> Text {
  match slip {
    :no_catch => "Give its catch too, even if that's 0."
    :bad_catch => "Give the catch as a whole number, up to 99,999."
    :bad_pots => "Give the pots that came up as a whole number."
    :more_pots_than(count) =>
      "It only had {words.pots(count)}. Put any that you tied on under New pots."
    :bad_added => "Give the new pots as a whole number, up to 999."
    :catch_without_pots => "There can't be a catch if no pots came up."
    :not_in_water => "It wasn't in the water before this day."
    :already_hauled => "It already has a haul on this day. You can correct that in the book."
    :strands(why) => words.impossible(string, why)
  }
}
