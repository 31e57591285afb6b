// Every haul in the book, newest first.
import fields
import locale
import time
import extra/data_table { DataTable }
import ../app { Layout }
import ../rules/book { Catch }
import ../rules/sketch { Sketch }
import ../store
import ../words

data HaulRow {
  id: Text,
  date: time.Date,
  string: Text,
  ground: Text,
  soak: Int,
  pots: Int,
  crabs: Int,
  per_pot: F64,
  notes: Text,
}

HaulRow is fields.Fields

fn row_of(entry: Catch, sketch: Sketch) -> HaulRow {
  soak = entry.soak
  HaulRow {
    id: "{entry.string_id}/{soak.haul.day}",
    date: words.date_of(soak.haul.day),
    string: entry.string,
    ground: sketch.name_of(entry.ground),
    soak: soak.days(),
    pots: soak.pots(),
    crabs: soak.haul.crabs,
    per_pot: if soak.pots() > 0 { F64(soak.haul.crabs) / F64(soak.pots()) } else { 0.0 },
    notes: notes_on(entry, sketch),
  }
}

fn notes_on(entry: Catch, sketch: Sketch) -> Text {
  (haul, lost) = (entry.soak.haul, entry.soak.lost())
  var notes = List<Text>()
  if lost > 0 { notes.push("{words.pots(lost)} lost") }
  if haul.added > 0 { notes.push("{words.pots(haul.added)} added") }
  match haul.afterward {
    :reset => {}
    :moved(spot) if sketch.ground_at(spot) == entry.ground => notes.push("Shifted")
    :moved(spot) => notes.push("Moved to {sketch.name_at(spot)}")
    :ashore => notes.push("Brought ashore")
  }

  words.dotted(notes)
}

view HaulsScreen() at "/book" in Layout {
  live rows =
    store.catches.sorted_by(entry => -entry.soak.haul.day).map(entry => row_of(entry, store.sketch))
  live columns = [
    data_table.column("date", "Trip"),
    data_table.column("string", "String", filter: true),
    data_table.column("ground", "Soaked on", filter: true),
    data_table.column("soak", "Days", numeric: true),
    data_table.column("pots", "Pots", numeric: true),
    data_table.column("crabs", "Crabs", numeric: true),
    data_table.column("per_pot", "Per pot", numeric: true),
    data_table.column("notes", "Notes", sortable: false),
  ]
  live table = data_table.table(@rows, row => row.id, @columns)

  <title>"Haul book · Crab Pot Haul Book"</title>
  <header>
    <hgroup>
      <h1>"Haul book"</h1>
      <p class="summary">{summary(@rows)}</p>
    </hgroup>
  </header>
  if @rows.is_empty() {
    <div class="empty"><a class="button primary" href="/log">"Log your first trip"</a></div>
  } else {
    <div class="card">
      <DataTable table={@table} label="Hauls">
        view cell(row, field) {
          match field {
            "date" => <a
              href="/book/{row.date}"
              aria-label="Correct {row.string}'s haul on {locale.date(row.date)}"
            >
              {locale.date(row.date)}
            </a>
            "per_pot" => if row.pots > 0 { "{row.per_pot.to_fixed(1)}" }
            else => "{@table.cell_text(row, field)}"
          }
        }
      </DataTable>
    </div>
  }
}

fn summary(rows: [HaulRow]) -> Text {
  if rows.is_empty() { return "Nothing has been hauled yet." }
  trips = Set.of(rows.map(row => row.date.day_number())).size
  "{words.crabs(rows.sum(row => row.crabs))} from {trips.with_noun("trip", "trips")}. Choose a date to correct that trip."
}
