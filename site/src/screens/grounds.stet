// What the book has learned: which grounds are rich, and how fast the pots fill.
import fields
import extra/data_table
import ../app { Layout }
import ../calendar
import ../rules/curve
import ../rules/learning { Rating, fair_soak }
import ../store
import ../words
import ./curve_plot { CurvePlot }

const trend_days = 35
const most_dots = 300

data Standing {
  key id: Int,
  name: Text,
  fair: F64,
  logged: F64,
  soak: F64,
  hauls: Int,
  last_day: Int,
}

Standing is fields.Fields

live standings = store.sketch.grounds
  .filter_map(ground => {
    rating = try store.lessons.grounds.get(ground.id)
    Standing {
      id: ground.id,
      name: ground.name,
      fair: rating.fair_per_pot,
      logged: rating.logged_per_pot,
      soak: rating.soak_days,
      hauls: rating.hauls,
      last_day: rating.last_day,
    }
  })
  .sorted_by(standing => -standing.fair)

live lately = store.lessons.lately(calendar.today)

view GroundsScreen() at "/grounds" in Layout {
  <title>"Grounds · Crab Pot Haul Book"</title>
  <header>
    <hgroup>
      <h1>"Good ground, or a long soak?"</h1>
      <p class="verdict">{verdict()}</p>
    </hgroup>
  </header>
  <div class="columns">
    if not @standings.is_empty() { <Comparison/> }
    <Filling/>
  </div>
  if not @standings.is_empty() { <div class="card"><StandingsTable/></div> }
}

fn verdict() -> Text {
  if @lately.flattered() is some((seeming, richest)) {
    return "{store.sketch.name_of(seeming)} brings up the fullest pots, but only because they soak longer. On an equal soak, {store.sketch.name_of(richest)} is the richer ground."
  }

  match @standings.filter(standing => @lately.grounds.has(standing.id)) {
    [] if @standings.is_empty() => "Log a haul from one of your grounds, and it will be rated here."
    [] => "No ground has been hauled in the last three weeks, so these ratings are old news."
    [only] => "Only {only.name} has been fished lately. Try a string on another ground, to compare."
    [first, second, ..] if first.fair <= 1.05 * second.fair =>
      "{first.name} and {second.name} are fishing about as well as each other."
    [first, ..] => "{first.name} is your richest ground lately, with the soak allowed for."
  }
}

fn share(part: F64, whole: F64) -> F64 {
  if whole > 0.0 { (100.0 * part / whole).round() } else { 0.0 }
}

view Comparison() {
  most = @standings.map(it => max(it.fair, it.logged)).max() else 0.0

  <div class="card stack">
    <h2>"Crabs in each pot, lately"</h2>
    <p class="key">
      <span class="logged">"As they came up"</span>
      <span class="fair">"Had they all soaked {fair_soak} days"</span>
    </p>
    <ul class="comparison">
      for standing in @standings {
        <li>
          <div><strong>{standing.name}</strong> " " <OldNews ground={standing.id}/></div>
          <div class="bars">
            <div class="logged">
              <i style.width="{share(standing.logged, most) * 0.6}%"></i>
              "{standing.logged.to_fixed(1)} in {standing.soak.to_fixed(1)} days"
            </div>
            <div class="fair">
              <i style.width="{share(standing.fair, most) * 0.6}%"></i>
              {standing.fair.to_fixed(1)}
            </div>
          </div>
        </li>
      }
    </ul>
  </div>
}

view OldNews(ground: Int) {
  if not @lately.grounds.has(ground) { <span class="tag tone-due">"Old news"</span> " " }
}

view Filling() {
  live latest = store.catches.sorted_by(entry => entry.soak.haul.day).last_items(most_dots).list()
  live dots = curve.dots(store.lessons.fit.curve, @latest)

  fit = store.lessons.fit

  <div class="card stack">
    <h2>"How your pots fill"</h2>
    <p class="filling">
      "Half full in {fit.curve.half_days.to_fixed(1)} days, and three quarters in {(2.0 * fit.curve.half_days).to_fixed(1)}, as the bait fades. "
      if fit.is_guess() {
        <strong>
          "That's mostly a guess so far. Haul one ground after both short and long soaks to firm it up."
        </strong>
      } else {
        "Each dot is a haul, and the band is the room for doubt."
      }
    </p>
    <CurvePlot fit={fit} dots={@dots} longest_soak={store.book.boat.longest_soak}/>
  </div>
}

view StandingsTable() {
  live columns = [
    data_table.column("name", "Ground"),
    data_table.column("trend", "Last five weeks", sortable: false, has_data: false),
    data_table.column("fair", "Per pot in {fair_soak} days", numeric: true),
    data_table.column("hauls", "Hauls", numeric: true),
    data_table.column("last_day", "Last hauled", numeric: true),
  ]
  live table = data_table.table(@standings, it => "{it.id}", @columns, is_paged: false)

  <data_table.Table table={@table} label="Grounds">
    view cell(standing, field) {
      match field {
        "trend" => <Trend ground={standing.id}/>
        "fair" => "{standing.fair.to_fixed(1)}"
        "last_day" => {
          <OldNews ground={standing.id}/>
          {words.short_date(standing.last_day)}
        }
        else => "{@table.cell_text(standing, field)}"
      }
    }
  </data_table.Table>
}

// Each ground's line has its own scale, from nothing up to its best day.
view Trend(ground: Int) {
  live days = store.lessons.trend(store.catches, ground, calendar.today - trend_days)

  if @days.size > 1 {
    (first, last) = (@days[0], @days[@days.size - 1])
    <svg
      class="trend"
      viewBox="-2 -3 {5 * trend_days + 4} 36"
      role="img"
      aria-label="From {first.fair_per_pot.to_fixed(1)} to {last.fair_per_pot.to_fixed(1)} a pot"
    >
      <line y1="30" y2="30" x2={5 * trend_days}/>
      <polyline points={trend_points(@days, calendar.today)}/>
    </svg>
  } else {
    <span class="muted">"Too few hauls"</span>
  }
}

fn trend_points(days: [Rating], today: Int) -> Text {
  best = days.map(day => day.fair_per_pot).max() else 0.0
  days
    .map(day => {
      height = 0.3 * share(day.fair_per_pot, best)
      "{5 * (day.last_day - today + trend_days)},{(30.0 - height).to_fixed(0)}"
    })
    .join(" ")
}
