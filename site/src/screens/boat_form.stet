// The family's own numbers. Each is saved as soon as it's entered.
import ../store

pub view BoatForm() {
  boat = store.book.boat

  <div class="card stack">
    <h2>"Boat and rules"</h2>
    <div class="numbers">
      <label>
        "Longest soak, in days"
        <input
          inputmode="numeric"
          value={boat.longest_soak}
          on.change={_ = store.change(book => book.boat.longest_soak = value)}
        />
      </label>
      <label>
        "Pots hauled in an hour"
        <input
          inputmode="numeric"
          value={boat.pots_an_hour}
          on.change={_ = store.change(book => book.boat.pots_an_hour = value)}
        />
      </label>
      <label>
        "Speed, in knots"
        <input
          inputmode="numeric"
          value={boat.knots}
          on.change={_ = store.change(book => book.boat.knots = value)}
        />
      </label>
      <label>
        "Miles across the sketch"
        <input
          inputmode="numeric"
          value={store.sketch.miles_across}
          on.change={_ = store.change(book => book.set_scale(value))}
        />
      </label>
    </div>
  </div>
}
