// The chart beside the trip form, where a buoy is put at its string's new position.
import widgets/toasts
import ../chart/chart { Buoy, ShiftLine }
import ../chart/pad { Pad, is_tap, reach }
import ../rules/book { Book, Catch, Lying }
import ../rules/draft { Line }
import ../rules/geometry { Spot }
import ../rules/history { Day }
import ../store
import ../words

// `already_logged` has the hauls that the book has for that `day`, apart from those on the form.
// `on.place` gets a string's id and its new spot.
pub view LogChart(lines: [Line], day: Day, already_logged: [Catch], on.place: (Int, Spot)) {
  var stroke = List<Spot>()

  // A buoy that's been tapped goes wherever the next tap is.
  var picked: Int? = none

  live fixed = fixed_strings(store.book, day, already_logged)
  live dragged = @stroke.first().map(start => line_near(lines, @fixed, start)) else none

  fn finish(finished: [Spot]) {
    (start, end) = (finished[0], finished[finished.size - 1])
    touched = line_near(lines, @fixed, start)
    if not is_tap(finished) {
      if touched is some(id) { place(id, end) }
    } else if @picked is some(id) and touched != id {
      place(id, end)
    } else {
      @picked = if touched == @picked { none } else { touched }
    }
  }

  fn place(id: Int, spot: Spot) {
    if store.sketch.is_land(spot) { return toasts.show(words.refusal(:on_land), kind: :warning) }
    @picked = none
    on.place((id, spot))
  }

  <div class="chart-side">
    <Pad label="New positions" stroke={edit @stroke} on.finish={finish(value)}>
      for string in @fixed {
        <Buoy spot={string.setting.spot} name={string.name} tone={:logged} badge="✓"/>
      }
      for line in lines {
        before = line.before else continue
        spot = if @dragged == line.id {
          @stroke.last() else before.spot
        } else {
          line.spot() else before.spot
        }
        if spot != before.spot { <ShiftLine way={[before.spot, spot]}/> }
        <Buoy
          spot={spot}
          name={line.name}
          tone={
            if spot != before.spot {
              :move
            } else if line.reading is :hauled(_) {
              :haul
            } else {
              :idle
            }
          }
          badge={if line.reading is :hauled(_) { "✓" } else { "" }}
          is_lit={@picked == line.id}
        />
      }
    </Pad>
    <p class="muted hint" role="status">
      if lines.first_where(line => line.id == @picked) is some(line) {
        "Now tap where {line.name} was set."
      } else {
        "Moved a string? Drag its buoy, or tap it and then its new position."
        if not @fixed.is_empty() {
          " Those with a gray tick are already logged or were set that day, and stay put."
        }
      }
    </p>
  </div>
}

// The strings that were hauled or first set that day, where they were put.
fn fixed_strings(book: Book, day: Day, already_logged: [Catch]) -> List<Lying> {
  set_again = already_logged.filter_map(it => Lying {
    id: it.string_id,
    name: it.string,
    setting: try it.soak.next_setting(),
  })

  first_set = book.strings
    .filter(it => it.history.first.day == day)
    .map(it => Lying { id: it.id, name: it.name, setting: it.history.first })
  set_again + first_set
}

// A press on a buoy that's fixed in place doesn't pick up its neighbor.
fn line_near(lines: [Line], fixed: [Lying], spot: Spot) -> Int? {
  gaps = lines.filter_map(line => (line.id, (try line.spot()).distance_to(spot)))
  (id, gap) = try gaps.min_by(it => it.1)
  is_nearest = fixed.all(string => string.setting.spot.distance_to(spot) >= gap)
  if gap <= reach and is_nearest { id } else { none }
}
