// The chart beside the trip form, where a buoy is put at its string's new position.
import widgets/toasts
import ../chart/chart { Buoy, Shift }
import ../chart/pad { Pad, is_tap }
import ../rules/book { Lying }
import ../rules/draft { Line }
import ../rules/geometry { Spot }
import ../store

const reach = 36.0

// `logged` has the strings that the book already has as hauled or first set that day, where they
// were put.
// `on.place` gets a string's id and its new spot.
pub view LogChart(lines: [Line], logged: [Lying], on.place: (Int, Spot)) {
  var stroke = List<Spot>()

  // A buoy that's been tapped goes wherever the next tap is.
  var picked: Int? = none

  live dragged = @stroke.first().map(start => line_near(lines, logged, start)) else none

  fn finish(finished: [Spot]) {
    (start, end) = (finished[0], finished[finished.size - 1])
    touched = line_near(lines, logged, start)
    if not is_tap(finished) {
      if touched is some(id) { place(id, end) }
    } else if @picked is some(id) and touched != id {
      place(id, end)
    } else {
      @picked = if touched == @picked { none } else { touched }
    }
  }

  fn place(id: Int, spot: Spot) {
    if store.sketch.is_land(spot) { return toasts.show("That spot is on land.", kind: :warning) }
    @picked = none
    on.place((id, spot))
  }

  <div class="chart-side">
    <Pad label="New positions" stroke={edit @stroke} on.finish={finish(value)}>
      for string in logged {
        <Buoy spot={string.setting.spot} name={string.name} tone={:logged} badge="✓"/>
      }
      for line in lines {
        before = line.before else continue
        spot = if @dragged == line.id {
          @stroke.last() else before.spot
        } else {
          line.spot() else before.spot
        }
        if spot != before.spot { <Shift way={[before.spot, spot]}/> }
        <Buoy
          spot={spot}
          name={line.name}
          tone={
            if spot != before.spot {
              :move
            } else if line.reading is :hauled(_) {
              :haul
            } else {
              :idle
            }
          }
          badge={if line.reading is :hauled(_) { "✓" } else { "" }}
          is_lit={@picked == line.id}
        />
      }
    </Pad>
    <p class="muted hint" role="status">
      if lines.first_where(line => line.id == @picked) is some(line) {
        "Now tap where {line.name} was set."
      } else {
        "Moved a string? Drag its buoy, or tap it and then its new position."
        if not logged.is_empty() {
          " Those with a gray tick are already logged or were set that day, and stay put."
        }
      }
    </p>
  </div>
}

// A press on a buoy that's fixed in place doesn't pick up its neighbor.
fn line_near(lines: [Line], logged: [Lying], spot: Spot) -> Int? {
  gaps = lines.filter_map(line => (line.id, (try line.spot()).distance_to(spot)))
  (id, gap) = try gaps.min_by(it => it.1)
  is_nearest = logged.all(string => string.setting.spot.distance_to(spot) >= gap)
  if gap <= reach and is_nearest { id } else { none }
}
