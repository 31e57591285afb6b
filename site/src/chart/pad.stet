// A chart that can be drawn on with a mouse or a finger, or pointed at with the arrow keys.
import ../rules/geometry { Spot, sheet_height, sheet_width }
import ./chart { Chart }

const key_step = 20.0

// `stroke` has the spots that the pointer has passed since it went down. `on.finish` gets them as
// it's lifted, and gets a single spot for Enter. Escape or an interruption drops the stroke.
pub view Pad(label: Str, edit stroke: List<Spot>, children: view(), on.finish: List<Spot>) {
  var pointer: Int? = none
  var cursor = Spot { x: sheet_width / 2, y: sheet_height / 2 }

  fn begin(press: PointerEvent) {
    if press.button != 0 { return }

    // A second finger means a pinch or a palm, and not a drawing.
    if @pointer is some(other) and other != press.id { return abandon() }
    @pointer = press.id
    @stroke = [spot_under(press)]
  }

  fn extend(move: PointerEvent) {
    if @pointer == move.id and @stroke.last() != spot_under(move) { @stroke.push(spot_under(move)) }
  }

  fn finish(lift: PointerEvent) {
    if @pointer != lift.id { return }
    finished = copy @stroke
    abandon()
    on.finish(finished)
  }

  fn abandon() { (@pointer, @stroke) = (none, []) }

  fn nudge(across: F64, down: F64) {
    @cursor = Spot.nearest(F64(@cursor.x) + across * key_step, F64(@cursor.y) + down * key_step)
  }

  <div class="chart-frame">
    <div
      class="pad"
      role="application"
      tabindex="0"
      aria-label="{label}. The arrow keys move a pointer, and Enter taps."
      on.pointerdown={begin(event)}
      on.pointermove={extend(event)}
      on.pointerup={finish(event)}
      on.pointercancel={if @pointer == event.id { abandon() }}
      on.keydown.escape={abandon()}
      on.keydown.left.prevent={nudge(-1.0, 0.0)}
      on.keydown.right.prevent={nudge(1.0, 0.0)}
      on.keydown.up.prevent={nudge(0.0, -1.0)}
      on.keydown.down.prevent={nudge(0.0, 1.0)}
      on.keydown.enter.prevent={on.finish([@cursor])}
    >
      <Chart label={label}>
        children()
        <path class="cursor" d="M{@cursor.x} {@cursor.y}m-18 0h36m-18 -18v36"/>
      </Chart>
    </div>
  </div>
}

fn spot_under(pointer: PointerEvent) -> Spot {
  Spot.nearest(
    pointer.x * F64(sheet_width) / pointer.width,
    pointer.y * F64(sheet_height) / pointer.height,
  )
}

// A hand is never quite still, so a stroke that stays this close to where it began is a tap.
pub fn is_tap(stroke: [Spot]) -> Bool { stroke.all(spot => spot.distance_to(stroke[0]) < 14.0) }
