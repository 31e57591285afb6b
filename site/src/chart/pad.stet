// A chart that can be drawn on with a mouse or a finger, or with the keys.
import ../rules/geometry { Spot, sheet_height, sheet_width }
import ./chart { Chart }

// A press that's this near to a buoy or the harbor takes hold of it.
pub const reach = 36.0

const key_step = 20.0
const fine_key_step = 2.0

const key_help =
  "Arrows point, finely with Shift. Space starts a line or adds a corner. Enter ends it, or taps."

// `stroke` has the spots that the pointer has passed since it went down. `on.finish` gets them as
// it's lifted. With the keys, the spots are the corners and then the cursor. Escape or an
// interruption drops the stroke.
pub view Pad(label: Str, edit stroke: List<Spot>, children: view(), on.finish: List<Spot>) {
  var pointer: Int? = none
  var cursor = Spot { x: sheet_width / 2, y: sheet_height / 2 }

  fn begin(press: PointerEvent) {
    if press.button != 0 { return }

    // A second finger means a pinch or a palm, and not a drawing.
    if @pointer is some(other) and other != press.id { return abandon() }
    @pointer = press.id
    @stroke = [spot_under(press)]
  }

  fn extend(move: PointerEvent) {
    if @pointer == move.id and @stroke.last() != spot_under(move) { @stroke.push(spot_under(move)) }
  }

  fn finish(lift: PointerEvent) {
    if @pointer == lift.id { hand_over() }
  }

  fn hand_over() {
    finished = copy @stroke
    abandon()
    on.finish(finished)
  }

  fn abandon() { (@pointer, @stroke) = (none, []) }

  fn press_key(key: KeyEvent) {
    if key.key == "Escape" { return abandon() }
    if @pointer is not none or key.ctrl or key.alt or key.meta { return }
    step = if key.shift { fine_key_step } else { key_step }
    match key.key {
      "ArrowLeft" => nudge(-step, 0.0)
      "ArrowRight" => nudge(step, 0.0)
      "ArrowUp" => nudge(0.0, -step)
      "ArrowDown" => nudge(0.0, step)
      " " | "Enter" => {
        if @stroke.is_empty() { @stroke.push(@cursor) }
        if key.key == "Enter" { hand_over() } else { @stroke.push(@cursor) }
      }
      else => return
    }

    key.prevent_default()
  }

  fn nudge(across: F64, down: F64) {
    @cursor = Spot.nearest(F64(@cursor.x) + across, F64(@cursor.y) + down)
    if @stroke.pop() is not none { @stroke.push(@cursor) }
  }

  <div class="chart-frame">
    <div
      class="pad"
      role="application"
      tabindex="0"
      aria-label="{label}. {key_help}"
      on.pointerdown={begin(event)}
      on.pointermove={extend(event)}
      on.pointerup={finish(event)}
      on.pointercancel={if @pointer == event.id { abandon() }}
      on.keydown={press_key(event)}
      on.blur={if @pointer is none { abandon() }}
    >
      <Chart label={label}>
        children()
        <path class="cursor" d="M{@cursor.x} {@cursor.y}m-18 0h36m-18 -18v36"/>
      </Chart>
      <p class="key-help" aria-hidden="true">{key_help}</p>
    </div>
  </div>
}

fn spot_under(pointer: PointerEvent) -> Spot {
  Spot.nearest(
    pointer.x * F64(sheet_width) / pointer.width,
    pointer.y * F64(sheet_height) / pointer.height,
  )
}

// A hand is never quite still, so a stroke that stays this close to where it began is a tap.
pub fn is_tap(stroke: [Spot]) -> Bool { stroke.all(spot => spot.distance_to(stroke[0]) < 14.0) }
