// Drawing the family's waters, and setting strings in them.
import icons { Icon }
import widgets/toasts
import ../app { Layout }
import ../chart/chart { Buoy }
import ../chart/pad { Pad, is_tap, reach }
import ../rules/geometry { Outline, Spot }
import ../rules/history { Setting }
import ../store
import ../words
import ./boat_form { BoatForm }
import ./ground_dialog
import ./string_dialog

table Tool | label: Str | hint: Str {
  ground   | "Ground"   | "Draw a loop round a fishing ground, or tap for a round one."
  land     | "Land"     | "Draw round an island, or off the edge and back for a coast. Trips steer round it."
  harbor   | "Harbor"   | "Tap where the boat ties up."
  string   | "String"   | "Tap where a new string was set."
  erase    | "Erase"    | "Tap land or a ground to rub it out. Its hauls stay in the book."
}

// What the open dialog is about.
type Subject = new_ground(Outline) | ground(Int) | new_string(Setting) | string(Int)

view SketchScreen(edit tool: Tool = :ground) at "/sketch" in Layout {
  var stroke = List<Spot>()
  var subject: Subject? = none

  fn finish(finished: [Spot]) {
    end = finished[finished.size - 1]

    // A swipe that was meant to scroll the page mustn't move or erase anything.
    drags_harbor = @tool == :harbor and finished[0].distance_to(store.sketch.harbor) < reach
    if @tool is :harbor | :string | :erase and not is_tap(finished) and not drags_harbor { return }
    match @tool {
      :ground => if outline_of(finished, 90.0) is some(outline) { @subject = :new_ground(outline) }
      :land => if outline_of(finished, 40.0) is some(outline) { add_land(outline) }
      :harbor => _ = store.change(book => book.move_harbor(end))
      :string if store.sketch.is_land(end) => toasts.show(words.refusal(:on_land), kind: :warning)
      :string => @subject = :new_string(store.new_setting(end))
      :erase => _ = store.change(book => book.erase_at(end))
    }
  }

  <title>"Sketch · Crab Pot Haul Book"</title>
  <header>
    <hgroup>
      <h1>"Your waters"</h1>
      <p role="status">{@tool.hint}</p>
    </hgroup>
  </header>
  <div class="beside-chart">
    <div class="chart-side">
      <div class="segmented" role="group" aria-label="Tool">
        for choice in Tool.all {
          <button aria-pressed={choice == @tool} on.click={@tool = choice}>
            <ToolIcon tool={choice}/>{choice.label}
          </button>
        }
      </div>
      <Pad label="Your sketch" stroke={edit @stroke} on.finish={finish(value)}>
        for string in store.book.in_water() {
          <Buoy spot={string.setting.spot} name={string.name} tone={:idle}/>
        }
        if @tool is :ground | :land {
          <polygon class="pen pen-{@tool.name}" points={chart.points(@stroke)}/>
        }
      </Pad>
    </div>
    <div class="stack">
      <BoatForm/>
      <Grounds on.open={@subject = :ground(value)}/>
      <Strings on.open={@subject = :string(value)}/>
    </div>
  </div>
  if @subject is some(open) {
    match open {
      :new_ground(outline) => <ground_dialog.NewGround
        outline={outline}
        on.close={@subject = none}
      />
      :ground(id) => <ground_dialog.ChangeGround key={id} id={id} on.close={@subject = none}/>
      :new_string(offered) => <string_dialog.NewString
        offered={offered}
        on.close={@subject = none}
      />
      :string(id) => <string_dialog.ChangeString id={id} on.close={@subject = none}/>
    }
  }
}

// A tap gives a round shape, about `radius` across each way from the middle.
fn outline_of(stroke: [Spot], radius: F64) -> Outline? {
  if is_tap(stroke) { return Outline.around(stroke[0], radius, 0.75 * radius) }
  outline = Outline.from_stroke(stroke)
  if outline is none {
    toasts.show("Draw a loop, with some room inside it.", kind: :warning)
  }

  outline
}

fn add_land(outline: Outline) { _ = store.change(book => book.add_land(outline)) }

view ToolIcon(tool: Tool) {
  match tool {
    :ground => <Icon name={icons.lasso}/>
    :land => <Icon name={icons.mountain}/>
    :harbor => <Icon name={icons.anchor}/>
    :string => <Icon name={icons.map_pin}/>
    :erase => <Icon name={icons.eraser}/>
  }
}

view Grounds(on.open: Int) {
  <h2>"Grounds"</h2>
  if store.sketch.grounds.is_empty() { <p class="muted">"None yet. Draw one on the sketch."</p> }
  <ul class="list grounds">
    for ground in store.sketch.grounds {
      count =
        store.book.in_water().count(it => store.sketch.ground_at(it.setting.spot) == ground.id)
      <li>
        <div>{ground.name}<small>"{words.strings(count)}, with room for {ground.room}"</small></div>
        <button
          class="ghost small"
          aria-label="Change the ground {ground.name}"
          on.click={on.open(ground.id)}
        >
          "Change"
        </button>
      </li>
    }
  </ul>
}

view Strings(on.open: Int) {
  <h2>"Strings"</h2>
  if store.book.strings.is_empty() {
    <p class="muted">"None yet. Choose String, and tap where one is set."</p>
  }
  <ul class="list strings">
    for string in store.book.strings.sorted_by(it => it.history.now() is none) {
      <li>
        <div>
          {string.name}
          <small>
            if string.history.now() is some(now) {
              "{words.pots(now.pots)} on {store.sketch.name_at(now.spot)} since {words.short_date(now.day)}"
            } else {
              "Out of the water"
            }
          </small>
        </div>
        <button
          class="ghost small"
          aria-label="Change the string {string.name}"
          on.click={on.open(string.id)}
        >
          "Change"
        </button>
      </li>
    }
  </ul>
}
