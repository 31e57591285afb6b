// The sketch, drawn as a sea chart. A screen adds its own buoys and lines as children.
import ../rules/geometry { Spot, sheet_height, sheet_width }
import ../rules/learning { Lessons }
import ../rules/sketch { Ground, Sketch }
import ../store

pub fn points(spots: [Spot]) -> Text { spots.map(spot => "{spot.x},{spot.y}").join(" ") }

pub view Chart(label: Str, children: view()) {
  <svg viewBox="0 0 {sheet_width} {sheet_height}" width="2000" role="img" aria-label={label}>
    <Sea/>
    for ground in store.sketch.grounds {
      <polygon
        class="ground shade-{shade(ground, store.lessons)}"
        points={points(ground.outline.corners)}
      />
    }
    for i, shore in store.sketch.land key i {
      <polygon class="land" points={points(shore.corners)}/>
    }
    <Compass/>
    <ScaleBar sketch={store.sketch}/>
    for ground in store.sketch.grounds { <GroundLabel ground={ground}/> }
    <Harbor spot={store.sketch.harbor}/>
    children()
  </svg>
}

// From 1 for poor ground to 5 for the richest, or 0 if it hasn't been fished.
fn shade(ground: Ground, lessons: Lessons) -> Int {
  rating = lessons.grounds.get(ground.id) else return 0
  richest = lessons.grounds.values().map(other => other.full_pot).max() else return 0
  if richest == 0.0 { return 1 }
  (7.0 * rating.full_pot / richest - 2.0).round().to_int_clamped(1, 5)
}

view Sea() {
  <rect class="sea" width={sheet_width} height={sheet_height}/>
  for i, shore in store.sketch.land key i {
    <polygon class="shallows outer" points={points(shore.corners)}/>
    <polygon class="shallows" points={points(shore.corners)}/>
  }
  for x in 100..sheet_width by 100 {
    <line class="graticule" x1={x} x2={x} y2={sheet_height}/>
  }
  for y in 80..sheet_height by 100 {
    <line class="graticule" y1={y} y2={y} x2={sheet_width}/>
  }
}

view GroundLabel(ground: Ground) {
  (low, high) = ground.outline.bounds()
  x = ((low.x + high.x) / 2).clamp(70, sheet_width - 70)

  <text class="ground-label" x={x} y={max(28, low.y - 7)}>{ground.name}</text>
}

view Harbor(spot: Spot) {
  <g class="harbor" transform="translate({spot.x} {spot.y})">
    <g class="symbol">
      <circle r="17"/>
      <path d="M0 -5V10M-5 -1H5M-9 3Q-8 10 0 10Q8 10 9 3M0 -5a3 3 0 1 1 .1 0"/>
    </g>
  </g>
}

view Compass() {
  <g class="compass" transform="translate(72 88)">
    <circle r="30"/>
    <path d="M0 -42 7 -7 42 0 7 7 0 42 -7 7 -42 0 -7 -7Z"/>
    <path class="solid" d="M0 -42 7 -7 0 0ZM42 0 7 7 0 0ZM0 42 -7 7 0 0ZM-42 0 -7 -7 0 0Z"/>
    <text y="-49">"N"</text>
  </g>
}

view ScaleBar(sketch: Sketch) {
  miles = max(1, sketch.miles_across / 5)
  length = min(sheet_width / 2, sheet_width * miles / sketch.miles_across)
  label = if sketch.miles_across == 1 {
    "Half a mile"
  } else {
    miles.with_noun("nautical mile", "nautical miles")
  }

  <g class="scale-bar" transform="translate(24 {sheet_height - 22})">
    <path d="M0 -7V0H{length}V-7"/>
    <text x="7" y="-9">{label}</text>
  </g>
}

pub type Tone = due | missed | haul | move | idle | logged

// A string's marker. Its ring shows how full the pots should be.
pub view Buoy(
  spot: Spot,
  name: Str,
  tone: Tone,
  badge: Str = "",
  fill: F64 = 0.0,
  is_lit: Bool = false,
) {
  <g
    class="buoy tone-{tone.name}"
    class.lit={is_lit}
    data-name={name}
    transform="translate({spot.x} {spot.y})"
  >
    <g class="symbol">
      <circle class="rim" r="19"/>
      <circle
        class="gauge"
        r="16"
        pathLength="100"
        stroke-dasharray="{(100.0 * fill).to_fixed(0)} 100"
      />
      <circle class="float" r="12"/>
      <text class="number" y="5.5">{badge}</text>
      <text class="name" y={if spot.y > sheet_height - 60 { -26 } else { 36 }}>
        {name}
      </text>
    </g>
  </g>
}

// The way that a string is carried to a new place.
pub view ShiftLine(way: [Spot]) { <polyline class="shift" points={points(way)}/> }
