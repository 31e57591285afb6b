// The filling curve, over the hauls that it was learned from.
import ../rules/curve { Curve, Dot, Fit }

const left = 46.0
const right = 548.0
const top = 14.0
const bottom = 286.0

// A lucky haul can hold more than a full pot is thought to.
const most_fill = 1.25

fn x_of(days: F64, span: Int) -> F64 { (left + (right - left) * days / F64(span)).round_to(1) }

fn y_of(fill: F64) -> F64 {
  (bottom - (bottom - top) * min(fill, most_fill) / most_fill).round_to(1)
}

fn trace_of(curve: Curve, span: Int) -> List<Text> {
  List.filled_by(41, i => {
    days = F64(i * span) / 40.0
    "{x_of(days, span)},{y_of(curve.fill(days))}"
  })
}

pub view CurvePlot(fit: Fit, dots: [Dot], longest_soak: Int) {
  span = max(10, longest_soak + 3)
  limit_x = x_of(F64(longest_soak), span)

  <svg viewBox="0 0 560 330" role="img" aria-label="How full a pot is after each day of soak">
    <rect class="past-limit" x={limit_x} y={top} width={right - limit_x} height={bottom - top}/>
    <text class="limit" x={limit_x + 6.0} y={bottom - 8.0}>"Your limit"</text>
    for percent in 0..=100 by 25 {
      y = y_of(F64(percent) / 100.0)
      <line class="grid" x1={left} x2={right} y1={y} y2={y}/>
      <text class="fill" x={left - 8.0} y={y + 4.0}>"{percent}%"</text>
    }
    for day in 0..=span by span.ceil_div(12) {
      <text x={x_of(F64(day), span)} y={bottom + 18.0}>"{day}"</text>
    }
    <text x={(left + right) / 2.0} y={bottom + 39.0}>"Days of soak"</text>
    <polygon
      class="doubt"
      points={(trace_of(fit.fastest, span) + trace_of(fit.slowest, span).reversed()).join(" ")}
    />
    for i, dot in dots.filter(dot => dot.days <= span) key i {
      <circle class="haul" cx={x_of(F64(dot.days), span)} cy={y_of(dot.fill)} r="4"/>
    }
    <polyline class="curve" points={trace_of(fit.curve, span).join(" ")}/>
  </svg>
}
