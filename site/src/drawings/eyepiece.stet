// One view, drawn as its instrument shows it, inside the clock face that the directions go by.
import /site/src/eyepiece/chart { Chart }
import /site/src/eyepiece/spot { Spot, numeral, rim }
import ./marks { Outline, TargetMark, star_radius }

// Which way the arrow points: out toward the next view, or in, along the way that she's to back up.
pub type Arrow = hidden | outward | inward(heading: Spot)

// `outlined` is the radius in degrees of another instrument's field, which has the same center.
pub view Eyepiece(chart: Chart, label: Str, arrow: Arrow = :hidden, outlined: F64? = none) {
  <svg class="eyepiece" viewBox="-1160 -1160 2320 2320" role="img" aria-label={label}>
    <g class="face">
      <circle class="field" r={rim}/>
      if chart.neighbor is some(spot) {
        <circle class="neighbor" cx={spot.x} cy={spot.y} r={rim}/>
      }
      if outlined is some(radius) {
        <circle class="neighbor outlined" r={chart.lens.length_of(radius)}/>
      }
      if arrow == :outward and chart.neighbor is some(spot) {
        <Pointer heading={spot} from={0.11} to={min(spot.distance(), 0.97)}/>
      }
      if arrow is :inward(spot) {
        <Pointer heading={spot} from={-0.95} to={-0.12}/>
      }
      <Outline hop={chart.hop} lens={chart.lens}/>
      if chart.hop.aim is :target(target) { <TargetMark target={target} lens={chart.lens}/> }
      for dot in chart.field key dot.star.id {
        <circle
          class="star"
          cx={dot.spot.x}
          cy={dot.spot.y}
          r={star_radius(dot.star, chart.depth)}
        />
      }
      for dot in chart.figure key dot.star.id {
        <circle
          class="star corner"
          cx={dot.spot.x}
          cy={dot.spot.y}
          r={star_radius(dot.star, chart.depth)}
        />
      }
      if chart.link is some(dot) {
        radius = star_radius(dot.star, chart.depth)
        <circle class="star corner" cx={dot.spot.x} cy={dot.spot.y} r={radius}/>
        <circle class="shared" cx={dot.spot.x} cy={dot.spot.y} r={radius + 42}/>
      }
      <Bezel chart={chart} lit={lit_hour(chart, arrow)}/>
    </g>
  </svg>
}

fn lit_hour(chart: Chart, arrow: Arrow) -> Int? {
  match arrow {
    :hidden => none
    :outward => chart.neighbor?.hour
    :inward(heading) => heading.hour
  }
}

// An arrow along a line through the center. Its ends are in field radii, toward `heading`.
view Pointer(heading: Spot, from: F64, to: F64) {
  if to - from < 0.12 { return }

  (x, y) = (F64(heading.x) / heading.distance(), F64(heading.y) / heading.distance())
  (base, wing) = (to - 0.09, 0.045)

  <g class="pointer">
    <line x1={x * from} y1={y * from} x2={x * to} y2={y * to}/>
    <polyline points="{x * base - y * wing},{y * base + x * wing} {x * to},{y * to} {x * base + y * wing},{y * base - x * wing}"/>
  </g>
}

view Bezel(chart: Chart, lit: Int?) {
  <circle class="bezel" r={rim + 350}/>
  <circle class="rim" r={rim}/>
  for hour in 1..=12 {
    (x, y) = numeral(hour)
    <text class="hour" class.lit={lit == hour} x={x * 108 / 100} y={y * 108 / 100}>"{hour}"</text>
  }
  if chart.lens.north() is some(spot) { <Cardinal spot={spot} letter="N"/> }
  if chart.lens.west() is some(spot) { <Cardinal spot={spot} letter="W"/> }
}

view Cardinal(spot: Spot, letter: Str) {
  <g class="cardinal">
    <line x1={spot.x} y1={spot.y} x2={spot.x * 96 / 100} y2={spot.y * 96 / 100}/>
    <text x={spot.x * 90 / 100} y={spot.y * 90 / 100}>{letter}</text>
  </g>
}
