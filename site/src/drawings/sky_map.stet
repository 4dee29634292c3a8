// The whole sky, as the naked eye has it, inside her own horizon.
import /site/src/hopping/conditions { Conditions, Scope }
import /site/src/sky/bodies { Star }
import /site/src/sky/dome { Point, edge }
import /site/src/sky/earth { Compass }
import /site/src/sky/horizon { Horizon }
import /site/src/sky/sky { Sky }
import /site/src/sky/sphere { Vector }

const half_width = 1110.0
const faintest = 6.0

pub data Pin { key label: Text, at: Vector, is_lit: Bool = false }

// `on.point` is given the direction that was clicked.
pub view SkyMap(sky: Sky, conditions: Conditions, pins: [Pin], label: Str, on.point: Vector) {
  live layers = star_layers(sky.listed_to(depth(conditions.scope)), conditions)

  fn point(event: PointerEvent) {
    x = (2.0 * event.x / event.width - 1.0) * half_width
    y = (2.0 * event.y / event.height - 1.0) * half_width
    if x.hypot(y) < edge {
      on.point(dome.direction_at(conditions.frame, Point { x, y }))
    }
  }

  // Clicking is only a shortcut. With a keyboard, she reports a cloud from the guide.
  <div role="presentation" on.click={point(event)}>
    <svg
      class="sky-map"
      viewBox="{-half_width} {-half_width} {2.0 * half_width} {2.0 * half_width}"
      role="img"
      aria-label={label}
    >
      <circle class="night" r={edge}/>
      <circle class="grid" r={dome.distance_out(30.0)}/>
      <circle class="grid" r={dome.distance_out(60.0)}/>
      for magnitude, layer in @layers key magnitude {
        <path class="stars magnitude-{magnitude}" d={layer}/>
      }
      for i, cloud in conditions.clouds key i {
        (middle, radius) = dome.patch(conditions.frame, cloud.center, cloud.radius)
        <circle class="cloud" cx={middle.x} cy={middle.y} r={radius}/>
      }
      <Ground horizon={conditions.horizon}/>
      for pin in pins if conditions.is_up(pin.at) {
        <Marker pin={pin} at={dome.place(conditions.frame, pin.at)}/>
      }
    </svg>
  </div>
}

// A chain's first star may be within either instrument's limit.
fn depth(scope: Scope) -> F64 {
  min(
    faintest,
    if scope.has_finder {
      max(scope.eyepiece.limit, scope.finder.limit)
    } else {
      scope.eyepiece.limit
    },
  )
}

// Thousands of stars are too many to be elements, so each magnitude's are the dots of one path.
fn star_layers(stars: [Star], conditions: Conditions) -> List<Text> {
  var layers: List<Text> = List.filled(7, "")
  for star in stars {
    if conditions.is_daylight or star.at.dot(conditions.frame.zenith) <= 0.0 { continue }
    point = dome.place(conditions.frame, star.at)
    layer = star.magnitude.round().to_int_clamped(0, 6)
    layers[layer] += "M{point.x.to_int_clamped()} {point.y.to_int_clamped()}h0"
  }

  layers
}

view Ground(horizon: Horizon) {
  live skyline = List.filled_by(120, i => {
    point = dome.at_bearing(3.0 * F64(i), horizon.height_toward(3.0 * F64(i)))
    "{point.x.to_fixed(1)} {point.y.to_fixed(1)}"
  })

  <path
    class="ground"
    d="M-1000 0A1000 1000 0 0 0 1000 0A1000 1000 0 0 0 -1000 0ZM{@skyline.join("L")}Z"
  />
  <circle class="surround" r={edge + 350.0}/>
  for point in Compass.all {
    at = dome.at_bearing(45.0 * F64(Int(point)), -3.0)
    <text class="compass" class.minor={Int(point) % 2 == 1} x={at.x} y={at.y}>{point.label}</text>
  }
}

// The label goes on the side that's toward the middle, where there's room for it.
view Marker(pin: Pin, at: Point) {
  <g class="pin" class.lit={pin.is_lit} class.leftward={at.x > 250.0}>
    <circle cx={at.x} cy={at.y} r={if pin.is_lit { 34 } else { 20 }}/>
    <text x={at.x + (if at.x > 250.0 { -50.0 } else { 50.0 })} y={at.y}>
      {pin.label}
    </text>
  </g>
}
