// Marks that several of the drawings use. They're in a lens's units, where the rim is 1000 away.
import /site/src/eyepiece/lens { Lens }
import /site/src/eyepiece/spot { rim }
import /site/src/hopping/chain { Hop }
import /site/src/hopping/pattern { outline }
import /site/src/sky/bodies { Star, Target }

pub fn star_radius(star: Star, depth: F64) -> Int {
  (9.0 + 7.5 * (depth - star.magnitude)).to_int_clamped(9, 58)
}

// The pencil line that joins a view's pattern.
pub view Outline(hop: Hop, lens: Lens) {
  spots = outline(hop.figure()).map(star => lens.place(star.at))

  <polyline class="outline" points={spots.map(spot => "{spot.x},{spot.y}").join(" ")}/>
}

// A glow of about the target's real size, under the symbol that an atlas has for its kind.
pub view TargetMark(target: Target, lens: Lens) {
  spot = lens.place(target.at)
  arcminutes = target.size else 10.0
  size = (arcminutes / 120.0 / lens.radius * F64(rim)).clamp(55.0, 600.0)
  height = if target.kind == :galaxy { size * 0.5 } else { size }

  <g class="target-mark" transform="translate({spot.x} {spot.y})">
    for layer in 1..=6 {
      <ellipse class="glow" rx={size * F64(layer) / 6.0} ry={height * F64(layer) / 6.0}/>
    }
    match target.kind {
      :galaxy => <ellipse rx={size} ry={height}/>
      :nebula => <rect x={-size} y={-size} width={2.0 * size} height={2.0 * size} rx={size / 3.0}/>
      :cluster => <circle class="dotted" r={size}/>
      :globular => {
        <circle r={size}/>
        <path d="M{-size} 0H{size}M0 {-size}V{size}"/>
      }
      :planetary => {
        <circle r={size}/>
        <circle r={size * 0.55}/>
      }
      :other => <circle r={size}/>
    }
  </g>
}
