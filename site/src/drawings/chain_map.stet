// The whole chain at a glance: as overlapping circles on the sky, and as a row of patterns.
import /site/src/eyepiece/chart { lens_at }
import /site/src/eyepiece/lens { Lens, Orientations }
import /site/src/eyepiece/overview { Overview }
import /site/src/eyepiece/spot { rim }
import /site/src/hopping/chain { Chain, Hop }
import /site/src/hopping/pattern { shape }
import /site/src/sky/sky { Sky }
import ./marks { Outline, TargetMark }

pub view ChainMap(sky: Sky, chain: Chain, step: Int, lens: Lens) {
  live overview = Overview(sky, chain, chain.hops[step].instrument, lens)

  (middle, half) = (@overview.middle, @overview.half_width)
  depth = @overview.field.last()?.star.magnitude else 0.0
  unit = F64(half) / 260.0

  <svg
    class="chain-map"
    viewBox="{middle.x - half} {middle.y - half} {2 * half} {2 * half}"
    preserveAspectRatio="xMinYMid"
    role="img"
    aria-label="The whole chain"
  >
    for i, field in @overview.views key i {
      <circle
        class="view"
        class.sought={i == step}
        cx={field.center.x}
        cy={field.center.y}
        r={field.radius}
      />
    }
    for i, cloud in chain.conditions.clouds key i {
      center = lens.place(cloud.center)
      <circle class="cloud" cx={center.x} cy={center.y} r={lens.length_of(cloud.radius)}/>
    }
    for i, hop in chain.hops key i { <Outline hop={hop} lens={lens}/> }
    for dot in @overview.field key dot.star.id {
      <circle
        class="star"
        cx={dot.spot.x}
        cy={dot.spot.y}
        r={unit * (1.2 + 0.9 * (depth - dot.star.magnitude))}
      />
    }
    for i, star in chain.hops.flat_map(hop => hop.figure()) key i {
      spot = lens.place(star.at)
      <circle
        class="corner"
        cx={spot.x}
        cy={spot.y}
        r={unit * max(1.2 + 0.9 * (depth - star.magnitude), 2.0)}
      />
    }
    <TargetMark target={chain.target} lens={lens}/>
  </svg>
}

// The first patterns are buttons, one for each of `enabled`. `on.press` is given a position.
pub view PatternRow(
  chain: Chain,
  step: Int,
  orientations: Orientations,
  enabled: [Bool] = [],
  on.press: Size,
) {
  <ol class="patterns" aria-label="The views of the chain">
    for i, hop in chain.hops key i {
      is_change = i > 0 and hop.is_the_change_from(chain.hops[i - 1])
      <li
        class.passed={i < step}
        class.change={is_change}
        aria-current={if i == step { "step" } else { none }}
      >
        if enabled.get(i) is some(is_enabled) {
          <button
            class="plain"
            aria-label="I have view {i + 1}, {caption(hop, i)}"
            disabled={not is_enabled}
            on.click={on.press(i)}
          >
            <Pattern chain={chain} position={i} is_change={is_change} orientations={orientations}/>
          </button>
        } else {
          <Pattern chain={chain} position={i} is_change={is_change} orientations={orientations}/>
        }
      </li>
    }
  </ol>
}

view Pattern(chain: Chain, position: Size, is_change: Bool, orientations: Orientations) {
  hop = chain.hops[position]

  <Thumbnail
    hop={hop}
    lens={lens_at(hop.center(), hop.instrument, chain.conditions, orientations)}
  />
  if chain.conditions.scope.has_finder {
    <b>
      if is_change { "Change to eyepiece " } else { "{hop.instrument.label} " }
    </b>
  }
  <span>{caption(hop, position)}</span>
}

fn caption(hop: Hop, position: Int) -> Text {
  match hop.aim {
    :target(target) => target.name
    :star(star) if position == 0 and not star.name.is_empty() => star.name
    :star(_) => shape(hop.figure()).label
  }
}

view Thumbnail(hop: Hop, lens: Lens) {
  <svg viewBox="-1040 -1040 2080 2080" aria-hidden="true">
    <circle class="view" r={rim}/>
    <Outline hop={hop} lens={lens}/>
    if hop.aim is :target(target) { <TargetMark target={target} lens={lens}/> }
    for star in hop.figure() key star.id {
      spot = lens.place(star.at)
      <circle
        class="corner"
        cx={spot.x}
        cy={spot.y}
        r={(150.0 - 12.0 * star.magnitude).clamp(45.0, 130.0)}
      />
    }
  </svg>
}
