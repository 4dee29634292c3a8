// What the eyepiece shows at one step of a hunt. The drawings and the directions are both made
// from a Leg and nothing else.
import /site/src/hopping/chain { Hop, relies_on }
import /site/src/hopping/conditions { Conditions }
import /site/src/hopping/hunt { Hunt }
import /site/src/sky/bodies { Star }
import /site/src/sky/sky { Sky }
import /site/src/sky/sphere { Vector }
import ./lens { Lens, Orientation }
import ./spot { Spot }

const most_stars = 140

pub data Dot { star: Star, spot: Spot }

// One view. `link` is the star that it shares with its neighbor, whose center is at `neighbor`.
pub type Chart {
  pub readonly hop: Hop,
  pub readonly lens: Lens,
  pub readonly field: List<Dot>,
  // The field has every star down to this magnitude. Stars are sized from it.
  pub readonly depth: F64,
  pub readonly figure: List<Dot>,
  pub readonly link: Dot?,
  pub readonly neighbor: Spot?,
}
  // Every star in it has gone through the same lens.
  claim every dot in @field { is_placed(dot, @lens) }
  claim every dot in @figure { is_placed(dot, @lens) }
  claim if @link is some(dot) { is_placed(dot, @lens) }

spec fn is_placed(dot: Dot, lens: Lens) -> Bool { dot.spot == lens.place(dot.star.at) }

pub fn Chart.new(
  sky: Sky,
  conditions: Conditions,
  orientation: Orientation,
  hop: Hop,
  link: Star? = none,
  neighbor: Vector? = none,
) -> Chart {
  claim identical(
    result.lens,
    Lens(hop.center(), conditions.scope.radius(:eyepiece), conditions.frame, orientation),
  )
  claim result.lens.orientation == orientation
  claim every dot in result.figure { relies_on(hop, dot.star) }
  claim identical(result.link?.star, link)
  claim result.neighbor == neighbor.map(center => result.lens.place(center))

  // It never draws a star in the field that she can't see.
  claim every dot in result.field { conditions.shows(:eyepiece, dot.star) }

  lens = lens_at(hop.center(), conditions, orientation)
  nearby = sky.brightest(hop.center(), lens.radius, conditions.scope.limit, most_stars)
  Chart {
    hop,
    lens,
    field: nearby
      .filter(star => conditions.shows(:eyepiece, star))
      .map(star => dot_for(star, lens)),
    depth: nearby.get(most_stars - 1)?.magnitude else sky.depth(conditions.scope.limit),
    figure: hop.figure().map(star => dot_for(star, lens)),
    link: link.map(star => dot_for(star, lens)),
    neighbor: neighbor.map(center => lens.place(center)),
  }
}

fn lens_at(center: Vector, conditions: Conditions, orientation: Orientation) -> Lens {
  Lens(center, conditions.scope.radius(:eyepiece), conditions.frame, orientation)
}

fn dot_for(star: Star, lens: Lens) -> Dot { Dot { star, spot: lens.place(star.at) } }

// How she comes to a view. `heading` is where it lies, as seen from where she's backing up from.
pub type Approach = aim | hop(from: Chart) | retreat(heading: Spot)

pub data Leg { approach: Approach, to: Chart }

pub fn Leg.new(sky: Sky, hunt: Hunt, orientation: Orientation) -> Leg {
  // Both of a hop's drawings are mirrored and turned as she asked, and mark the same shared star.
  claim result.to.lens.orientation == orientation
  claim if result.approach is :hop(from) {
    from.lens.orientation == orientation
      and from.link is some(leaving)
      and result.to.link is some(arriving)
      and identical(leaving.star, arriving.star)
  }

  // The arrow points at where the next view's center would be drawn.
  claim if result.approach is :hop(from) {
    from.neighbor == from.lens.place(hunt.chain.hops[hunt.step].center())
  }

  // So does the way back, in the eyepiece as it's turned where she is now.
  claim if hunt.retreat is some(here) {
    result.approach is :retreat(heading)
      and heading == lens_at(here, hunt.chain.conditions, orientation)
        .place(hunt.chain.hops[hunt.step].center())
  }

  // The star that she's told to aim at by eye is within her limit for a first star.
  claim if result.approach is :aim {
    result.to.figure.size > 0
      and result.to.figure[0].star.magnitude <= hunt.chain.conditions.scope.naked_eye
  }

  // She can see the pattern that she's told to look for, and the ringed star in both views.
  claim every dot in result.to.figure { hunt.chain.conditions.shows(:eyepiece, dot.star) }
  claim if result.approach is :hop(from) and from.link is some(dot) {
    hunt.chain.conditions.shows_in(:eyepiece, hunt.chain.hops[hunt.step - 1].center(), dot.star)
      and hunt.chain.conditions.shows_in(:eyepiece, hunt.chain.hops[hunt.step].center(), dot.star)
  }

  (conditions, hop) = (hunt.chain.conditions, hunt.chain.hops[hunt.step])
  if hunt.retreat is some(here) {
    heading = lens_at(here, conditions, orientation).place(hop.center())
    return Leg { approach: :retreat(heading), to: Chart(sky, conditions, orientation, hop) }
  }

  if hunt.step == 0 {
    return Leg { approach: :aim, to: Chart(sky, conditions, orientation, hop) }
  }

  before = hunt.chain.hops[hunt.step - 1]
  Leg {
    approach: :hop(Chart(sky, conditions, orientation, before, hop.link, hop.center())),
    to: Chart(sky, conditions, orientation, hop, hop.link, before.center()),
  }
}
