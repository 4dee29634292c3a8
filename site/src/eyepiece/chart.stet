// What she sees at one step of a hunt. The drawings and the directions are both made
// from a Leg and nothing else.
import /site/src/hopping/chain { Hop, relies_on }
import /site/src/hopping/conditions { Conditions, Instrument }
import /site/src/hopping/hunt { Hunt }
import /site/src/sky/bodies { Star }
import /site/src/sky/sky { Sky }
import /site/src/sky/sphere { Vector }
import ./lens { Lens, Orientations }
import ./spot { Spot }

const most_stars = 140

pub data Dot { star: Star, spot: Spot }

// One view. `link` is the star that it shares with its neighbor, whose center is at `neighbor`.
pub type Chart {
  pub readonly hop: Hop,
  pub readonly lens: Lens,
  pub readonly field: List<Dot>,
  // The field has every star down to this magnitude. Stars are sized from it.
  pub readonly depth: F64,
  pub readonly figure: List<Dot>,
  pub readonly link: Dot?,
  pub readonly neighbor: Spot?,
}
  // Every star in it has gone through the same lens.
  claim every dot in @field { is_placed(dot, @lens) }
  claim every dot in @figure { is_placed(dot, @lens) }
  claim if @link is some(dot) { is_placed(dot, @lens) }

spec fn is_placed(dot: Dot, lens: Lens) -> Bool { dot.spot == lens.place(dot.star.at) }

pub fn Chart.new(
  sky: Sky,
  conditions: Conditions,
  orientations: Orientations,
  hop: Hop,
  link: Star? = none,
  neighbor: Vector? = none,
) -> Chart {
  claim identical(result.hop, hop) and result.is_its_instruments(conditions, orientations)
  claim every dot in result.figure { relies_on(hop, dot.star) }
  claim identical(result.link?.star, link)
  claim result.neighbor == neighbor.map(center => result.lens.place(center))

  // It never draws a star in the field that she can't see through this instrument.
  claim every dot in result.field { conditions.shows(hop.instrument, dot.star) }

  lens = lens_at(hop.center(), hop.instrument, conditions, orientations)
  limit = conditions.scope.optics(hop.instrument).limit
  nearby = sky.brightest(hop.center(), lens.radius, limit, most_stars)
  Chart {
    hop,
    lens,
    field: nearby
      .filter(star => conditions.shows(hop.instrument, star))
      .map(star => dot_for(star, lens)),
    depth: nearby.get(most_stars - 1)?.magnitude else sky.depth(limit),
    figure: hop.figure().map(star => dot_for(star, lens)),
    link: link.map(star => dot_for(star, lens)),
    neighbor: neighbor.map(center => lens.place(center)),
  }
}

// Whether it has the field, the mirroring and the turn of its view's own instrument.
spec fn Chart.is_its_instruments(self, conditions: Conditions, orientations: Orientations) -> Bool {
  identical(@lens, own_lens(@hop.center(), @hop.instrument, conditions, orientations))
}

// The lens of one instrument, from nothing but what she entered for it and for the mount.
spec fn own_lens(
  center: Vector,
  instrument: Instrument,
  conditions: Conditions,
  orientations: Orientations,
) -> Lens {
  (field, orientation) = match instrument {
    :eyepiece => (conditions.scope.eyepiece.field, orientations.eyepiece)
    :finder => (conditions.scope.finder.field, orientations.finder)
  }

  Lens(center, field / 2.0, conditions.frame, orientations.mount, orientation)
}

pub fn lens_at(
  center: Vector,
  instrument: Instrument,
  conditions: Conditions,
  orientations: Orientations,
) -> Lens {
  claim identical(result, own_lens(center, instrument, conditions, orientations))

  radius = conditions.scope.optics(instrument).radius()
  Lens(center, radius, conditions.frame, orientations.mount, orientations.of(instrument))
}

fn dot_for(star: Star, lens: Lens) -> Dot { Dot { star, spot: lens.place(star.at) } }

// How she comes to a view. `heading` is where it lies, as seen from where she's backing up from. A
// change is from the finder to the eyepiece.
pub type Approach = aim | hop(from: Chart) | change(from: Chart) | retreat(heading: Spot)

pub data Leg { approach: Approach, to: Chart }

pub fn Leg.new(sky: Sky, hunt: Hunt, orientations: Orientations) -> Leg {
  // Each drawing is mirrored and turned as she asked for its own instrument, and both of a step's
  // mark the same shared star.
  claim identical(result.to.hop, hunt.chain.hops[hunt.step])
    and result.to.is_its_instruments(hunt.chain.conditions, orientations)
  claim if result.approach is :hop(from) | :change(from) {
    identical(from.hop, hunt.chain.hops[hunt.step - 1])
      and from.is_its_instruments(hunt.chain.conditions, orientations)
      and from.link is some(leaving)
      and result.to.link is some(arriving)
      and identical(leaving.star, arriving.star)
  }

  // A hop keeps to one instrument, and its arrow points at where the next view's center would be
  // drawn.
  claim if result.approach is :hop(from) {
    from.hop.instrument == result.to.hop.instrument
      and from.neighbor == from.lens.place(hunt.chain.hops[hunt.step].center())
  }

  // She's only told to keep still and change if that brings her to the view.
  claim if result.approach is :change(from) { result.to.hop.is_the_change_from(from.hop) }

  // The way back is in the instrument of the view that she's going to, as it's turned where she is.
  claim if hunt.retreat is some(here) {
    result.approach is :retreat(heading)
      and heading
        == own_lens(here, result.to.hop.instrument, hunt.chain.conditions, orientations)
          .place(hunt.chain.hops[hunt.step].center())
  }

  // The star that she's told to aim at by eye is within her limit for a first star.
  claim if result.approach is :aim {
    result.to.figure.size > 0
      and result.to.figure[0].star.magnitude <= hunt.chain.conditions.scope.naked_eye
  }

  // She can see the pattern that she's told to look for, and the ringed star in both views.
  claim every dot in result.to.figure {
    hunt.chain.conditions.shows(result.to.hop.instrument, dot.star)
  }

  claim if result.approach is :hop(from) | :change(from) and from.link is some(dot) {
    hunt.chain.conditions.shows_in(from.hop.instrument, from.hop.center(), dot.star)
      and hunt.chain.conditions.shows_in(result.to.hop.instrument, result.to.hop.center(), dot.star)
  }

  (conditions, hop) = (hunt.chain.conditions, hunt.chain.hops[hunt.step])
  if hunt.retreat is some(here) {
    heading = lens_at(here, hop.instrument, conditions, orientations).place(hop.center())
    return Leg { approach: :retreat(heading), to: Chart(sky, conditions, orientations, hop) }
  }

  if hunt.step == 0 {
    return Leg { approach: :aim, to: Chart(sky, conditions, orientations, hop) }
  }

  before = hunt.chain.hops[hunt.step - 1]
  if before.instrument != hop.instrument {
    return Leg {
      approach: :change(Chart(sky, conditions, orientations, before, hop.link)),
      to: Chart(sky, conditions, orientations, hop, hop.link),
    }
  }

  Leg {
    approach: :hop(Chart(sky, conditions, orientations, before, hop.link, hop.center())),
    to: Chart(sky, conditions, orientations, hop, hop.link, before.center()),
  }
}

// `pressed` has gone on from a view by a press, from anywhere on the chain. `walked` was looking
// for that view, and has seen it. Both then have the same Leg, and so the same drawings and
// directions.
pub proof fn a_press_shows_what_seeing_does(
  sky: Sky,
  orientations: Orientations,
  anywhere: Hunt,
  pressed: Hunt,
  looking: Hunt,
  walked: Hunt,
) {
  require identical(anywhere.chain, looking.chain)
  require pressed.has_left(looking.step, anywhere) and walked.has_left(looking.step, looking)
  claim identical(Leg(sky, pressed, orientations), Leg(sky, walked, orientations))
}
