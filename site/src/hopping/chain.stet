// A chain of overlapping views, and the rules that every chain keeps.
import /site/src/sky/bodies { Star, Target }
import /site/src/sky/earth { Frame, Minute, Place, sun_altitude }
import /site/src/sky/horizon { Horizon }
import /site/src/sky/sphere { Vector }
import ./conditions { Cloud, Conditions, Instrument, Scope, a_live_cloud_counts }

const minutes_per_view = 1

pub type Aim = star(Star) | target(Target)

// One view through the finder or the eyepiece. Its companions make a pattern with what it's aimed
// at, and its link is the star that it shares with the view before.
pub data Hop { aim: Aim, companions: List<Star>, link: Star?, instrument: Instrument = :eyepiece }

pub fn Hop.center(self) -> Vector {
  match @aim {
    :star(star) => star.at
    :target(target) => target.at
  }
}

// Where the telescope points, and what she looks through. That's all that she can tell a view by
// once its pattern has changed, so it's what a hunt remembers of those that she has recognized.
pub data Sighting { center: Vector, instrument: Instrument }

pub fn Hop.sighting(self) -> Sighting { Sighting { center: @center(), instrument: @instrument } }

pub fn Hop.key_star(self) -> Star? {
  match @aim {
    :star(star) => star
    :target(_) => none
  }
}

// The stars of its pattern. The one in the center, if there is one, comes first.
pub fn Hop.figure(self) -> List<Star> {
  if @key_star() is some(star) { [star] + @companions } else { @companions }
}

// The drawings and the directions point out these stars, and no others.
pub spec fn relies_on(hop: Hop, star: Star) -> Bool {
  identical(hop.key_star(), some(star))
    or identical(hop.link, some(star))
    or any companion in hop.companions { identical(companion, star) }
}

// Whether she can see where this view is, and every star that it relies on.
pub fn Hop.is_visible(self, conditions: Conditions) -> Bool {
  center = @center()
  if not conditions.scope.has(@instrument) { return false }
  if @key_star() is some(star) and not conditions.shows(@instrument, star) { return false }
  if @link is some(star) and not conditions.shows_in(@instrument, center, star) { return false }
  conditions.is_clear(center)
    and @companions.all(star => conditions.shows_in(@instrument, center, star))
}

// Whether she can find this view by eye, without hopping to it.
pub fn Hop.is_a_way_in(self, conditions: Conditions) -> Bool {
  @aim is :star(star) and star.magnitude <= conditions.scope.naked_eye
}

pub fn Hop.follows(self, before: Hop, conditions: Conditions) -> Bool {
  @link is some(star)
    and conditions.shows_in(before.instrument, before.center(), star)
    and (@instrument == before.instrument or @is_the_change_from(before))
}

// She changes from the finder to the eyepiece with the telescope still, on the star that they
// share.
pub fn Hop.is_the_change_from(self, before: Hop) -> Bool {
  before.instrument == :finder
    and @instrument == :eyepiece
    and @link == before.key_star()
    and @link == @key_star()
}

pub type Chain {
  pub readonly hops: List<Hop>,
  pub readonly target: Target,
  pub readonly conditions: Conditions,
}
  claim is_chain(@hops, @target, @conditions)

pub spec fn is_chain(hops: [Hop], target: Target, conditions: Conditions) -> Bool {
  hops.size > 0
    and identical(hops[hops.size - 1].aim, Aim.target(target))
    and hops[hops.size - 1].instrument == :eyepiece
    and (every hop in hops { hop.is_visible(conditions) })
    and (every i in 1..hops.size { hops[i].follows(hops[i - 1], conditions) })
}

// The only way to make a chain, so a search can propose whatever it likes.
pub fn Chain.checked(hops: [Hop], conditions: Conditions) -> Chain? {
  claim if result is some(chain) {
    identical(chain.hops, hops) and identical(chain.conditions, conditions)
  }

  claim every target: Target {
    if is_chain(hops, target, conditions) { result is not none }
  }

  last = try hops.last()
  :target(target) = last.aim else return none
  if last.instrument != :eyepiece or unbroken_from(hops, conditions) > 0 { return none }
  Chain { hops, target, conditions }
}

// Whether the target stays up while she finds the view at `step`, and each one after it.
pub fn Chain.has_time_from(self, step: Int) -> Bool {
  claim result == @outlasts(@hops.size - step)

  @conditions.stays_up((@hops.size - step) * minutes_per_view, @target.at)
}

// Whether the target is above her horizon now, and at each of the next `minutes`.
pub spec fn Chain.outlasts(self, minutes: Int) -> Bool {
  @conditions.is_up_through(@conditions.minute + minutes, @target.at)
}

// Where the last unbroken run of these hops begins. That's their size if the last can't be seen.
pub fn unbroken_from(hops: [Hop], conditions: Conditions) -> Size {
  claim result <= hops.size
  claim every i in result..hops.size { hops[i].is_visible(conditions) }
  claim every i in result + 1..hops.size { hops[i].follows(hops[i - 1], conditions) }
  claim if result > 0 {
    not hops[result - 1].is_visible(conditions)
      or (result < hops.size and not hops[result].follows(hops[result - 1], conditions))
  }

  for i in reverse 0..hops.size {
    if not hops[i].is_visible(conditions) { return i + 1 }
    if i > 0 and not hops[i].follows(hops[i - 1], conditions) { return i }
  }

  0
}

// Whether a star is within the field and the limit that she entered for a view's own instrument.
spec fn is_in_reach_of(hop: Hop, star: Star, scope: Scope) -> Bool {
  match hop.instrument {
    :finder => scope.has_finder
      and star.at.is_within(scope.finder.field / 2.0, hop.center())
      and star.magnitude <= scope.finder.limit
    :eyepiece => star.at.is_within(scope.eyepiece.field / 2.0, hop.center())
      and star.magnitude <= scope.eyepiece.limit
  }
}

proof fn what_is_shown_is_in_reach(hop: Hop, star: Star, seen: Conditions) {
  require seen.scope.has(hop.instrument) and seen.shows_in(hop.instrument, hop.center(), star)
  claim is_in_reach_of(hop, star, seen.scope)

  prove is_in_reach_of(hop, star, seen.scope) by { cases hop.instrument }
}

// The brief's first rule, in its own terms. The change is a step like any other.
pub proof fn each_hop_shares_a_visible_star(chain: Chain, i: Int) {
  require 0 < i < chain.hops.size

  spec seen = chain.conditions
  claim chain.hops[i].link is some(star)
    and is_in_reach_of(chain.hops[i], star, seen.scope)
    and is_in_reach_of(chain.hops[i - 1], star, seen.scope)
    and seen.is_clear(star.at)

  if chain.hops[i].link is some(star) {
    what_is_shown_is_in_reach(chain.hops[i], star, seen)
    what_is_shown_is_in_reach(chain.hops[i - 1], star, seen)
  }
}

// So is the rest of a view's pattern.
pub proof fn each_pattern_fits_its_instrument(chain: Chain, i: Int) {
  require 0 <= i < chain.hops.size

  claim every star in chain.hops[i].companions {
    is_in_reach_of(chain.hops[i], star, chain.conditions.scope)
  }

  prove every star in chain.hops[i].companions {
    is_in_reach_of(chain.hops[i], star, chain.conditions.scope)
  } by {
    what_is_shown_is_in_reach(chain.hops[i], star, chain.conditions)
  }
}

// She never goes back to the finder, or has to move the telescope as she leaves it.
pub proof fn a_chain_changes_once_and_in_place(chain: Chain, i: Int) {
  require 0 < i < chain.hops.size

  spec before = chain.hops[i - 1]
  spec after = chain.hops[i]
  claim chain.hops[chain.hops.size - 1].instrument == :eyepiece
  claim if before.instrument != after.instrument {
    after.instrument == :eyepiece
      and after.link is some(star)
      and before.center() == star.at
      and after.center() == star.at
  }
}

// Its second rule.
pub proof fn no_hop_relies_on_a_hidden_star(chain: Chain, i: Int, star: Star) {
  require 0 <= i < chain.hops.size and relies_on(chain.hops[i], star)

  spec seen = chain.conditions
  claim star.magnitude
    <= if chain.hops[i].instrument == :finder {
      seen.scope.finder.limit
    } else {
      seen.scope.eyepiece.limit
    }

  claim seen.frame.altitude(star.at) > seen.horizon.height_toward(seen.frame.azimuth(star.at))
  claim not seen.is_clouded(star.at)
}

// The same from her side, in terms of nothing but what she entered and the clouds that she
// reported.
pub proof fn a_chain_suits_what_she_entered(
  chain: Chain,
  place: Place,
  horizon: Horizon,
  scope: Scope,
  minute: Minute,
  reported: [Cloud],
  i: Int,
  star: Star,
) {
  require identical(chain.conditions, Conditions(place, horizon, scope, minute, reported))
  require 0 <= i < chain.hops.size and relies_on(chain.hops[i], star)

  spec frame = Frame(place, minute)
  claim star.magnitude
    <= if chain.hops[i].instrument == :finder { scope.finder.limit } else { scope.eyepiece.limit }
  claim frame.altitude(star.at) > horizon.height_toward(frame.azimuth(star.at))
  claim every cloud in reported {
    cloud.until <= minute or not star.at.is_within(cloud.radius, cloud.center)
  }

  no_hop_relies_on_a_hidden_star(chain, i, star)
  a_live_cloud_counts(chain.conditions.clouds, reported, minute, star.at)
}

// Whatever her settings, the telescope is never led into the ground, or anywhere by daylight.
pub proof fn never_aims_at_the_ground_or_by_day(chain: Chain, i: Int) {
  require 0 <= i < chain.hops.size

  spec seen = chain.conditions
  claim Frame(seen.place, seen.minute).altitude(chain.hops[i].center()) > 0.0
  claim not (sun_altitude(seen.place, seen.minute) > 0.0)
}
