// A whole chain on one chart. It looks through the lens of the view that she's looking for, so it's
// mirrored and turned just as that is.
import /site/src/hopping/chain { Chain }
import /site/src/sky/sky { Sky }
import ./chart { Dot }
import ./lens { Lens }
import ./spot { Spot, rim }

const most_stars = 260

// It shows the square that's `half_width` each way from `middle`.
pub data Overview { middle: Spot, half_width: Int, centers: List<Spot>, field: List<Dot> }

pub fn Overview.new(sky: Sky, chain: Chain, lens: Lens) -> Overview {
  centers = chain.hops.map(hop => lens.place(hop.center()))
  (left, right) = extremes(centers.map(spot => spot.x))
  (top, bottom) = extremes(centers.map(spot => spot.y))
  half_width = max(right - left, bottom - top) / 2 + rim * 5 / 4

  // The middle view needn't be in the very middle, so the stars are taken from well beyond the
  // edge.
  middle_view = chain.hops[chain.hops.size / 2].center()
  radius = min(1.6 * lens.radius * F64(half_width) / F64(rim), 80.0)
  stars = sky.brightest(middle_view, radius, chain.conditions.scope.limit, most_stars)
  seen = stars.filter(star => chain.conditions.shows(:eyepiece, star))
  Overview {
    middle: Spot((left + right) / 2, (top + bottom) / 2),
    half_width,
    centers,
    field: seen.map(star => Dot { star, spot: lens.place(star.at) }),
  }
}

fn extremes(numbers: [Int]) -> (Int, Int) { (numbers.min() else 0, numbers.max() else 0) }
