// A whole chain on one chart. It looks through the lens of the view that she's looking for, so it's
// mirrored and turned just as that is.
import /site/src/hopping/chain { Chain }
import /site/src/hopping/conditions { Instrument }
import /site/src/sky/sky { Sky }
import ./chart { Dot }
import ./lens { Lens }
import ./spot { Spot, rim }

const most_stars = 260

// The field of one view.
pub data Circle { center: Spot, radius: Int }

// It shows the square that's `half_width` each way from `middle`.
pub data Overview { middle: Spot, half_width: Int, views: List<Circle>, field: List<Dot> }

// `lens` is that of `instrument`, and the stars are those that it shows.
pub fn Overview.new(sky: Sky, chain: Chain, instrument: Instrument, lens: Lens) -> Overview {
  scope = chain.conditions.scope
  views = chain.hops.map(hop => Circle {
    center: lens.place(hop.center()),
    radius: lens.length_of(scope.optics(hop.instrument).radius()).round().to_int_clamped(),
  })

  (left, right) = extent(views, spot => spot.x)
  (top, bottom) = extent(views, spot => spot.y)
  middle = Spot((left + right) / 2, (top + bottom) / 2)
  half_width = max(right - left, bottom - top) / 2

  // The middle view needn't be in the very middle, so the stars are taken from well beyond the
  // edge.
  middle_view = chain.hops[middle_of(chain, views, middle)].center()
  radius = min(1.6 * lens.radius * F64(half_width) / F64(rim), 80.0)
  stars = sky.brightest(middle_view, radius, scope.optics(instrument).limit, most_stars)
  seen = stars.filter(star => chain.conditions.shows(instrument, star))
  Overview {
    middle,
    half_width,
    views,
    field: seen.map(star => Dot { star, spot: lens.place(star.at) }),
  }
}

// How far the views reach along one axis, with a margin round each.
fn extent(views: [Circle], axis: fn(Spot) -> Int) -> (Int, Int) {
  (
    views.map(view => axis(view.center) - view.radius * 5 / 4).min() else 0,
    views.map(view => axis(view.center) + view.radius * 5 / 4).max() else 0,
  )
}

// Counting only finds the middle if the views are all of one size.
fn middle_of(chain: Chain, views: [Circle], middle: Spot) -> Size {
  if chain.hops[0].instrument == :eyepiece { return views.size / 2 }
  gaps =
    views.map(view => (Int(view.center.x) - middle.x).abs() + (Int(view.center.y) - middle.y).abs())
  gaps.find(gaps.min() else 0) else panic("a chain has a view")
}
