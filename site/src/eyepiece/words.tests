import /site/src/hopping/conditions { Scope }
import /site/src/sky/horizon { Horizon }
import /site/src/hopping/hunt { Hunt }
import /site/src/samples {
  clear_night, finder_hunt_at, finder_sky, greenwich, hunt_at, january_at, midnight, star_at,
  target_at, two_ways,
}
import /site/src/sky/sky { Sky }
import /site/src/sky/sphere { toward }
import /site/src/sky/bodies { Star }
import /site/src/reading { numbers_in }
import ./lens { Mount, Orientation, Orientations }

// On an equatorial mount, north is then up and east is on the left, as on a printed chart.
const upright = Orientation { turn: 0 }

fn said(hunt: Hunt, orientation: Orientation = upright, sky: Sky = two_ways()) -> Text {
  orientations = Orientations { mount: :equatorial, eyepiece: orientation }
  directions(Leg(sky, hunt, orientations), hunt.chain.conditions).spoken()
}

// Two hours on, Alpha is 30 degrees down the western sky.
fn in_the_west(step: Size) -> Hunt { hunt_at(step, minutes_later: 120) }

test "the first star is found by the compass" {
  expect said(in_the_west(0))
    == "Face west, and look 60 degrees up. "
      + "Aim the telescope at Alpha, a star of magnitude 2.0. "
      + "Center on the brightest star of a lopsided triangle. The others are at 1 and 9 o'clock."
}

test "a hop east goes left on a chart, and every hour follows a mirror or a turn" {
  expect said(in_the_west(1))
    == "Move toward 9 o'clock, three quarters of a field. "
      + "Keep the bright star near the edge at 9 o'clock in sight. It ends up near the edge at 3 o'clock. "
      + "Center on the brightest star of a line of three. The others are at 3 and 9 o'clock."
  mirrored = said(in_the_west(0), upright.flipped())
  expect mirrored.ends_with("The others are at 3 and 11 o'clock.")
  turned = said(in_the_west(1), upright.turned(60))
  expect turned.starts_with("Move toward 11 o'clock") and turned.contains("edge at 5 o'clock")
}

test "the last hop names the target" {
  expect said(in_the_west(3))
    .ends_with("Smudge is then in the center, by a pair at 1 and 3 o'clock.")
}

test "backing up is the opposite way to the hop that she lost" {
  var hunt = in_the_west(2)
  expect said(hunt).starts_with("Move toward 9 o'clock")
  _ = hunt.get_lost(two_ways(), clear_night(120))
  expect said(hunt).starts_with("Back up toward 3 o'clock, three quarters of a field.")
}

test "a target right beside the first star needs no move" {
  sky = Sky([star_at(0.0, 0.0, 1.0)], [])
  var hunt = Hunt.start(sky, clear_night(), target_at(0.0, 0.0))
  expect said(hunt, sky: sky)
    == "Look straight up. Aim the telescope at a star of magnitude 1.0. Center on a lone star."
  hunt.advance()
  expect said(hunt, sky: sky).starts_with("Stay where you are.")
}

expect [0.1, 0.5, 0.8, 1.1, 1.6, 2.1].map(how_far) == [
  "just a nudge",
  "half a field",
  "three quarters of a field",
  "one field",
  "1.5 fields",
  "2 fields",
]

// The pole is between Polaris and the target, so north is toward Polaris from where she's lost.
test "backing up across the pole goes by the view that she has, and not the one that she'll reach" {
  sky = Sky([star_at(38.0, 89.3, 2.0), star_at(218.0, 89.8, 7.0), star_at(160.0, 89.0, 8.0)], [])
  conditions = Conditions(greenwich, Horizon.level(10), Scope {}, midnight())
  var hunt = Hunt.start(sky, conditions, target_at(218.0, 88.9))
  hunt.advance()
  _ = hunt.get_lost(sky, conditions)
  expect said(hunt, sky: sky).starts_with("Back up toward 12 o'clock")
}

test "a star that the target lies on is in the center, and has no hour" {
  sky = Sky([star_at(0.0, 0.0, 1.0)], [])
  var hunt = Hunt.start(sky, clear_night(), target_at(0.0, 0.0))
  hunt.advance()
  expect said(hunt, sky: sky)
    == "Stay where you are. Keep the brightest star in the center. "
      + "Smudge is then in the center, by a lone star in the center."
}

// Some of these stars are a hair from the target, or right on it.
test "each hour that she's told is of something that's drawn clearly off the center" (
  offsets: [(i8, i8); 3],
  mount: Mount,
  orientation: Orientation,
) {
  nearest = each(0.0, 0.0001, 0.004)
  sky = Sky(
    List.filled_by(3, id => {
      scale = if id == 0 { nearest } else { 0.004 }
      Star {
        id,
        at: toward(scale * F64(offsets[id].0), scale * F64(offsets[id].1)),
        magnitude: 2.0,
      }
    }),
    [],
  )
  var hunt = Hunt.start(sky, clear_night(120), target_at(0.0, 0.0))
  while not hunt.is_at_target() { hunt.advance() }
  leg = Leg(sky, hunt, Orientations { mount, eyepiece: orientation })
  :hop(from) = leg.approach else panic("the last view is hopped to")

  words = directions(leg, hunt.chain.conditions)
  expect numbers_in(words.headline) == hours_off_center([from.neighbor])
  expect numbers_in(words.details[0]) == hours_off_center([from.link?.spot, leg.to.link?.spot])
  expect Set.of(numbers_in(words.details[1]))
    == Set.of(hours_off_center(leg.to.figure.map(dot => some(dot.spot))))
}

fn hours_off_center(spots: [Spot?]) -> List<Int> {
  spots
    .filter_map(spot => spot)
    .filter(spot => spot.x * spot.x + spot.y * spot.y >= 900)
    .map(spot => Int(spot.hour))
}

// The eyepiece is mirrored and upright, and the finder is neither.
const mirrored_eyepiece = Orientations { mount: :equatorial, eyepiece: upright.flipped() }

fn told(hunt: Hunt, orientations: Orientations = mirrored_eyepiece) -> Directions {
  directions(Leg(finder_sky(), hunt, orientations), hunt.chain.conditions)
}

test "each step names its instrument, and goes by that one's hours and fields" {
  expect told(finder_hunt_at(0)).details[0]
    == "Aim the telescope at Lead, a star of magnitude 2.0. Look through the finder."
  expect told(finder_hunt_at(1)).headline
    == "In the finder, move toward 9 o'clock, three quarters of a field."
  expect told(finder_hunt_at(2)).spoken()
    == "Keep the telescope still, and look through the eyepiece. "
      + "The star in the center of the finder is in the center of the eyepiece too. "
      + "Center on the brighter star of a pair. The other is at 10 o'clock."
  expect told(finder_hunt_at(3)).headline
    == "In the eyepiece, move toward 10 o'clock, three quarters of a field."
}

test "backing up across the change goes by the finder" {
  var hunt = finder_hunt_at(2)
  _ = hunt.get_lost(finder_sky(), january_at("20:00"))
  expect told(hunt).headline == "Keep the telescope still, and look through the finder."

  hunt = finder_hunt_at(3)
  _ = hunt.get_lost(finder_sky(), january_at("20:00"))
  expect told(hunt).headline
    == "Look through the eyepiece, and back up toward 4 o'clock, three quarters of a field."
  hunt.advance()
  _ = hunt.get_lost(finder_sky(), january_at("20:00"))
  expect told(hunt).headline
    == "Look through the finder, and back up toward 2 o'clock, just a nudge."
}

test "no word about one instrument depends on how the other is mirrored or turned" (
  other: Orientation,
) {
  (step, is_lost) = (each(0..4), each(false, true))
  var hunt = finder_hunt_at(step)
  if is_lost and step > 0 { _ = hunt.get_lost(finder_sky(), january_at("20:00")) }
  changed = match hunt.chain.hops[hunt.step].instrument {
    :finder => Orientations { ..mirrored_eyepiece, eyepiece: other }
    :eyepiece => Orientations { ..mirrored_eyepiece, finder: other }
  }

  expect told(hunt, changed) == told(hunt)
}
