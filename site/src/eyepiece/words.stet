// Directions to be read aloud. They call the spots of a drawing by their hours, and never look at
// the telescope's mirroring or rotation themselves.
import /site/src/hopping/conditions { Conditions, Instrument }
import /site/src/hopping/pattern
import /site/src/sky/earth { Compass }
import ./chart { Chart, Dot, Leg }
import ./spot { Spot }

pub data Directions { headline: Text, details: List<Text> }

pub fn Directions.spoken(self) -> Text { "{@headline} {@details.join(" ")}" }

pub fn directions(leg: Leg, conditions: Conditions) -> Directions {
  arrival = describe(leg.to)

  // With no finder, there's no need to say what to look through.
  named = if conditions.scope.has_finder { some(leg.to.hop.instrument) } else { none }
  match leg.approach {
    :aim => Directions {
      headline: where_to_look(leg.to, conditions),
      details: [what_to_aim_at(leg.to, named), arrival],
    }
    :hop(from) => Directions {
      headline: way_on(from.neighbor, named),
      details: [what_to_follow(from, leg.to), arrival],
    }
    :change(_) => Directions {
      headline: keep_still(leg.to.hop.instrument),
      details: [
        "The star in the center of the finder is in the center of the eyepiece too.",
        arrival,
      ],
    }
    :retreat(heading) => Directions {
      headline: way_back(heading, named),
      details: ["You're going back to a view that you know.", arrival],
    }
  }
}

pub fn shape_name(chart: Chart) -> Str { pattern.shape(chart.hop.figure()).label }

fn where_to_look(chart: Chart, conditions: Conditions) -> Text {
  center = chart.hop.center()
  altitude = conditions.frame.altitude(center)
  if altitude > 85.0 { return "Look straight up." }
  point = Compass.nearest(conditions.frame.azimuth(center))
  "Face {point.title}, and look {altitude.to_fixed(0)} degrees up."
}

fn what_to_aim_at(chart: Chart, named: Instrument?) -> Text {
  star = chart.figure[0].star
  name = if star.name.is_empty() { "a star" } else { "{star.name}, a star" }
  aim = "Aim the telescope at {name} of magnitude {star.magnitude.to_fixed(1)}."
  if named is some(instrument) { "{aim} Look through the {instrument.name}." } else { aim }
}

fn way_on(heading: Spot?, named: Instrument?) -> Text {
  match (course(heading), named) {
    (some(way), none) => "Move {way}."
    (some(way), some(instrument)) => "In the {instrument.name}, move {way}."
    (none, none) => "Stay where you are."
    (none, some(instrument)) => "In the {instrument.name}, stay where you are."
  }
}

fn way_back(heading: Spot, named: Instrument?) -> Text {
  match (course(heading), named) {
    (some(way), none) => "Back up {way}."
    (some(way), some(instrument)) => "Look through the {instrument.name}, and back up {way}."
    (none, none) => "Stay where you are."
    (none, some(instrument)) => keep_still(instrument)
  }
}

fn keep_still(instrument: Instrument) -> Text {
  "Keep the telescope still, and look through the {instrument.name}."
}

// This is none if there's no need to move.
fn course(heading: Spot?) -> Text? {
  spot = try heading
  if spot.is_central() { return none }
  "toward {spot.hour} o'clock, {how_far(spot.distance() / 2.0)}"
}

fn how_far(fields: F64) -> Text {
  if fields < 0.17 { return "just a nudge" }
  if fields < 0.29 { return "a quarter of a field" }
  if fields < 0.42 { return "a third of a field" }
  if fields < 0.58 { return "half a field" }
  if fields < 0.71 { return "two thirds of a field" }
  if fields < 0.87 { return "three quarters of a field" }
  if fields < 1.25 { return "one field" }
  "{(fields * 2.0).round() / 2.0} fields".replace(".0", "")
}

fn what_to_follow(from: Chart, to: Chart) -> Text {
  (some(leaving), some(arriving)) = (from.link, to.link) else panic("a hop has a shared star")
  star = "the {brightness(leaving, from)} {whereabouts(leaving.spot)}"
  if arriving.spot.is_central() {
    return if leaving.spot.is_central() { "Keep {star}." } else { "Bring {star} to the center." }
  }

  "Keep {star} in sight. It ends up {whereabouts(arriving.spot)}."
}

fn brightness(dot: Dot, chart: Chart) -> Str {
  match chart.field.count(other => other.star.magnitude < dot.star.magnitude) {
    0 => "brightest star"
    1..=3 => "bright star"
    else => "fainter star"
  }
}

fn whereabouts(spot: Spot) -> Text {
  if spot.is_central() { return "in the center" }
  distance = spot.distance()
  out = if distance < 0.35 {
    "near the center"
  } else if distance < 0.65 {
    "halfway out"
  } else {
    "near the edge"
  }

  "{out} at {spot.hour} o'clock"
}

fn describe(chart: Chart) -> Text {
  figure = with_article(shape_name(chart))
  if chart.hop.aim is :target(target) {
    if chart.figure.is_empty() { return "{target.name} is then in the center." }
    return "{target.name} is then in the center, by {figure} {places(chart.figure)}."
  }

  others = chart.figure[1..]
  if others.is_empty() { return "Center on {figure}." }
  rest = if others.size == 1 { "The other is" } else { "The others are" }
  "Center on the {rank(chart.figure[0], others)} of {figure}. {rest} {places(others)}."
}

fn rank(center: Dot, others: [Dot]) -> Str {
  brighter = others.count(other => other.star.magnitude < center.star.magnitude)
  if others.size == 1 {
    return if brighter == 0 { "brighter star" } else { "fainter star" }
  }

  if brighter == others.size { return "faintest star" }
  ["brightest star", "second brightest star", "third brightest star"][brighter]
}

// A star in the center has no hour.
fn places(dots: [Dot]) -> Text {
  outer = dots.filter(dot => not dot.spot.is_central())
  if outer.is_empty() { return "in the center" }
  if outer.size < dots.size { "in the center and at {hours(outer)}" } else { "at {hours(outer)}" }
}

// Two stars that lie the same way are both covered by one hour.
fn hours(dots: [Dot]) -> Text {
  var named = List<Text>()
  for hour in 1..=12 {
    if dots.any(dot => dot.spot.hour == hour) { named.push("{hour}") }
  }

  last = named.pop() else panic("there's a star")
  if named.is_empty() { "{last} o'clock" } else { "{named.join(", ")} and {last} o'clock" }
}

fn with_article(noun: Str) -> Text {
  if noun.starts_with("e") { "an {noun}" } else { "a {noun}" }
}
