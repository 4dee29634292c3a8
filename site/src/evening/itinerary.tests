import /site/src/hopping/route { Obstacle }
import /site/src/samples {
  at, common_finder, equator, finder_sky, forty_five_north, goal, is_up_in, midnight, scope_with,
  sinker, small_sky, smudge, star_at, target_at, two_ways, with_finder,
}
import /site/src/sky/bodies { Star }
import /site/src/sky/sphere { toward }
import ./outing { Outing, Situation }

// Each target sets about this many minutes after midnight, and all but one have a star beside them.
const settings: List<(Text, Int)> = [
  ("seen", 300), ("gone", -5), ("isolated", 200), ("sinking", 10), ("relaxed", 250), ("urgent", 30),
  ("going", 2),
]

fn target_named(name: Str) -> Target {
  (_, sets) =
    settings.first_where(((other, _)) => other == name) else return target_at(0.0, -85.0, name)
  target_at(F64(sets) * 0.2507 - 80.0, if name == "isolated" { 10.0 } else { 0.0 }, name)
}

fn outlook_for(names: [Text]) -> (Sky, Outlook) {
  sky = Sky(settings.map(((_, sets)) => star_at(F64(sets) * 0.2507 - 79.5, 0.0, 2.0)), [])
  targets = names.map(name => target_named(name))
  (sky, Outlook(sky, Night(equator, midnight()), Horizon.level(10), Scope {}, targets))
}

fn listed(names: [Text], found: [Text] = [], waits: Map<Text, Minute> = Map()) -> List<Entry> {
  (sky, outlook) = outlook_for(names)
  outlook.itinerary(sky, Progress { now: midnight(), found, waits }, 20)
}

fn summary(entries: [Entry]) -> List<(Text, Status)> {
  entries.map(entry => (entry.prospect.target.name, entry.status))
}

fn planned(minutes_later: Int, minutes: Int = 20) -> Status {
  :planned(midnight() + minutes_later, minutes)
}

test "each target is planned, or says why not" {
  names: List<Text> = [
    "seen", "southern", "gone", "isolated", "sinking", "relaxed", "urgent", "going",
  ]
  entries = listed(names, ["seen"])
  expect summary(entries) == [
    ("sinking", planned(0, 10)), ("urgent", planned(10)), ("relaxed", planned(30)),
    ("going", :no_time), ("isolated", :no_chain), ("gone", :has_set), ("southern", :never_up),
    ("seen", :found),
  ]

  (_, outlook) = outlook_for(names)
  expect outlook.candidates(Progress { now: midnight(), found: ["seen"] })
      .map(target => target.name)
    == ["going", "sinking", "urgent", "relaxed"]
}

test "a target that's put off gives its turn to another" {
  var waits = Map<Text, Minute>()
  waits["relaxed"] = midnight() + 30
  expect summary(listed(["relaxed", "seen"], [], waits))
    == [("seen", planned(0)), ("relaxed", planned(30))]
}

// Three faint stars lead east from a bright one, which goes behind the trees before the target is
// highest.
fn under_trees(time: Str, clouds: List<Cloud> = []) -> Status {
  stars = [(66.0, 2.0), (69.0, 7.0), (72.0, 7.0), (75.0, 7.0)].map(
    ((east, magnitude)) => star_at(east, 2.0, magnitude)
  )
  (sky, now) = (Sky(stars, []), at(time))
  horizon = Horizon { heights: [10, 10, 10, 10, 40, 70, 70, 10] }
  outlook = Outlook(sky, Night(forty_five_north, now), horizon, scope_with(field: 10.0), [
    target_at(78.0, 2.0),
  ])
  outlook.itinerary(sky, Progress { now, clouds }, 30)[0].status
}

test "a row goes by the chains that there are from now on, and not by the target's best minute" {
  expect under_trees("2027-01-08T20:00") == :planned(at("2027-01-08T20:00"), 30)
  expect under_trees("2027-01-08T22:00") == :no_chain
}

test "a target waits for a cloud to leave its first star" {
  cloud = Cloud { center: toward(66.0, 2.0), radius: 1.0, until: at("2027-01-08T20:15") }
  expect under_trees("2027-01-08T20:00", [cloud]) == :planned(at("2027-01-08T20:15"), 30)
}

test "a target whose first star sets early goes before one that sets sooner itself" {
  sky = Sky([star_at(-70.0, 0.0, 2.0), star_at(-66.0, 0.0, 7.0), star_at(-64.0, 12.0, 2.0)], [])
  targets = [target_at(-64.5, 12.0, "sooner"), target_at(-62.0, 0.0, "cut off")]
  outlook =
    Outlook(sky, Night(equator, midnight()), Horizon.level(10), scope_with(field: 10.0), targets)
  expect summary(outlook.itinerary(sky, Progress { now: midnight() + 25 }, 15))
    == [("cut off", planned(25, 15)), ("sooner", planned(40, 15))]
}

// This sky has no bright stars, and too many faint ones to tell that the target is cut off.
test "a target that the search gives up on isn't said to have no chain" {
  sky = Sky([], [], seed: 1)
  outlook =
    Outlook(sky, Night(equator, midnight()), Horizon.level(10), Scope {}, [target_at(0.0, 0.0)])
  entries = outlook.itinerary(sky, Progress { now: midnight() }, 30)
  expect entries[0].status == :not_sure and not is_over(entries)
}

// What the rows should say, from the search that Hop makes and the horizon alone.
fn expect_a_true_plan(seed: Int, share: Int, stay: Stay, has_finder: Bool) -> List<Entry> {
  (sky, horizon, scope) = small_sky(seed, has_finder)
  night = Night(forty_five_north, midnight())
  now = night.span.from + (night.span.to - night.span.from) * share / 100
  clouds: List<Cloud> = [Cloud { center: sky.listed[0].at, radius: 1.0, until: now + 15 }]
  entries =
    Outlook(sky, night, horizon, scope, sky.targets).itinerary(sky, Progress { now, clouds }, stay)
  for entry in entries {
    target = entry.prospect.target
    var suitable = List<Minute>(), is_ever_linked = false
    for minute in now..night.span.to {
      if not is_ever_linked {
        obstacle = obstacle_to(sky, Conditions(night.place, horizon, scope, minute), target)
        is_ever_linked = obstacle is none or obstacle == :sets_too_soon
      }

      conditions = Conditions(night.place, horizon, scope, minute, clouds)
      views = (find_route(sky, conditions, target) catch _ { continue }).chain.hops.size
      if minute + views > night.span.to { continue }
      suitable.push(minute)
      if entry.status is :planned(at, minutes) and at == minute {
        var end = at
        while end < min(at + max(Int(stay), views), night.span.to)
            and is_up_in(conditions, end - at, target.at) {
          end += 1
        }

        expect at + minutes == end
      }
    }

    // It's only kept waiting, or left out, for the sake of another target.
    until = if entry.status is :planned(at, _) { at } else { night.span.to }
    others = entries.filter(other => other.prospect.target.name != target.name)
    for from in suitable {
      // A way round the cloud isn't looked for ahead of time.
      under_cloud = Conditions(night.place, horizon, scope, from, clouds)
      if now < from < clouds[0].until and not entry.prospect.has_chain(under_cloud) { continue }
      expect from >= until
        or others.any(other => other.status is :planned(at, minutes) and at <= from < at + minutes)
    }

    expect (entry.status is :planned(_, _)) == suitable.has(until)
    expect (entry.status is :planned(_, _) | :no_time) == is_ever_linked
  }

  entries
}

fn obstacle_to(sky: Sky, conditions: Conditions, target: Target) -> Obstacle? {
  _ = find_route(sky, conditions, target) catch obstacle { return obstacle }
  none
}

test "each row agrees with a search at every minute, on skies with trees and a cloud" {
  set_time_limit(5m)
  has_finder = each(false, true)
  var statuses = List<Status>()
  for seed in 0..40 {
    for stay in [15 + seed, 120] {
      statuses.append(
        expect_a_true_plan(seed, seed * 2, stay, has_finder).map(entry => entry.status)
      )
    }
  }

  expect statuses.count(status => status is :planned(_, _)) >= 20
  expect statuses.has(:no_time) and statuses.has(:no_chain) and statuses.has(:has_set)
}

test "a way round a cloud that opens in a few minutes is planned once it's there" {
  (sky, horizon, scope) = small_sky(584)
  night = Night(forty_five_north, midnight())
  reported = night.span.from + (night.span.to - night.span.from) * 8 / 100
  clouds: List<Cloud> = [Cloud { center: sky.listed[0].at, radius: 1.0, until: reported + 15 }]
  outlook = Outlook(sky, night, horizon, scope, sky.targets)
  for (now, first) in [(reported, reported + 15), (reported + 3, reported + 3)] {
    expect outlook.itinerary(sky, Progress { now, clouds }, 30)[0].status == :planned(first, 30)
  }
}

type Percent = Int where 0 <= it < 100

test "each row agrees with such a search, whenever she looks" (
  seed: u16,
  share: Percent,
  longer: u8,
  has_finder: Bool,
) {
  set_time_limit(5m)
  _ = expect_a_true_plan(seed, share, min(20 + Int(longer), 120), has_finder)
}

test "an empty list has an empty plan" { expect listed([]).is_empty() }

// The target is among too many stars to tell that it's cut off. Its one bright star is 4 degrees
// west of it, and has gone behind the trees by midnight, when the target is highest.
fn in_a_crowd(minutes_later: Int) -> Status {
  crowd = List.filled_by(6000, id => Star {
    id,
    at: toward(F64(id % 100) / 100.0, F64(id / 100) / 100.0),
    magnitude: 9.0,
  })

  sky = Sky(crowd + [Star { id: 6000, at: toward(-4.0, 0.0), magnitude: 2.0 }], [])
  horizon = Horizon { heights: [10, 10, 10, 10, 43, 70, 70, 10] }
  outlook = Outlook(sky, Night(forty_five_north, midnight()), horizon, scope_with(field: 10.0), [
    target_at(0.0, 0.0),
  ])
  outlook.itinerary(sky, Progress { now: midnight() + minutes_later }, 30)[0].status
}

test "a search that gives up when the target is highest is tried again at other times" {
  expect in_a_crowd(-180) == planned(-180, 30)
  expect in_a_crowd(0) == :not_sure
}

// Its first star sinks to 30 degrees after 238.9 minutes, long before the night ends.
fn walled_in(minutes_later: Int, clouds: List<Cloud>) -> Status {
  outlook = Outlook(
    two_ways(),
    Night(equator, midnight()),
    Horizon.level(30),
    scope_with(field: 2.0),
    [smudge()],
  )
  outlook.itinerary(two_ways(), Progress { now: midnight() + minutes_later, clouds }, 5)[0].status
}

test "a cloud over the last minute of a chain leaves no time, and a minute later there's no chain" {
  cloud = Cloud { center: smudge().at, radius: 0.3, until: midnight() + 250 }
  expect walled_in(238, []) == planned(238, 5)
  expect walled_in(238, [cloud]) == :no_time and walled_in(239, [cloud]) == :no_chain
}

test "a target is planned for the minute at which a cloud leaves it" {
  expect walled_in(0, [Cloud { center: smudge().at, radius: 0.3, until: midnight() + 12 }])
    == planned(12, 5)
}

test "each skip moves on to the target that the plan then has for now" {
  set_time_limit(120s)
  night = Night(forty_five_north, midnight())
  var compared = 0
  for seed in 0..40 {
    (sky, horizon, scope) = small_sky(seed)
    outlook = Outlook(sky, night, horizon, scope, sky.targets)
    for now in night.span.from + seed % 7..night.span.to by 7 {
      candidates = outlook.candidates(Progress { now })
      situation = Situation {
        conditions: outlook.conditions(now, []),
        candidates,
        dawn: night.span.to,
      }

      var outing = Outing()
      outing.begin(sky, situation, (outing.next_hunt(sky, situation) else continue).chain.target)
      for skips in 0..3 {
        first = outlook.itinerary(sky, Progress { now, waits: outing.waits([]) }, 60)[0]
        if first.status is :planned(at, _) and at == now {
          expect outing.hunt?.chain.target == first.prospect.target
          if skips > 0 { compared += 1 }
        }

        outing.skip(sky, situation)
      }
    }
  }

  expect compared >= 100
}

// The plan at 8:00 PM on January's night, for one target that's put off until `from`.
fn planned_from(
  from: Str,
  target: Target,
  sky: Sky = finder_sky(),
  scope: Scope = with_finder,
) -> Status {
  now = at("2027-01-08T20:00")
  var waits = Map<Text, Minute>()
  waits[target.name] = at("2027-01-08T{from}")
  outlook = Outlook(sky, Night(forty_five_north, now), Horizon.level(10), scope, [target])
  outlook.itinerary(sky, Progress { now, waits }, 5)[0].status
}

test "the change counts in a stay, now or later" {
  from = each("20:00", "20:30")
  expect planned_from(from, goal(), finder_sky(["Step"])) == :planned(at("2027-01-08T{from}"), 6)
  expect planned_from(from, goal(), scope: scope_with(1.0, 9.0, finder: common_finder)) == :no_chain
}

test "a later stay goes by the eyepiece alone if that's all that there's time for" {
  expect planned_from("20:51", sinker()) == :planned(at("2027-01-08T20:51"), 3)
  expect planned_from("20:52", sinker()) == :no_time
}
