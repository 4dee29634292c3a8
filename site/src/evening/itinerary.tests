import /site/src/samples { at, behind_trees, equator, midnight, star_at, target_at }
import /site/src/sky/sphere { toward }

// Each target sets about this many minutes after midnight, and all but one have a star beside them.
const settings: List<(Text, Int)> = [
  ("seen", 300), ("gone", -5), ("isolated", 200), ("sinking", 10), ("relaxed", 250), ("urgent", 30),
]

fn target_named(name: Str) -> Target {
  (_, sets) =
    settings.first_where(((other, _)) => other == name) else return target_at(0.0, -85.0, name)
  target_at(F64(sets) * 0.2507 - 80.0, if name == "isolated" { 10.0 } else { 0.0 }, name)
}

fn listed(names: [Text], found: [Text] = [], waits: Map<Text, Minute> = Map()) -> List<Entry> {
  sky = Sky(settings.map(((_, sets)) => star_at(F64(sets) * 0.2507 - 79.5, 0.0, 2.0)), [])
  outlook = Outlook(
    sky,
    Night(equator, midnight()),
    Horizon.level(10),
    Scope {},
    names.map(name => target_named(name)),
  )
  outlook.itinerary(sky, Progress { now: midnight(), found, waits }, 20)
}

fn summary(entries: [Entry]) -> List<(Text, Status)> {
  entries.map(entry => (entry.prospect.target.name, entry.status))
}

fn planned(minutes_later: Int) -> Status { :planned(midnight() + minutes_later) }

test "each target is planned, or says why not" {
  entries =
    listed(["seen", "southern", "gone", "isolated", "sinking", "relaxed", "urgent"], ["seen"])
  expect summary(entries) == [
    ("urgent", planned(0)), ("relaxed", planned(20)), ("sinking", :no_time),
    ("isolated", :no_chain), ("gone", :has_set), ("southern", :never_up), ("seen", :found),
  ]
  expect candidates(entries).map(target => target.name) == ["urgent", "relaxed", "sinking"]
}

test "a target that's put off gives its turn to another" {
  var waits = Map<Text, Minute>()
  waits["relaxed"] = midnight() + 30
  expect summary(listed(["relaxed", "seen"], [], waits))
    == [("seen", planned(0)), ("relaxed", planned(40))]
}

// Three faint stars lead east from a bright one, which goes behind the trees before the target is
// highest.
fn under_trees(time: Str, clouds: List<Cloud> = []) -> Status {
  stars = [(66.0, 2.0), (69.0, 7.0), (72.0, 7.0), (75.0, 7.0)].map(
    ((east, magnitude)) => star_at(east, 2.0, magnitude)
  )
  (sky, now) = (Sky(stars, []), at(time))
  horizon = Horizon { heights: [10, 10, 10, 10, 40, 70, 70, 10] }
  outlook =
    Outlook(sky, Night(behind_trees, now), horizon, Scope { field: 10.0 }, [target_at(78.0, 2.0)])
  outlook.itinerary(sky, Progress { now, clouds }, 30)[0].status
}

test "a row goes by the chains that there are from now on, and not by the target's best minute" {
  expect under_trees("2027-01-08T20:00") == :planned(at("2027-01-08T20:00"))
  expect under_trees("2027-01-08T22:00") == :no_chain
}

test "a target waits for a cloud to leave its first star" {
  cloud = Cloud { center: toward(66.0, 2.0), radius: 1.0, until: at("2027-01-08T20:15") }
  expect under_trees("2027-01-08T20:00", [cloud]) == :planned(at("2027-01-08T20:30"))
}

test "a target whose first star sets early goes before one that sets sooner itself" {
  sky = Sky([star_at(-70.0, 0.0, 2.0), star_at(-66.0, 0.0, 7.0), star_at(-64.0, 12.0, 2.0)], [])
  targets = [target_at(-64.5, 12.0, "sooner"), target_at(-62.0, 0.0, "cut off")]
  outlook =
    Outlook(sky, Night(equator, midnight()), Horizon.level(10), Scope { field: 10.0 }, targets)
  expect summary(outlook.itinerary(sky, Progress { now: midnight() + 25 }, 15))
    == [("cut off", planned(25)), ("sooner", planned(40))]
}

// This sky has no bright stars, and too many faint ones to tell that the target is cut off.
test "a target that the search gives up on isn't said to have no chain" {
  sky = Sky([], [], seed: 1)
  outlook =
    Outlook(sky, Night(equator, midnight()), Horizon.level(10), Scope {}, [target_at(0.0, 0.0)])
  entries = outlook.itinerary(sky, Progress { now: midnight() }, 30)
  expect entries[0].status == :not_sure and not is_over(entries)
}
