import /site/src/hopping/conditions { Scope }
import /site/src/samples { equator, midnight, star_at, target_at }
import /site/src/sky/horizon { Horizon }

// Each target sets about this many minutes after midnight, and all but one have a star beside them.
const settings: List<(Text, Int)> = [
  ("seen", 300), ("gone", -5), ("isolated", 200), ("sinking", 10), ("relaxed", 250), ("urgent", 30),
]

fn target_named(name: Str) -> Target {
  (_, sets) =
    settings.first_where(((other, _)) => other == name) else return target_at(0.0, -85.0, name)
  target_at(F64(sets) * 0.2507 - 80.0, if name == "isolated" { 10.0 } else { 0.0 }, name)
}

fn listed(names: [Text], found: [Text] = [], waits: Map<Text, Minute> = Map()) -> List<Entry> {
  sky = Sky(settings.map(((_, sets)) => star_at(F64(sets) * 0.2507 - 79.5, 0.0, 2.0)), [])
  night = Night(equator, midnight())
  prospects =
    names.map(name => Prospect(sky, night, Horizon.level(10), Scope {}, target_named(name)))
  itinerary(prospects, Span { from: midnight(), to: night.span.to }, 20, found, waits)
}

fn summary(entries: [Entry]) -> List<(Text, Status)> {
  entries.map(entry => (entry.prospect.target.name, entry.status))
}

fn planned(minutes_later: Int) -> Status { :planned(midnight() + minutes_later) }

test "each target is planned, or says why not" {
  entries =
    listed(["seen", "southern", "gone", "isolated", "sinking", "relaxed", "urgent"], ["seen"])
  expect summary(entries) == [
    ("urgent", planned(0)), ("relaxed", planned(20)), ("sinking", :no_time),
    ("isolated", :no_chain), ("gone", :has_set), ("southern", :never_up), ("seen", :found),
  ]
  expect candidates(entries).map(target => target.name) == ["urgent", "relaxed", "sinking"]
}

test "a target that's put off gives its turn to another" {
  var waits = Map<Text, Minute>()
  waits["relaxed"] = midnight() + 30
  expect summary(listed(["relaxed", "seen"], [], waits))
    == [("seen", planned(0)), ("relaxed", planned(40))]
}
