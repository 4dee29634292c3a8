import /site/src/samples { equator, midnight, smudge, target_at, two_ways }

fn prospect(name: Str, from: Minute, to: Minute, has_chain: Bool = true) -> Prospect {
  Prospect { target: target_at(0.0, 0.0, name), spans: [Span { from, to }], has_chain }
}

fn summary(entries: [Entry]) -> List<(Text, Status)> {
  entries.map(entry => (entry.prospect.target.name, entry.status))
}

test "each target is planned, or says why not" {
  prospects = [
    prospect("seen", 0, 600),
    Prospect { target: target_at(0.0, 0.0, "southern"), spans: [], has_chain: true },
    prospect("gone", 0, 100),
    prospect("isolated", 0, 600, has_chain: false),
    prospect("sinking", 0, 110),
    prospect("relaxed", 0, 600),
    prospect("urgent", 0, 130),
  ]

  entries = itinerary(prospects, Span { from: 100, to: 600 }, 20, ["seen"], Map())
  expect summary(entries) == [
    ("urgent", :planned(100)), ("relaxed", :planned(120)), ("sinking", :no_time),
    ("isolated", :no_chain), ("gone", :has_set), ("southern", :never_up), ("seen", :found),
  ]
  expect candidates(entries).map(target => target.name) == ["urgent", "relaxed", "sinking"]
}

test "a target that's put off gives its turn to another" {
  var waits = Map<Text, Minute>()
  waits["urgent"] = 30
  prospects = [prospect("urgent", 0, 100), prospect("relaxed", 0, 600)]
  expect summary(itinerary(prospects, Span { from: 0, to: 600 }, 20, [], waits))
    == [("relaxed", :planned(0)), ("urgent", :planned(40))]
}

test "a target has a chain only if there are stars to hop by" {
  (night, horizon) = (Night(equator, midnight()), Horizon.level(10))
  expect Prospect(two_ways(), night, horizon, Scope { field: 2.0 }, smudge()).has_chain
  expect not Prospect(two_ways(), night, horizon, Scope { field: 1.0 }, smudge()).has_chain
}
