import /site/src/hopping/route { find_route }
import /site/src/samples {
  equator, forty_five_north, midnight, scope_with, small_sky, smudge, target_at, two_ways,
}

// Alpha sinks to 30 degrees after 238.9 minutes, and the Smudge after 258.04.
test "a target has a chain only if there are stars to hop by, and only until the first has set" {
  (night, horizon) = (Night(equator, midnight()), Horizon.level(10))
  wide = Prospect(two_ways(), night, horizon, scope_with(field: 2.0), smudge())
  expect wide.last_chain == night.span.to - 1 and wide.last_doubt is none
  walled = Prospect(two_ways(), night, Horizon.level(30), scope_with(field: 2.0), smudge())
  expect walled.last_chain == midnight() + 238 and walled.spans[0].to == midnight() + 259

  narrow = Prospect(two_ways(), night, horizon, scope_with(field: 1.0), smudge())
  expect narrow.last_chain is none and narrow.last_doubt is none
}

test "the last chain is where a search at every minute of the night finds it" {
  set_time_limit(120s)
  night = Night(forty_five_north, midnight())
  has_finder = each(false, true)
  var cut_short = 0, never_reached = 0
  for seed in 0..24 {
    (sky, horizon, scope) = small_sky(seed, has_finder)
    target = sky.targets[0]
    var last: Minute? = none
    for minute in night.span.from..night.span.to {
      _ = find_route(sky, Conditions(night.place, horizon, scope, minute), target) catch obstacle {
        if obstacle == :sets_too_soon { last = minute }
        continue
      }

      last = minute
    }

    prospect = Prospect(sky, night, horizon, scope, target)
    expect prospect.last_chain == last and prospect.last_doubt is none
    set_at = prospect.spans.last()?.to else continue
    if last is none { never_reached += 1 } else if last != set_at - 1 { cut_short += 1 }
  }

  expect cut_short >= 3 and never_reached >= 3
}
