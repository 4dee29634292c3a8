// Hunts that go by the finder, mostly in the samples' `finder_sky`.
import /site/src/samples {
  cloud_at, common_finder, finder_hunt_at, finder_sky, hunt_after, january_at, sinker, star_at,
  target_at, views, with_finder,
}
import /site/src/sky/sky { Sky }
import /site/src/sky/sphere { toward }
import ./conditions { Cloud, Conditions, Optics, Scope }
import ./hunt { Change, Hunt }
import ./route { Obstacle }

fn at_eight(clouds: [Cloud] = []) -> Conditions { january_at("20:00", with_finder, clouds) }

fn sought(hunt: Hunt) -> Text { views(hunt.chain).words().list()[hunt.step] }

fn changes_at_side(hunt: Hunt) -> Bool { views(hunt.chain).contains("[Side] Side") }

test "lost at the change, she goes back to the finder, and changes elsewhere" {
  var hunt = finder_hunt_at(2)
  expect hunt.get_lost(finder_sky(), at_eight()) == :backed_up
  expect sought(hunt) == "[Gate]" and hunt.retreat == toward(55.2, 0.0) and changes_at_side(hunt)
}

test "she stays in the eyepiece while it leads anywhere, and then backs up across the change" {
  var hunt = finder_hunt_at(3)
  expect hunt.get_lost(finder_sky(), at_eight()) == :backed_up
  expect views(hunt.chain) == "[Lead] [Gate] Gate Step Goal" and hunt.step == 2
  hunt.advance()
  expect hunt.get_lost(finder_sky(), at_eight()) == :backed_up
  expect sought(hunt) == "[Gate]" and hunt.retreat == toward(54.85, 0.2) and changes_at_side(hunt)
}

test "across the change, she's only backed up to a finder view that she recognized" {
  (seen, change, view) = each(
    (0, Change.started_over, "[Lead]"),
    (1, Change.backed_up, "[Lead]"),
    (2, Change.backed_up, "[Gate]"),
  )

  var hunt = finder_hunt_at(seen)
  _ = hunt.go_on_from(2)
  expect hunt.get_lost(finder_sky(), at_eight()) == :backed_up and sought(hunt) == "Gate"
  hunt.advance()
  expect hunt.get_lost(finder_sky(), at_eight()) == change
  expect sought(hunt) == view and changes_at_side(hunt)
}

// Once she's under way, a bright star comes out beside the target.
test "backing up to the finder comes before a fresh start, however easy that would be" {
  sky = Sky(finder_sky().listed + [star_at(54.1, 0.4, 1.0, "Easy")], [])
  var hunt = finder_hunt_at(2)
  expect hunt.get_lost(sky, at_eight()) == :backed_up and sought(hunt) == "[Gate]"

  var stranded = finder_hunt_at(2)
  clouds = [cloud_at(60.0, 0.0, 0.1), cloud_at(55.2, 0.0, 0.1)]
  expect stranded.adapt(sky, at_eight(clouds)) == :started_over
  expect views(stranded.chain) == "[Easy] Easy Goal"
}

test "a cloud on the eyepiece's only way on backs her up to the finder" {
  var hunt = finder_hunt_at(2)
  expect hunt.adapt(finder_sky(), at_eight([cloud_at(54.85, 0.2, 0.1)])) == :backed_up
  expect sought(hunt) == "[Gate]" and hunt.retreat is not none and changes_at_side(hunt)
}

test "she can back up to a finder view that the chain has dropped" {
  var hunt = finder_hunt_at(3)
  _ = hunt.get_lost(finder_sky(), at_eight())
  for _ in 0..2 { hunt.advance() }
  over_gate = at_eight([cloud_at(55.2, 0.0, 0.1)])
  expect hunt.adapt(finder_sky(), over_gate) == :unchanged and views(hunt.chain) == "Step Goal"
  expect hunt.get_lost(finder_sky(), over_gate) == :backed_up
  expect sought(hunt) == "[Lead]" and changes_at_side(hunt)
}

test "being lost in the finder bars a quarter of the finder's field to it" {
  var hunt = finder_hunt_at(1)
  expect hunt.get_lost(finder_sky(), at_eight()) == :backed_up and changes_at_side(hunt)

  // Side is 1.75 degrees from Gate, which is under a quarter of this field.
  wider = Scope { ..with_finder, finder: Optics { ..common_finder, field: 7.1 } }
  var barred = finder_hunt_at(1)
  expect barred.get_lost(finder_sky(), january_at("20:00", wider)) fails Obstacle.no_chain
}

test "being lost in the finder bars a quarter of the eyepiece's field to the eyepiece" {
  var hunt = Hunt.start(finder_sky(), at_eight(), sinker())
  expect (copy hunt).get_lost(finder_sky(), at_eight()) fails Obstacle.no_chain

  sky = Sky(finder_sky().listed + [star_at(326.0, 20.3, 2.5, "Twin")], [])
  expect hunt.get_lost(sky, at_eight()) == :started_over and views(hunt.chain) == "Twin Sinker"
}

test "turning the finder off drops its views, and ends a hunt that needs them" {
  off = at_eight().without_finder()
  for step in 0..=2 {
    var hunt = finder_hunt_at(step)
    expect hunt.adapt(finder_sky(), off) fails Obstacle.no_chain
  }

  var hunt = finder_hunt_at(3)
  expect hunt.adapt(finder_sky(), off) == :unchanged
  expect views(hunt.chain) == "Gate Goal" and hunt.step == 1
}

test "turning the finder on keeps a chain that's still good" {
  var hunt = Hunt.start(finder_sky(), at_eight().without_finder(), sinker())
  expect hunt.adapt(finder_sky(), at_eight()) == :unchanged and views(hunt.chain) == "West Sinker"
}

// A star every 0.4 degrees leads west from Lead.
test "lost on an eyepiece-only chain, she starts again in the finder only if there's far to go" {
  stars = List.filled_by(25, i => star_at(60.0 - 0.4 * F64(i), 0.0, if i == 0 { 2.0 } else { 7.0 }))
  sky = Sky(stars, [])
  var hunt = hunt_after(2, sky, at_eight().without_finder(), target_at(50.2, 0.0))
  var early = copy hunt
  expect early.get_lost(sky, at_eight()) == :started_over
  expect early.chain.hops[0].instrument == :finder

  while not hunt.is_at_target() { hunt.advance() }
  expect hunt.get_lost(sky, at_eight()) == :backed_up
  expect hunt.chain.hops.all(hop => hop.instrument == :eyepiece)
}
