import /site/src/samples {
  clear_night, cloud_at, equator, hunt_after, hunt_at, midnight, names, scope_with, smudge, star_at,
  target_at, two_ways,
}
import /site/src/sky/horizon { Horizon }
import /site/src/sky/sphere { toward }
import ./conditions { Cloud, Scope }

fn sought(hunt: Hunt) -> Text { names(hunt.chain)[hunt.step] }

test "lost on the way, she backs up one view and goes on by another" {
  var hunt = hunt_at(2)
  expect hunt.get_lost(two_ways(), clear_night()) == :backed_up
  expect sought(hunt) == "Fork" and hunt.retreat is not none
  expect names(hunt.chain) == ["Alpha", "Fork", "Near", "Far", "Smudge"]
  hunt.advance()
  expect sought(hunt) == "Near" and hunt.retreat is none
}

test "lost on the last hop, she backs up and comes at the target from another view" {
  var hunt = hunt_at(3)
  expect hunt.get_lost(two_ways(), clear_night()) == :backed_up
  expect sought(hunt) == "South"
  expect names(hunt.chain) == ["Alpha", "Fork", "South", "Far", "Smudge"]
}

test "lost again, she keeps away from both places" {
  var hunt = hunt_at(2)
  _ = hunt.get_lost(two_ways(), clear_night())
  hunt.advance()
  expect hunt.get_lost(two_ways(), clear_night()) == :backed_up
  expect names(hunt.chain) == ["Alpha", "Fork", "North", "Corner", "Smudge"]
}

test "she backs up past a view that a cloud has hidden since" {
  var hunt = hunt_at(3)
  expect hunt.get_lost(two_ways(), clear_night(0, [cloud_at(3.2, -0.3, 0.3)])) == :backed_up
  expect sought(hunt) == "Fork" and hunt.retreat == smudge().at
}

test "with no other first star, being lost at the start ends the hunt" {
  var hunt = hunt_at(0)
  expect hunt.get_lost(two_ways(), clear_night()) fails Obstacle.no_chain
}

test "a cloud ahead changes the route, and leaves her on the same hop" {
  var hunt = hunt_at(1)
  expect hunt.adapt(two_ways(), clear_night(0, [cloud_at(3.2, -0.3, 0.3)])) == :rerouted
  expect sought(hunt) == "Fork" and hunt.retreat is none
  expect names(hunt.chain) == ["Alpha", "Fork", "North", "Corner", "Smudge"]
}

test "a cloud on the view that she's looking for backs her up" {
  var hunt = hunt_at(2)
  expect hunt.adapt(two_ways(), clear_night(0, [cloud_at(3.2, -0.3, 0.3)])) == :backed_up
  expect sought(hunt) == "Fork" and hunt.retreat is not none
}

test "a cloud on the view that she's backing up to leaves her coming from the same place" {
  var hunt = hunt_at(3)
  _ = hunt.get_lost(two_ways(), clear_night())
  expect hunt.adapt(two_ways(), clear_night(0, [cloud_at(3.2, -0.3, 0.3)])) == :backed_up
  expect sought(hunt) == "Fork" and hunt.retreat == smudge().at
}

test "a cloud on the target ends the hunt" {
  var hunt = hunt_at(1)
  expect hunt.adapt(two_ways(), clear_night(0, [cloud_at(4.8, 0.0, 0.3)])) fails Obstacle.clouded
}

test "a view that sets behind her is dropped, and she carries on" {
  var hunt = hunt_at(2)
  expect hunt.adapt(two_ways(), clear_night(321)) == :unchanged
  expect sought(hunt) == "South" and names(hunt.chain) == ["Fork", "South", "Smudge"]
}

test "stepping back to a first view that's too faint to aim at backs her up to it" {
  var hunt = hunt_at(2)
  _ = hunt.adapt(two_ways(), clear_night(321))
  hunt.go_to_previous_step()
  expect sought(hunt) == "Fork" and hunt.retreat == toward(3.2, -0.3)
  expect hunt.adapt(two_ways(), clear_night(321)) == :unchanged
}

test "a chain begins at a star that's within her own limit for the first" {
  expect sought(Hunt.start(two_ways(), clear_night(naked_eye: 2.0), smudge())) == "Alpha"
  expect sought(Hunt.start(two_ways(), clear_night(naked_eye: 4.0), smudge())) == "South"
  expect Hunt.start(two_ways(), clear_night(naked_eye: 1.9), smudge()) fails Obstacle.no_chain
}

test "a brighter limit for the first star starts her again, unless she's past it" {
  var hunt = Hunt.start(two_ways(), clear_night(naked_eye: 4.0), smudge())
  var past_it = copy hunt
  expect hunt.adapt(two_ways(), clear_night()) == :started_over and sought(hunt) == "Alpha"

  past_it.advance()
  expect past_it.adapt(two_ways(), clear_night()) == :unchanged
  past_it.go_to_previous_step()
  expect sought(past_it) == "South" and past_it.retreat == smudge().at
}

// This chain runs west, so its target sets first, after 318 minutes. It has four views.
fn westward_at(step: Size) -> (Sky, Hunt) {
  stars = List.filled_by(6, i => star_at(4.4 - 0.8 * F64(i), 0.0, if i == 0 { 2.0 } else { 6.0 }))
  sky = Sky(stars, [])
  (sky, hunt_after(step, sky, clear_night(), target_at(-0.4, 0.0)))
}

test "a chain is kept only while there's a minute for each view that's left" {
  (step, last_minute) = each((0, 313), (1, 314), (3, 316))
  var (sky, hunt) = westward_at(step)
  expect hunt.chain.hops.size == 4
  expect hunt.adapt(sky, clear_night(last_minute)) == :unchanged
  expect hunt.adapt(sky, clear_night(last_minute + 1)) fails Obstacle.sets_too_soon
}

test "a step can't be taken back when there's no time to take it again" {
  var (sky, hunt) = westward_at(3)
  _ = hunt.adapt(sky, clear_night(315))
  hunt.go_to_previous_step()
  expect hunt.step == 2 and not hunt.can_go_to_previous_step()
  hunt.go_to_previous_step()
  expect hunt.step == 2
}

test "from any step, she goes on from any view as if she had seen each one up to it" {
  (step, position) = (each(0..4), each(0..3))
  var hunt = hunt_at(step)
  expect hunt.go_on_from(position) == (step != position + 1)
  expect (hunt.chain, hunt.step, hunt.retreat) == (hunt_at(0).chain, position + 1, none)
}

test "going on from a view ends her backing up, even if she still looks for the same one" {
  position = each(0..4)
  var hunt = hunt_at(2)
  _ = hunt.get_lost(two_ways(), clear_night())
  expect hunt.go_on_from(position) and hunt.step == position + 1 and hunt.retreat is none
  expect hunt.avoided.size == 1
}

test "she's backed up past a view that she jumped over, but not one that she has had before" {
  (seen, backs_up_to) = each((0, "Alpha"), (1, "Alpha"), (2, "Fork"))
  var hunt = hunt_at(seen)
  for position in [0, 2] { _ = hunt.go_on_from(position) }
  expect hunt.get_lost(two_ways(), clear_night()) == :backed_up and sought(hunt) == "South"
  expect hunt.get_lost(two_ways(), clear_night()) == :backed_up and sought(hunt) == backs_up_to
}

test "if she jumped over every view that's left to back up to, she starts again" {
  var hunt = hunt_at(0)
  _ = hunt.go_on_from(2)
  expect hunt.adapt(two_ways(), clear_night(0, [cloud_at(3.2, -0.3, 0.3)])) == :started_over
  expect sought(hunt) == "Alpha" and hunt.retreat is none
}

test "stepping back goes through a view that she jumped over, but doesn't back her up to it" {
  var hunt = hunt_at(0)
  _ = hunt.go_on_from(2)
  _ = hunt.adapt(two_ways(), clear_night(321))
  hunt.go_to_previous_step()
  expect names(hunt.chain) == ["Fork", "South", "Smudge"] and sought(hunt) == "South"
  expect not hunt.can_go_to_previous_step()
}

test "no step leaves from the target's own view" {
  var hunt = hunt_at(1)
  expect not hunt.go_on_from(each(3, 4)) and hunt == hunt_at(1)
}

test "she can't go on from a view that's further back than there's time for" {
  var (sky, hunt) = westward_at(3)
  _ = hunt.adapt(sky, clear_night(315))
  expect not hunt.go_on_from(0) and hunt.step == 3
  expect hunt.go_on_from(1) and hunt.step == 2
  expect hunt.adapt(sky, clear_night(315)) == :unchanged
}

test "a brighter limit takes faint stars out of a pattern, and keeps the chain" {
  var hunt = hunt_at(1)
  expect hunt.chain.hops[0].companions.size == 2
  expect hunt.adapt(two_ways(), clear_night(limit: 5.5)) == :unchanged
  expect hunt.chain.hops[0].companions.size == 1 and sought(hunt) == "Fork"
}

type Event = next | back | lost | cloud(ahead: u8) | wait(minutes: u8) | dimmer

const invented = Sky.invented(1)

test "whatever happens, she's only sent back to a view that she knew, and never where she was lost" (
  events: List<Event>,
  choice: u8,
) {
  set_time_limit(5m)
  var minute = midnight(), limit = 10.0, clouds = List<Cloud>()
  var conditions = Conditions(equator, Horizon.level(10), scope_with(limit: limit), minute)
  high = invented.targets.filter(target => conditions.frame.altitude(target.at) > 30.0)
  var hunt = Hunt.start(invented, conditions, high[choice % high.size])
  for event in events {
    before = copy hunt
    match event {
      :next => hunt.advance()
      :back => hunt.go_to_previous_step()
      :lost => {}
      :cloud(ahead) => {
        center = hunt.chain.hops[ahead % hunt.chain.hops.size].center()
        clouds.push(Cloud { center, radius: 1.0, until: minute + 15 })
      }
      :wait(minutes) => minute += minutes
      :dimmer => limit = max(limit - 0.5, 6.0)
    }

    conditions = Conditions(equator, Horizon.level(10), scope_with(limit: limit), minute, clouds)
    change = (if event == :lost {
      hunt.get_lost(invented, conditions)
    } else {
      hunt.adapt(invented, conditions)
    }) catch _ {
      return
    }

    expect_sensible(before, hunt, change)
  }
}

fn expect_sensible(before: Hunt, after: Hunt, change: Change) {
  aim = after.chain.hops[after.step].aim
  match change {
    :unchanged => return
    :rerouted => expect aim == before.chain.hops[before.step].aim
    :backed_up => expect before.chain.hops[..before.step].any(hop => hop.aim == aim)
    :started_over => expect after.step == 0 and after.chain.hops[0].figure()[0].magnitude <= 3.0
  }

  for hop in after.chain.hops[after.step + 1..] {
    if hop.key_star() is none { continue }
    expect after.avoided.all(loss => loss.at.degrees_to(hop.center()) > 0.6)
  }
}
