import /site/src/samples {
  clear_night, finder_sky, goal, january_at, names, smudge, target_at, two_ways,
}
import /site/src/sky/sphere { toward }

// The Wisp is beside Alpha, so it can be reached when the Smudge can't.
fn after(minutes: Int) -> Situation {
  Situation {
    conditions: clear_night(minutes),
    candidates: [smudge(), target_at(-0.4, 0.0, "Wisp")],
    dawn: clear_night(400).minute,
  }
}

fn under_way(steps: Size) -> Outing {
  var outing = Outing()
  outing.begin(two_ways(), after(0), smudge())
  for _ in 0..steps { outing.advance() }
  outing
}

fn hunted(outing: Outing) -> Text { outing.hunt?.chain.target.name else "nothing" }

test "a cloud on the target moves her on to the next, until it has passed" {
  var outing = under_way(3)
  outing.meet_cloud(two_ways(), after(0))
  expect outing.news == "A cloud covers Smudge. On to Wisp."
  expect outing.waits(after(0).candidates).values() == [clear_night(15).minute]
  expect outing.next_hunt(two_ways(), after(14))?.chain.target.name == "Wisp"
  expect outing.next_hunt(two_ways(), after(15))?.chain.target.name == "Smudge"
}

test "skipping every target leaves no hunt, rather than going round in a circle" {
  var outing = under_way(0)
  outing.skip(two_ways(), after(0))
  expect hunted(outing) == "Wisp"
  outing.skip(two_ways(), after(1))
  expect hunted(outing) == "nothing" and outing.news == "Wisp is put off for 30 minutes."
  expect outing.next_hunt(two_ways(), after(30))?.chain.target.name == "Smudge"
}

test "being lost again and again ends with another target" {
  var outing = under_way(2)
  outing.get_lost(two_ways(), after(0))
  expect outing.news == "No harm done. Back up, and we'll take another way."
  outing.get_lost(two_ways(), after(0))
  outing.get_lost(two_ways(), after(0))
  expect outing.news == "There's no other way to Smudge just now. On to Wisp."
}

test "going on from a view clears the news, unless she already had that view" {
  var outing = under_way(1)
  outing.add_cloud(two_ways(), after(0), toward(3.2, -0.3), 0.3)
  before = copy outing
  outing.go_on_from(0)
  expect outing == before and outing.news.starts_with("Cloud noted.")
  outing.go_on_from(3)
  expect outing.hunt?.step == 4 and outing.news == "" and outing.finished is none
}

test "a second cloud nearby is taken to be three times as wide" {
  var outing = under_way(2)
  outing.add_cloud(two_ways(), after(0), toward(3.2, -2.0), 0.5)
  outing.meet_cloud(two_ways(), after(0))
  expect outing.clouds.map(cloud => cloud.radius) == [0.5, 3.0]
}

test "when everything has set, she's told why" {
  var outing = under_way(1)
  outing.keep_up(two_ways(), after(345))
  expect hunted(outing) == "nothing" and outing.news == "Smudge is below your horizon."
}

test "picking a target that can't be reached leaves the hunt alone" {
  var outing = under_way(2)
  expect outing.begin(two_ways(), after(0), target_at(30.0, 0.0)) fails Obstacle.no_chain
  expect outing.hunt?.step == 2
}

test "winding the clock back undoes the clouds and the skips that came later" {
  var outing = under_way(0)
  outing.add_cloud(two_ways(), after(60), toward(20.0, 0.0), 1.0)
  outing.skip(two_ways(), after(60))
  outing.keep_up(two_ways(), after(60))
  expect outing.clouds.size == 1 and outing.waits([]).size == 1
  outing.keep_up(two_ways(), after(59))
  expect outing.clouds.is_empty() and outing.waits([]).is_empty()
}

test "being lost goes by the sky as it is now, and not as it was when the chain was made" {
  var outing = under_way(2)
  outing.get_lost(two_ways(), after(321))
  expect outing.hunt?.chain.conditions.minute == after(321).conditions.minute
  expect names((outing.hunt else panic("no hunt")).chain) == ["Fork", "Near", "Far", "Smudge"]
}

test "a target that she's lost on is put off, until she picks it herself" {
  var outing = under_way(0)
  outing.get_lost(two_ways(), after(0))
  expect outing.waits([]).get("Smudge") == clear_night(30).minute
  outing.begin(two_ways(), after(1), smudge())
  expect hunted(outing) == "Smudge" and outing.waits([]).is_empty()
}

test "a cloud covers the field of the view that she's looking for" {
  (steps, radius, news) = each(
    (1, 3.0, "A cloud covers Goal."),
    (2, 0.5, "Cloud noted. Back up, and we'll take another way."),
  )
  now = Situation {
    conditions: january_at("20:00"),
    candidates: [],
    dawn: january_at("06:28").minute,
  }

  var outing = Outing()
  outing.begin(finder_sky(), now, goal())
  for _ in 0..steps { outing.advance() }
  outing.meet_cloud(finder_sky(), now)
  expect outing.clouds.map(cloud => cloud.radius) == [radius] and outing.news == news
}
