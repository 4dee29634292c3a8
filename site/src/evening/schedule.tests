fn up(from: Minute, to: Minute) -> Span { Span { from, to } }

// Each target rises and sets once, and has a chain of this many views all the while.
fn arranged(times_up: [Span], time: Span, stay: Stay, views: Size) -> List<Span?> {
  arrange(times_up.map(span => span.to), time, (target, from) => {
    minutes_left = times_up[target].to - from
    if from < times_up[target].from or minutes_left < views { return none }
    stay_length(stay, views, minutes_left)
  })
}

test stay_length {
  30, 9, 100    => 30
  5, 9, 100     => 9
  120, 144, 300 => 144
  30, 2, 23     => 23
}

test "the target that sets first goes first, and one that rises late waits" {
  expect arranged([up(0, 300), up(95, 300), up(0, 25), up(0, 15), up(0, 16)], up(0, 300), 20, 2)
    == [some(up(25, 45)), some(up(95, 115)), some(up(15, 25)), some(up(0, 15)), none]
}

test "a stay isn't put off or cut short to make room for another target" {
  expect arranged([up(0, 300), up(10, 25)], up(0, 300), 30, 2) == [some(up(0, 30)), none]
}

test "after a gap, the first stay goes to the most urgent target that's up" {
  expect arranged([up(10, 300), up(10, 31)], up(0, 300), 30, 2)
    == [some(up(31, 61)), some(up(10, 31))]
}

test "a target that can't be begun yet gives up its turn, and is asked again later" {
  stays = arrange([300, 100], up(0, 300), (target, from) => if target == 0 or from >= 30 {
    20
  } else {
    none
  })

  expect stays == [some(up(0, 20)), some(up(30, 50))]
}

test "there's nothing to arrange with no targets, or no time" {
  expect arranged([], up(0, 300), 20, 2).is_empty()
  expect arranged([up(0, 300)], up(290, 300), 20, 11) == [none]
  expect arrange([300], up(310, 300), (_, _) => 20) == [none]
}

type Early = Int where 0 <= it <= 60

// Tries every way to fill the whole stays from this minute on.
fn most_visits(chances: [Span], from: Minute) -> Int {
  if from + 10 > 60 { return 0 }
  var most = most_visits(chances, from + 10)
  for i, span in chances {
    if span.from > from or span.to < from + 10 { continue }
    most = max(most, 1 + most_visits(chances[..i] + chances[i + 1..], from + 10))
  }

  most
}

test "no order of back-to-back stays reaches more targets, if each rises and sets once" (
  ends: [(Early, Early); 6],
) {
  chances = ends.map(((one, other)) => up(min(one, other), max(one, other)))
  expect arranged(chances, up(0, 60), 10, 1).count(stay => stay is not none)
    >= most_visits(chances, 0)
}
