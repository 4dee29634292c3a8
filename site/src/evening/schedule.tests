fn up(from: Minute, to: Minute) -> List<Span> { [Span { from, to }] }

test "the target that sets first goes first, and one that rises late waits" {
  begins = arrange(
    [up(0, 300), up(95, 300), up(0, 25), up(0, 15)],
    Span { from: 0, to: 300 },
    20,
    (_, _) => true,
  )
  expect begins == [some(20), some(95), some(0), none]
}

test "a target that can't be begun yet gives up its turn, and is asked again later" {
  begins = arrange(
    [up(0, 300), up(0, 100)],
    Span { from: 0, to: 300 },
    20,
    (target, from) => target == 0 or from >= 30,
  )
  expect begins == [some(0), some(30)]
}

test "there's nothing to arrange with no targets, or no time" {
  expect arrange([], Span { from: 0, to: 300 }, 20, (_, _) => true).is_empty()
  expect arrange([up(0, 300)], Span { from: 290, to: 300 }, 20, (_, _) => true) == [none]
  expect arrange([up(0, 300)], Span { from: 310, to: 300 }, 20, (_, _) => true) == [none]
}

type Early = Int where 0 <= it <= 60

// Tries every way to fill the stays from this minute on.
fn most_visits(chances: [List<Span>], from: Minute) -> Int {
  if from + 10 > 60 { return 0 }
  var most = most_visits(chances, from + 10)
  for i, spans in chances {
    if spans[0].from > from or spans[0].to < from + 10 { continue }
    most = max(most, 1 + most_visits(chances[..i] + chances[i + 1..], from + 10))
  }

  most
}

test "no order of back-to-back stays reaches more targets, if each rises and sets once" (
  ends: [(Early, Early); 6],
) {
  chances = ends.map(((one, other)) => up(min(one, other), max(one, other)))
  expect arrange(chances, Span { from: 0, to: 60 }, 10, (_, _) => true).count(at => at is not none)
    >= most_visits(chances, 0)
}
