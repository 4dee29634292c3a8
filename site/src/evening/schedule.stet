// Shares out the night among the targets, so that each is visited before it sets.
import /site/src/sky/earth { Minute }
import /site/src/sky/night { Span }

pub type Stay = Int where 5 <= it <= 120, "A stay is from 5 to 120 minutes."

// Whether a target is up for the whole of a stay.
pub fn fits(spans: [Span], from: Minute, stay: Stay) -> Bool {
  claim if result {
    every minute in from..from + stay {
      any span in spans { span.has(minute) }
    }
  }

  spans.any(span => span.from <= from and from + stay <= span.to)
}

// Says when each target's stay begins, if it has one. `chances` has the times at which each is up.
// `can_begin` may be slow, so it's asked only of the one whose turn it is.
pub fn arrange(
  chances: [List<Span>],
  time: Span,
  stay: Stay,
  can_begin: fn(Size, Minute) -> Bool,
) -> List<Minute?> {
  claim result.size == chances.size

  // Each target is up from the start of its stay to the end, and can be begun then.
  claim every target in 0..chances.size {
    if result[target] is some(from) {
      time.from <= from <= time.to - stay
        and fits(chances[target], from, stay)
        and can_begin(target, from)
    }
  }

  // She's never at two targets at once.
  claim are_apart(result, stay)

  // At whatever minute a stay would suit a target, it has had its turn, or another's is in the way.
  claim every target in 0..chances.size {
    every from in time.from..=time.to - stay {
      if fits(chances[target], from, stay) and can_begin(target, from) {
        (result[target] is some(at) and at <= from) or is_taken(result, target, from, stay)
      }
    }
  }

  order = by_urgency(chances)
  var begins: List<Minute?> = List.filled(chances.size, none)

  // Stays that follow one another with no gaps waste no time, so they're given out first.
  for from in time.from..=time.to - stay by stay {
    invariant begins.size == chances.size and are_apart(begins, stay)

    turn = whose_turn(
      order,
      begins,
      from,
      stay,
      target => fits(chances[target], from, stay) and can_begin(target, from),
    )
    if turn is some(target) { begins[target] = from }
  }

  // Any time that's still free then goes to a target that's left out or waiting.
  for from in time.from..=time.to - stay {
    invariant begins.size == chances.size and are_apart(begins, stay)
    invariant every target in 0..chances.size {
      every earlier in time.from..from {
        if fits(chances[target], earlier, stay) and can_begin(target, earlier) {
          has_begun(begins[target], earlier) or is_taken(begins, target, earlier, stay)
        }
      }
    }

    turn = whose_turn(
      order,
      begins,
      from,
      stay,
      target => fits(chances[target], from, stay) and can_begin(target, from),
    )
    if turn is some(target) { begins[target] = from }
  }

  begins
}

spec fn are_apart(begins: [Minute?], stay: Stay) -> Bool {
  every one in 0..begins.size {
    every other in 0..begins.size {
      if one != other and begins[one] is some(first) and begins[other] is some(second) {
        first + stay <= second or second + stay <= first
      }
    }
  }
}

// Whether a stay from this minute would overlap that of another target.
spec fn is_taken(begins: [Minute?], target: Int, from: Minute, stay: Stay) -> Bool {
  any other in 0..begins.size {
    other != target and begins[other] is some(at) and from < at + stay and at < from + stay
  }
}

// The first target in `order` that's still waiting, and could have the stay from this minute.
fn whose_turn(
  order: [Size],
  begins: [Minute?],
  from: Minute,
  stay: Stay,
  suits: fn(Size) -> Bool,
) -> Size? {
  proved require every target in order { target < begins.size }
  proved require every target in 0..begins.size { order.has(target) }
  claim if result is some(target) {
    target < begins.size
      and suits(target)
      and not has_begun(begins[target], from)
      and not is_taken(begins, target, from, stay)
  } else {
    every target in 0..begins.size {
      not suits(target) or has_begun(begins[target], from) or is_taken(begins, target, from, stay)
    }
  }

  in_the_way = order.filter(other => begins[other] is some(at) and (at - from).abs() < stay)
  order.first_where(target => {
    not has_begun(begins[target], from)
      and in_the_way.all(other => other == target)
      and suits(target)
  })
}

fn has_begun(begins: Minute?, minute: Minute) -> Bool { begins is some(at) and at <= minute }

// The position of each target, beginning with the one that sets first.
fn by_urgency(chances: [List<Span>]) -> List<Size> {
  claim every target in result { target < chances.size }
  claim every target in 0..chances.size { result.has(target) }

  positions: List<Size> = List.filled_by(chances.size, i => i)
  positions.sorted_by(target => last_chance(chances[target]))
}

fn last_chance(spans: [Span]) -> Minute { spans.last()?.to else 0 }
