// Shares out the night among the targets, so that each is visited before it sets.
import /site/src/sky/earth { Minute }
import /site/src/sky/night { Span }

pub type Stay = Int where 5 <= it <= 120, "A stay is from 5 to 120 minutes."

// `target` is a position in the list that was given.
pub data Visit { target: Size, from: Minute }

// Whether a target is up for the whole of a stay.
pub fn fits(spans: [Span], from: Minute, stay: Stay) -> Bool {
  claim if result {
    every minute in from..from + stay {
      any span in spans { span.has(minute) }
    }
  }

  spans.any(span => span.from <= from and from + stay <= span.to)
}

// `chances` has the times at which each target is up. The time is cut into stays, and each goes to
// the target that will set first. `can_begin` may be slow, so it's asked only of the one whose turn
// it is.
pub fn arrange(
  chances: [List<Span>],
  time: Span,
  stay: Stay,
  can_begin: fn(Size, Minute) -> Bool,
) -> List<Visit> {
  // Each target is up from the start of its visit to the end, and can be begun then.
  claim every visit in result {
    visit.target < chances.size
      and visit.from >= time.from
      and visit.from + stay <= time.to
      and fits(chances[visit.target], visit.from, stay)
      and can_begin(visit.target, visit.from)
  }

  // She's never at two targets at once, or at one target twice.
  claim every later in 0..result.size {
    every earlier in 0..later {
      result[earlier].from + stay <= result[later].from
        and result[earlier].target != result[later].target
    }
  }

  // A target is left out only if every stay that would suit it has gone to another.
  claim every target in 0..chances.size {
    every from in starts(time, stay) {
      if fits(chances[target], from, stay) and can_begin(target, from) {
        any visit in result { visit.target == target or visit.from == from }
      }
    }
  }

  // At whatever minute a stay would suit a target, it has had its turn, or another's is in the way.
  claim every target in 0..chances.size {
    every from in time.from..=time.to - stay {
      if fits(chances[target], from, stay) and can_begin(target, from) {
        any visit in result {
          if visit.target == target { visit.from <= from } else { (visit.from - from).abs() < stay }
        }
      }
    }
  }

  order = by_urgency(chances)
  var visits = List<Visit>()
  for done, from in starts(time, stay) {
    invariant every visit in visits { visit.from + stay <= time.from + done * stay }
    invariant every target in 0..chances.size {
      every earlier in 0..done {
        start = starts(time, stay)[earlier]
        if fits(chances[target], start, stay) and can_begin(target, start) {
          any visit in visits { visit.target == target or visit.from == start }
        }
      }
    }

    next = order.first_where(
      target => is_waiting(chances, visits, target, from, stay) and can_begin(target, from)
    )
    if next is some(target) { visits.push(Visit { target, from }) }
  }

  visits
}

// When each of the stays begins, if they follow one another with no gaps.
fn starts(time: Span, stay: Stay) -> List<Minute> {
  claim every i in 0..result.size { result[i] == time.from + i * stay }
  claim result.size == max(time.to - time.from, 0) / stay

  List.filled_by(max(time.to - time.from, 0) / stay, i => time.from + i * stay)
}

// The position of each target, beginning with the one that sets first.
fn by_urgency(chances: [List<Span>]) -> List<Size> {
  claim every target in result { target < chances.size }
  claim every target in 0..chances.size { result.has(target) }

  positions: List<Size> = List.filled_by(chances.size, i => i)
  positions.sorted_by(target => last_chance(chances[target]))
}

fn is_waiting(
  chances: [List<Span>],
  visits: [Visit],
  target: Size,
  from: Minute,
  stay: Stay,
) -> Bool {
  fits(chances[target], from, stay) and not visits.any(visit => visit.target == target)
}

fn last_chance(spans: [Span]) -> Minute { spans.last()?.to else 0 }
