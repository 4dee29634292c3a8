// Shares out the night among the targets, so that each is visited before it sets.
import /site/src/sky/earth { Minute }
import /site/src/sky/night { Span }

// The minutes that she asks for at each target.
pub type Stay = Int where 5 <= it <= 120, "A stay is from 5 to 120 minutes."

// How long she stays, by a chain of this many views. `minutes_left` is until the target sets, or
// until dawn.
pub fn stay_length(asked: Stay, views: Size, minutes_left: Int) -> Int {
  min(max(Int(asked), views), minutes_left)
}

// Gives each target's stay, if it has one. `length_from` says how long a stay from some minute
// would be, if one could begin then. It may be slow, so it's asked only of the one whose turn it
// is.
pub fn arrange(
  last_chances: [Minute],
  time: Span,
  length_from: fn(Size, Minute) -> Int?,
) -> List<Span?> {
  claim result.size == last_chances.size

  // Each stay can be begun then, and isn't cut short to make room for another.
  claim every target in 0..result.size {
    if result[target] is some(stay) {
      time.has(stay.from)
        and length_from(target, stay.from) is some(minutes)
        and stay.to == stay.from + minutes
    }
  }

  // She's never at two targets at once.
  claim are_apart(result)

  // At whatever minute a target's stay could begin, it has had its turn, or another has a right to
  // that minute.
  claim every target in 0..result.size {
    every from in time.from..time.to {
      if length_from(target, from) is not none { is_served(result, last_chances, target, from) }
    }
  }

  order = by_urgency(last_chances)
  var stays: List<Span?> = List.filled(last_chances.size, none), free_from = time.from
  for from in time.from..time.to {
    invariant stays.size == last_chances.size and are_apart(stays)
    invariant every target in 0..stays.size {
      if stays[target] is some(stay) { stay.from < from and stay.to <= max(free_from, from) }
    }

    invariant free_from <= from
      or any target in 0..stays.size { stays[target] is some(stay) and stay.to == free_from }
    invariant every target in 0..stays.size {
      every earlier in time.from..from {
        if length_from(target, earlier) is not none {
          is_served(stays, last_chances, target, earlier)
        }
      }
    }

    if from < free_from { continue }
    (target, minutes) = whose_turn(order, stays, other => length_from(other, from)) else continue
    free_from = from + minutes
    stays[target] = Span { from, to: free_from }
  }

  stays
}

spec fn are_apart(stays: [Span?]) -> Bool {
  every one in 0..stays.size {
    every other in 0..stays.size {
      if one != other and stays[one] is some(first) and stays[other] is some(second) {
        first.to <= second.from or second.to <= first.from
      }
    }
  }
}

// Whether a target's stay has begun by this minute, or else another's is under way, or begins then
// and is at least as urgent.
spec fn is_served(stays: [Span?], last_chances: [Minute], target: Int, minute: Minute) -> Bool {
  (stays[target] is some(own) and own.from <= minute) or any other in 0..stays.size {
    stays[other] is some(stay)
      and (stay.from < minute < stay.to
        or (stay.from == minute and last_chances[other] <= last_chances[target]))
  }
}

// The first target in `order` that's still waiting and could begin, and the length of its stay.
fn whose_turn(order: [Size], stays: [Span?], length: fn(Size) -> Int?) -> (Size, Int)? {
  proved require every target in order { target < stays.size }
  claim if result is some((target, minutes)) {
    any turn in 0..order.size {
      order[turn] == target
        and stays[target] is none
        and length(target) == minutes
        and every i in 0..turn { stays[order[i]] is not none or length(order[i]) is none }
    }
  } else {
    every target in order { stays[target] is not none or length(target) is none }
  }

  for target in order {
    if stays[target] is none and length(target) is some(minutes) { return (target, minutes) }
  }

  none
}

// The position of each target, beginning with the one whose last chance comes first.
fn by_urgency(last_chances: [Minute]) -> List<Size> {
  claim every target in result { target < last_chances.size }
  claim every target in 0..last_chances.size { result.has(target) }
  claim every later in 0..result.size {
    every earlier in 0..later { last_chances[result[earlier]] <= last_chances[result[later]] }
  }

  positions: List<Size> = List.filled_by(last_chances.size, i => i)
  positions.sorted_by(target => last_chances[target])
}
