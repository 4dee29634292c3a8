// Her real outing, the one that she's rehearsing, and the offer of a find. That's "I found …",
// which she's given when passing time takes "Found it" away. Only the functions here can make or
// end it.
import /site/src/sky/sky { Sky }
import ./outing { Outing, Situation }

pub type Outings {
  // Looking ahead in a rehearsal leaves this where it was.
  real: Outing = Outing(),
  rehearsed: Outing = Outing(),
  // Only a real hunt leaves an offer, but it stands in a rehearsal too, as it has to after dawn.
  pub readonly offer: Text? = none,
}

pub fn Outings.new() -> Outings { Outings {} }

pub fn Outings.shown(self, is_rehearsal: Bool) -> read Outing {
  if is_rehearsal { @rehearsed } else { @real }
}

pub fn Outings.has_a_hunt(self) -> Bool { @real.hunt is not none or @rehearsed.hunt is not none }

// A change to the outing that's shown, which leaves any offer standing.
pub fn Outings.change<E>(edit self, is_rehearsal: Bool, step: fn(edit Outing) fails E) fails E {
  if is_rehearsal { step(edit @rehearsed) } else { step(edit @real) }
}

// A change by which she moves on, and so passes up the offer, unless it's refused.
pub fn Outings.carry_on<E>(edit self, is_rehearsal: Bool, step: fn(edit Outing) fails E) fails E {
  @change(is_rehearsal, step)
  @offer = none
}

// Brings the outing that's shown up to date. A rehearsal is forgotten once it's over.
pub fn Outings.keep_up(edit self, is_rehearsal: Bool, sky: Sky, now: Situation) {
  // Passing time never stops her from recording a target that she has reached.
  spec has_time_passed = old @real.hunt?.chain.conditions.minute != now.conditions.minute
  claim if has_time_passed and old @real.reached() is some(reached) {
    @real.reached() == reached or @offer == reached
  }

  // Nothing else is offered, and no offer is taken back.
  claim @offer == old @offer
    or (has_time_passed
      and @offer is not none
      and @offer == old @real.reached()
      and @real.reached() is none)

  if is_rehearsal { return @rehearsed.keep_up(sky, now) }
  @rehearsed = Outing()
  is_later = @real.hunt?.chain.conditions.minute != now.conditions.minute
  was_at = @real.reached()
  @real.keep_up(sky, now)
  if is_later and was_at is some(name) and @real.reached() is none { @offer = name }
}

// Nothing outlasts dusk or dawn but her chance to record a find.
pub fn Outings.pass_twilight(edit self) {
  claim not @has_a_hunt()
  claim @offer == if old @real.reached() is none { old @offer } else { old @real.reached() }

  self = Outings { offer: if @real.reached() is some(name) { name } else { @offer } }
}

// This ends any hunt for the offered target, even a real one that's waiting behind a rehearsal.
pub fn Outings.accept_offer(edit self, is_rehearsal: Bool) {
  name = @offer.take() else return
  @real.hear_of_find(name)
  if is_rehearsal { @rehearsed.hear_of_find(name) }
}
