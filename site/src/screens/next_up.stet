// The one thing to do next, which is usually to start on the first target of the plan.
import icons { Icon }
import /site/src/evening/itinerary { is_over }
import /site/src/state/clock { time_text }
import /site/src/state/screen
import /site/src/state/session

pub view NextUp() {
  <div class="next-up">
    if session.outing.hunt is some(hunt) {
      <button class="primary" on.click={screen.open_guide()}>
        <Icon name={icons.telescope}/>"Carry on to {hunt.chain.target.name}"
      </button>
    } else if session.upcoming?.chain.target is some(target) {
      <button class="primary" on.click={session.begin(target)}>
        <Icon name={icons.telescope}/>"Start with {target.name}"
      </button>
    } else if session.next_planned is some((target, at)) {
      <p>"Nothing is within reach now. {target.name} is next, at {time_text(at)}."</p>
      if clock.is_rehearsal {
        <button class="primary" on.click={clock.rehearse_at(at)}>
          "Skip ahead to {time_text(at)}"
        </button>
      }
    } else {
      <p>{why_nothing()}</p>
    }
  </div>
}

fn why_nothing() -> Str {
  if clock.night.darkness is :midnight_sun { return "It doesn't get dark here tonight." }
  if session.entries.is_empty() { return "There's nothing to hop to yet." }
  if session.entries.all(entry => entry.status is :found) {
    return "You've found everything on your list."
  }

  if is_over(session.entries) { return "Nothing else on your list is within reach tonight." }
  "Nothing else is planned, but Hop may still reach what's left."
}
