// Tonight's targets in order, each with a bar for the time that it's up.
import icons { Icon }
import /site/src/evening/itinerary { Entry, Status }
import /site/src/sky/bodies { Target }
import /site/src/sky/earth { Minute }
import /site/src/sky/night { Span }
import /site/src/state/clock { time_text }
import /site/src/state/session
import /site/src/state/settings
import /site/src/state/targets

pub view Plan() {
  if session.entries.is_empty() {
    <p class="empty">"Your list is empty. Choose something under Targets."</p>
    return
  }

  <div class="axis" aria-hidden="true">
    <span>"Dusk {time_text(clock.night.span.from)} "</span>
    <span>"Dawn {time_text(clock.night.span.to)}"</span>
  </div>
  <ol class="plan" aria-label="Tonight's plan" tabindex="-1">
    for entry in session.entries key entry.prospect.target.name { <Row entry={entry}/> }
  </ol>
  if session.entries.any(entry => entry.status is :not_sure | :no_chain) {
    <p class="advice">
      "A wider field or a fainter limit, under Setup, gives a chain more stars to use."
    </p>
  }
}

view Row(entry: Entry) {
  target = entry.prospect.target
  is_open = entry.status is :planned(_, _) | :no_time | :not_sure | :no_chain

  <li class.unplanned={entry.status is not :planned(_, _)}>
    <div>
      <span class="when">{when(entry.status)}</span>
      if entry.status is :planned(_, minutes) and minutes != settings.stay {
        <small>" {minutes.with_noun("minute", "minutes")}"</small>
      }
    </div>
    <div class="what"><strong>"{target.name} "</strong><small>{describe(target)}</small></div>
    <div class="up">
      <Bar entry={entry}/><small>{comings_and_goings(entry.prospect.spans)}</small>
    </div>
    if entry.status is :found {
      <button
        class="ghost small"
        aria-label="Hunt {target.name} again"
        on.click={targets.unmark(target.name)}
      >
        <Icon name={icons.rotate_ccw}/>"Again"
      </button>
    } else {
      <button
        class="small"
        aria-label="Hop to {target.name}"
        disabled={not is_open or not session.conditions.is_up(target.at)}
        on.click={session.begin(target)}
      >
        "Hop"
      </button>
    }
  </li>
}

view Bar(entry: Entry) {
  <div class="bar" aria-hidden="true">
    for span in entry.prospect.spans key span.from {
      <i class="span" style.left="{share(span.from)}%" style.right="{100.0 - share(span.to)}%"></i>
    }
    if entry.status is :planned(at, minutes) {
      <i class="stay" style.left="{share(at)}%" style.right="{100.0 - share(at + minutes)}%"></i>
    }
    <i class="now" style.left="{share(clock.now)}%"></i>
  </div>
}

// How far through the night a minute is, in percent.
fn share(minute: Minute) -> F64 {
  night = clock.night.span
  100.0 * F64(minute - night.from) / F64(night.to - night.from)
}

fn when(status: Status) -> Text {
  match status {
    :planned(at, _) => time_text(at)
    :no_time => "No time"
    :not_sure => "Not sure"
    :no_chain => "No chain"
    :has_set => "Has set"
    :never_up => "Hidden"
    :found => "Found"
  }
}

fn describe(target: Target) -> Text {
  magnitude = target.magnitude else return target.kind.label
  "{target.kind.label}, mag {magnitude.to_fixed(1)}"
}

// The next time that a target is up, or else the last.
fn comings_and_goings(spans: [Span]) -> Text {
  if clock.night.darkness is :midnight_sun { return "The sky is too bright" }
  last = spans.last() else return "Below your horizon all night"
  span = spans.first_where(span => clock.now < span.to) else last
  if span.to <= clock.now { return "Set at {time_text(span.to)}" }
  (rises, sets) = (span.from > clock.now, span.to < clock.night.span.to)
  if rises and sets { return "Up {time_text(span.from)} to {time_text(span.to)}" }
  if rises { return "Rises {time_text(span.from)}" }
  if sets { "Sets {time_text(span.to)}" } else { "Up until dawn" }
}
