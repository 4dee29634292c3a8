// Tonight's list of targets: when each is planned for, or why it isn't.
import /site/src/sky/bodies { Target }
import /site/src/sky/earth { Minute }
import /site/src/sky/night { Night, Span }
import /site/src/sky/sky { Sky }
import ./prospect { Prospect }
import ./schedule { Stay, arrange }

pub type Status = planned(at: Minute) | no_time | no_chain | has_set | never_up | found

pub data Entry { prospect: Prospect, status: Status }

// The planned targets come first, in order. `waits` says how long some are put off for.
pub fn itinerary(
  prospects: [Prospect],
  time: Span,
  stay: Stay,
  found: [Text],
  waits: Map<Text, Minute>,
) -> List<Entry> {
  chances = prospects.map(prospect => {
    name = prospect.target.name
    is_wanted = may_have_chain(prospect, time) and not found.has(name)
    if is_wanted { after(prospect.spans, waits.get(name) else time.from) } else { [] }
  })

  var entries =
    prospects.map(prospect => Entry { prospect, status: unplanned(prospect, time, found) })
  for visit in arrange(chances, time, stay) { entries[visit.target].status = :planned(visit.from) }
  entries.sorted_by(entry => rank(entry.status))
}

fn may_have_chain(prospect: Prospect, time: Span) -> Bool {
  prospect.last_chain is some(minute) and minute >= time.from
}

fn after(spans: [Span], minute: Minute) -> List<Span> {
  spans.map(span => Span { ..span, from: max(span.from, minute) })
}

fn unplanned(prospect: Prospect, time: Span, found: [Text]) -> Status {
  if found.has(prospect.target.name) { return :found }
  last = prospect.spans.last() else return :never_up
  if last.to <= time.from { return :has_set }
  if may_have_chain(prospect, time) { :no_time } else { :no_chain }
}

fn rank(status: Status) -> (Int, Minute) {
  match status {
    :planned(at) => (0, at)
    :no_time => (1, 0)
    :no_chain => (2, 0)
    :has_set => (3, 0)
    :never_up => (4, 0)
    :found => (5, 0)
  }
}

// The targets to try at this minute, best first. One that there's no time to linger on may still be
// worth a glimpse.
pub fn candidates(entries: [Entry]) -> List<Target> {
  entries
    .filter(entry => entry.status is :planned(_) | :no_time)
    .map(entry => entry.prospect.target)
}

// A first list for someone who hasn't chosen: the brightest targets that get well up tonight.
pub fn suggestions(sky: Sky, night: Night) -> List<Text> {
  var high = sky.targets.filter(target => night.peak_altitude(target.at) > 35.0)
  high.sort_by(target => target.magnitude else 99.0)
  high.truncate(8)
  high.map(target => target.name)
}
