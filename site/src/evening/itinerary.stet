// Tonight's list of targets: when each is planned for, or why it isn't.
import /site/src/hopping/conditions { Cloud, Conditions, Scope }
import /site/src/hopping/route { plan }
import /site/src/sky/bodies { Target }
import /site/src/sky/earth { Minute }
import /site/src/sky/horizon { Horizon }
import /site/src/sky/night { Night, Span }
import /site/src/sky/sky { Sky }
import ./prospect { Prospect }
import ./schedule { Stay, arrange }

// What a night holds for each target on her list, and the settings that this was worked out for.
pub type Outlook {
  night: Night,
  horizon: Horizon,
  scope: Scope,
  pub readonly prospects: List<Prospect>,
}
  claim every prospect in @prospects {
    @night.is_up_during(prospect.spans, prospect.target.at, @horizon)
  }

pub fn Outlook.new(
  sky: Sky,
  night: Night,
  horizon: Horizon,
  scope: Scope,
  targets: [Target],
) -> Outlook {
  prospects = targets.map(target => Prospect(sky, night, horizon, scope, target))
  Outlook { night, horizon, scope, prospects }
}

// How the evening has gone so far. `waits` says until when some targets are put off.
pub data Progress {
  now: Minute,
  clouds: List<Cloud> = [],
  found: List<Text> = [],
  waits: Map<Text, Minute> = Map(),
}

// It's `not_sure` if the search gave up, and `no_chain` if the target is cut off.
pub type Status = planned(at: Minute) | no_time | not_sure | no_chain | has_set | never_up | found

pub data Entry { prospect: Prospect, status: Status }

// The planned targets come first, in order.
pub fn Outlook.itinerary(self, sky: Sky, progress: Progress, stay: Stay) -> List<Entry> {
  chances = @prospects.map(prospect => chances_for(prospect, progress, stay))
  time = Span { from: progress.now, to: @night.span.to }
  visits = arrange(chances, time, stay, (i, from) => @can_begin(sky, progress, @prospects[i], from))

  var entries = List<Entry>()
  for i, prospect in @prospects {
    status: Status = match visits.first_where(visit => visit.target == i) {
      some(visit) => :planned(visit.from)
      none => @why_not(sky, progress, prospect)
    }

    entries.push(Entry { prospect, status })
  }

  entries.sorted_by(entry => rank(entry.status))
}

fn Outlook.conditions(self, minute: Minute, clouds: [Cloud]) -> Conditions {
  Conditions(@night.place, @horizon, @scope, minute, clouds)
}

// When a stay could be. A target whose last chain goes long before it sets is that much more
// urgent.
fn chances_for(prospect: Prospect, progress: Progress, stay: Stay) -> List<Span> {
  name = prospect.target.name
  last_chain = prospect.last_chain else return []
  if progress.found.has(name) { return [] }
  from = progress.waits.get(name) else progress.now
  prospect.spans
    .filter(span => span.from <= last_chain)
    .map(span => Span { from: max(span.from, from), to: min(span.to, last_chain + stay) })
}

// For now, this makes the same search as beginning a hunt does. For later, a known chain will do.
fn Outlook.can_begin(self, sky: Sky, progress: Progress, prospect: Prospect, from: Minute) -> Bool {
  conditions = @conditions(from, progress.clouds)
  if from > progress.now { return prospect.known_chain(conditions) is not none }

  // A search that has given up once would be slow to give up again at every minute.
  if is_in_doubt(prospect, from) and not prospect.has_chain(@conditions(from, [])) { return false }
  _ = plan(sky, conditions, prospect.target) catch _ { return false }
  true
}

fn Outlook.why_not(self, sky: Sky, progress: Progress, prospect: Prospect) -> Status {
  if progress.found.has(prospect.target.name) { return :found }
  last = prospect.spans.last() else return :never_up
  if last.to <= progress.now { return :has_set }
  if prospect.last_chain is some(minute) and minute >= progress.now { return :no_time }
  if is_in_doubt(prospect, progress.now) { return :not_sure }
  _ = plan(sky, @conditions(progress.now, progress.clouds), prospect.target) catch _ {
    return :no_chain
  }

  :no_time
}

fn is_in_doubt(prospect: Prospect, now: Minute) -> Bool {
  prospect.last_doubt is some(minute) and minute >= now
}

fn rank(status: Status) -> (Int, Minute) {
  match status {
    :planned(at) => (0, at)
    :no_time => (1, 0)
    :not_sure => (2, 0)
    :no_chain => (3, 0)
    :has_set => (4, 0)
    :never_up => (5, 0)
    :found => (6, 0)
  }
}

// The targets to try at this minute, best first. One that there's no time to linger on may still be
// worth a glimpse.
pub fn candidates(entries: [Entry]) -> List<Target> {
  entries
    .filter(entry => entry.status is :planned(_) | :no_time)
    .map(entry => entry.prospect.target)
}

// Whether there's nothing left that's worth trying tonight.
pub fn is_over(entries: [Entry]) -> Bool {
  entries.all(entry => entry.status is :no_chain | :has_set | :never_up | :found)
}

// A first list for someone who hasn't chosen: the brightest targets that get well up tonight.
pub fn suggestions(sky: Sky, night: Night) -> List<Text> {
  var high = sky.targets.filter(target => night.peak_altitude(target.at) > 35.0)
  high.sort_by(target => target.magnitude else 99.0)
  high.truncate(8)
  high.map(target => target.name)
}
