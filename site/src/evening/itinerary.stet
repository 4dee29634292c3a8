// Tonight's list of targets: when each is planned for, or why it isn't.
import /site/src/hopping/conditions { Cloud, Conditions, Scope }
import /site/src/hopping/route { plan }
import /site/src/sky/bodies { Target }
import /site/src/sky/earth { Minute }
import /site/src/sky/horizon { Horizon }
import /site/src/sky/night { Night, Span }
import /site/src/sky/sky { Sky }
import ./prospect { Prospect }
import ./schedule { Stay, arrange }

// What a night holds for each target on her list, and the settings that this was worked out for.
pub type Outlook {
  night: Night,
  horizon: Horizon,
  scope: Scope,
  pub readonly prospects: List<Prospect>,
}
  claim every prospect in @prospects {
    @night.is_up_during(prospect.spans, prospect.target.at, @horizon)
  }

pub fn Outlook.new(
  sky: Sky,
  night: Night,
  horizon: Horizon,
  scope: Scope,
  targets: [Target],
) -> Outlook {
  claim identical(result.night, night)
    and identical(result.horizon, horizon)
    and identical(result.scope, scope)
  claim result.prospects.size == targets.size
  claim every i in 0..targets.size { identical(result.prospects[i].target, targets[i]) }

  prospects = targets.map(target => Prospect(sky, night, horizon, scope, target))
  Outlook { night, horizon, scope, prospects }
}

// How the evening has gone so far. `waits` says until when some targets are put off.
pub data Progress {
  now: Minute,
  clouds: List<Cloud> = [],
  found: List<Text> = [],
  waits: Map<Text, Minute> = Map(),
}

// It's `not_sure` if the search gave up, and `no_chain` if the target is cut off.
pub type Status = planned(at: Minute) | no_time | not_sure | no_chain | has_set | never_up | found

pub data Entry { prospect: Prospect, status: Status }

// What each row promises her.
spec fn Outlook.bears_out(self, entry: Entry, sky: Sky, progress: Progress, stay: Stay) -> Bool {
  target = entry.prospect.target
  is_still_to_come = any minute: Minute { minute >= progress.now and @shows(target, minute) }
  (entry.status is :found) == progress.found.has(target.name) and match entry.status {
    :planned(at) => at >= progress.now
      and at >= (progress.waits.get(target.name) else at)
      and (every minute: Minute {
        if at <= minute < at + stay { @shows(target, minute) }
      })
      and @has_a_way(sky, progress, entry.prospect, at)
    :no_time | :not_sure => is_still_to_come
    :no_chain =>
      is_still_to_come and plan(sky, @conditions(progress.now, progress.clouds), target) fails
    :has_set => not is_still_to_come and any minute: Minute { @shows(target, minute) }
    :never_up => every minute: Minute { not @shows(target, minute) }
    :found => true
  }
}

spec fn Outlook.shows(self, target: Target, minute: Minute) -> Bool {
  @night.shows(target.at, @horizon, minute)
}

// Whether there's a chain that she could follow from this minute. If that's now, Hop finds one.
spec fn Outlook.has_a_way(
  self,
  sky: Sky,
  progress: Progress,
  prospect: Prospect,
  at: Minute,
) -> Bool {
  conditions = @conditions(at, progress.clouds)
  if at == progress.now {
    plan(sky, conditions, prospect.target) succeeds
  } else {
    prospect.knows_a_way(conditions)
  }
}

// The plan that the page shows.
pub fn Outlook.itinerary(self, sky: Sky, progress: Progress, stay: Stay) -> List<Entry> {
  claim is_permutation(result.map(entry => entry.prospect), @prospects)
  claim every entry in result { @bears_out(entry, sky, progress, stay) }

  // The planned targets come first, in order, and she's never at two at once.
  claim every later in 0..result.size {
    every earlier in 0..later {
      if result[later].status is :planned(next) {
        result[earlier].status is :planned(at) and at + stay <= next
      }
    }
  }

  chances = @prospects.map(prospect => chances_for(prospect, progress, stay))
  time = Span { from: progress.now, to: @night.span.to }
  begins = arrange(chances, time, stay, (i, from) => @can_begin(sky, progress, @prospects[i], from))

  var entries = List<Entry>()
  for i, prospect in @prospects {
    invariant entries.size == i
      and every j in 0..i { identical(entries[j].prospect, @prospects[j]) }
    invariant every entry in entries { @bears_out(entry, sky, progress, stay) }
    invariant every j in 0..i {
      if entries[j].status is :planned(at) { begins[j] == at }
    }

    status: Status = match begins[i] {
      some(at) => :planned(at)
      none => @why_not(sky, progress, prospect)
    }

    entries.push(Entry { prospect, status })
  }

  in_order(entries)
}

fn in_order(entries: [Entry]) -> List<Entry> {
  claim is_permutation(result, entries)
  claim every later in 0..result.size {
    every earlier in 0..later {
      if result[later].status is :planned(next) {
        result[earlier].status is :planned(at) and at <= next
      }
    }
  }

  entries.sorted_by(entry => rank(entry.status))
}

pub fn Outlook.conditions(self, minute: Minute, clouds: [Cloud]) -> Conditions {
  Conditions(@night.place, @horizon, @scope, minute, clouds)
}

// When a stay could be. A target whose last chain goes long before it sets is that much more
// urgent.
fn chances_for(prospect: Prospect, progress: Progress, stay: Stay) -> List<Span> {
  claim every chance in result {
    not progress.found.has(prospect.target.name)
      and chance.from >= (progress.waits.get(prospect.target.name) else chance.from)
      and any span in prospect.spans { span.from <= chance.from and chance.to <= span.to }
  }

  name = prospect.target.name
  last_chain = prospect.last_chain else return []
  if progress.found.has(name) { return [] }
  from = progress.waits.get(name) else progress.now
  prospect.spans
    .filter(span => span.from <= last_chain)
    .map(span => Span { from: max(span.from, from), to: min(span.to, last_chain + stay) })
}

// For now, this makes the same search as beginning a hunt does. For later, a known chain will do.
fn Outlook.can_begin(self, sky: Sky, progress: Progress, prospect: Prospect, from: Minute) -> Bool {
  claim if result and from >= progress.now { @has_a_way(sky, progress, prospect, from) }

  conditions = @conditions(from, progress.clouds)
  if from > progress.now { return prospect.can_be_followed(conditions) }

  // A search that has given up once would be slow to give up again at every minute.
  if is_in_doubt(prospect, from) and not prospect.has_chain(@conditions(from, [])) { return false }
  _ = plan(sky, conditions, prospect.target) catch _ { return false }
  true
}

fn Outlook.why_not(self, sky: Sky, progress: Progress, prospect: Prospect) -> Status {
  proved require @night.is_up_during(prospect.spans, prospect.target.at, @horizon)
  claim result is not :planned(_)
  claim every stay: Stay {
    @bears_out(Entry { prospect, status: result }, sky, progress, stay)
  }

  if progress.found.has(prospect.target.name) { return :found }
  last = prospect.spans.last() else return :never_up

  // These two minutes show that it has been up, or that it's still to come.
  prove @shows(prospect.target, last.from) and @shows(prospect.target, last.to - 1)

  if last.to <= progress.now { return :has_set }
  if prospect.last_chain is some(minute) and minute >= progress.now { return :no_time }
  if is_in_doubt(prospect, progress.now) { return :not_sure }
  _ = plan(sky, @conditions(progress.now, progress.clouds), prospect.target) catch _ {
    return :no_chain
  }

  :no_time
}

fn is_in_doubt(prospect: Prospect, now: Minute) -> Bool {
  prospect.last_doubt is some(minute) and minute >= now
}

fn rank(status: Status) -> (Int, Minute) {
  match status {
    :planned(at) => (0, at)
    :no_time => (1, 0)
    :not_sure => (2, 0)
    :no_chain => (3, 0)
    :has_set => (4, 0)
    :never_up => (5, 0)
    :found => (6, 0)
  }
}

// The targets to try at this minute, best first. One that there's no time to linger on may still be
// worth a glimpse.
pub fn candidates(entries: [Entry]) -> List<Target> {
  entries
    .filter(entry => entry.status is :planned(_) | :no_time)
    .map(entry => entry.prospect.target)
}

// Whether there's nothing left that's worth trying tonight.
pub fn is_over(entries: [Entry]) -> Bool {
  entries.all(entry => entry.status is :no_chain | :has_set | :never_up | :found)
}

// The harm would be to send her to bed when Hop would have led her to something.
pub proof fn nothing_is_in_reach_once_it_is_over(
  outlook: Outlook,
  entries: [Entry],
  i: Int,
  sky: Sky,
  progress: Progress,
  stay: Stay,
) {
  require 0 <= i < entries.size and outlook.bears_out(entries[i], sky, progress, stay)
  require is_over(entries)
  require outlook.night.span.has(progress.now) and outlook.night.darkness is not :midnight_sun

  spec target = entries[i].prospect.target
  claim if plan(sky, outlook.conditions(progress.now, progress.clouds), target) returns _ {
    progress.found.has(target.name)
  }
}

// A first list for someone who hasn't chosen: the brightest targets that get well up tonight.
pub fn suggestions(sky: Sky, night: Night) -> List<Text> {
  var high = sky.targets.filter(target => night.peak_altitude(target.at) > 35.0)
  high.sort_by(target => target.magnitude else 99.0)
  high.truncate(8)
  high.map(target => target.name)
}
