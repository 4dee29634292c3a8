// Tonight's list of targets: when each is planned for, or why it isn't.
import /site/src/hopping/conditions { Cloud, Conditions, Scope }
import /site/src/hopping/route { find_route }
import /site/src/sky/bodies { Target }
import /site/src/sky/earth { Minute }
import /site/src/sky/horizon { Horizon }
import /site/src/sky/night { Night, Span }
import /site/src/sky/sky { Sky }
import ./prospect { Prospect }
import ./schedule { Stay, arrange, stay_length }

// What a night holds for each target on her list, and the settings that this was worked out for.
pub type Outlook {
  night: Night,
  horizon: Horizon,
  scope: Scope,
  pub readonly prospects: List<Prospect>,
}
  claim every prospect in @prospects {
    @night.is_up_during(prospect.spans, prospect.target.at, @horizon)
  }

pub fn Outlook.new(
  sky: Sky,
  night: Night,
  horizon: Horizon,
  scope: Scope,
  targets: [Target],
) -> Outlook {
  claim identical(result.night, night)
    and identical(result.horizon, horizon)
    and identical(result.scope, scope)
  claim result.prospects.size == targets.size
  claim every i in 0..targets.size { identical(result.prospects[i].target, targets[i]) }

  prospects = targets.map(target => Prospect(sky, night, horizon, scope, target))
  Outlook { night, horizon, scope, prospects }
}

// How the evening has gone so far. `waits` says until when some targets are put off.
pub data Progress {
  now: Minute,
  clouds: List<Cloud> = [],
  found: List<Text> = [],
  waits: Map<Text, Minute> = Map(),
}

// It's `not_sure` if the search gave up, and `no_chain` if the target is cut off.
pub type Status =
  | planned(at: Minute, minutes: Int)
  | no_time
  | not_sure
  | no_chain
  | has_set
  | never_up
  | found

pub data Entry { prospect: Prospect, status: Status }

// What each row promises her.
spec fn Outlook.bears_out(self, entry: Entry, sky: Sky, progress: Progress, stay: Stay) -> Bool {
  target = entry.prospect.target
  is_still_to_come = any minute: Minute { minute >= progress.now and @shows(target, minute) }
  (entry.status is :found) == progress.found.has(target.name) and match entry.status {
    :planned(at, minutes) =>
      at >= progress.now and @suits(sky, progress, entry.prospect, stay, at, minutes)
    :no_time | :not_sure => is_still_to_come
    :no_chain =>
      is_still_to_come and find_route(sky, @conditions(progress.now, progress.clouds), target) fails
    :has_set => not is_still_to_come and any minute: Minute { @shows(target, minute) }
    :never_up => every minute: Minute { not @shows(target, minute) }
    :found => true
  }
}

spec fn Outlook.shows(self, target: Target, minute: Minute) -> Bool {
  @night.shows(target.at, @horizon, minute)
}

// Whether a stay of these minutes has a chain and its target throughout. It's as long as she asked
// or as the chain, whichever is longer, unless the target sets or dawn comes, and it's never
// shorter than the chain.
spec fn Outlook.suits(
  self,
  sky: Sky,
  progress: Progress,
  prospect: Prospect,
  stay: Stay,
  at: Minute,
  minutes: Int,
) -> Bool {
  at >= (progress.waits.get(prospect.target.name) else at)
    and (every minute: Minute {
      if at <= minute < at + minutes { @shows(prospect.target, minute) }
    })
    and (minutes >= stay or every minute: Minute {
      if minute == at + minutes { not @shows(prospect.target, minute) }
    })
    and any views: Size {
      @has_a_way(sky, progress, prospect, at, views)
        and (minutes == views or views < minutes <= stay)
    }
}

// Whether there's a chain of this many views that she could follow from this minute. If that's now,
// it's the one that Hop finds.
spec fn Outlook.has_a_way(
  self,
  sky: Sky,
  progress: Progress,
  prospect: Prospect,
  at: Minute,
  views: Size,
) -> Bool {
  conditions = @conditions(at, progress.clouds)
  if at == progress.now {
    find_route(sky, conditions, prospect.target) returns route and route.chain.hops.size == views
  } else {
    prospect.knows_a_way(conditions, views)
  }
}

// Whether Hop can begin a target now and reach it by dawn, and it isn't put off.
spec fn Outlook.is_ready(self, sky: Sky, progress: Progress, target: Target) -> Bool {
  @shows(target, progress.now)
    and progress.now >= (progress.waits.get(target.name) else progress.now)
    and find_route(sky, @conditions(progress.now, progress.clouds), target) returns route
    and progress.now + route.chain.hops.size <= @night.span.to
}

// A target that's ready only waits, or says "No time", for a stay that begins now, at a target
// whose last chain goes no later than its own.
spec fn Outlook.is_fair(
  self,
  entry: Entry,
  entries: [Entry],
  sky: Sky,
  progress: Progress,
) -> Bool {
  entry.status is not (:planned(_, _) | :no_time)
    or not @is_ready(sky, progress, entry.prospect.target)
    or any first in entries {
      first.status is :planned(at, _)
        and at == progress.now
        and first.prospect.last_chain is some(sooner)
        and entry.prospect.last_chain is some(later)
        and sooner <= later
    }
}

// The plan that the page shows.
pub fn Outlook.itinerary(self, sky: Sky, progress: Progress, stay: Stay) -> List<Entry> {
  claim is_permutation(result.map(entry => entry.prospect), @prospects)
  claim every entry in result { @bears_out(entry, sky, progress, stay) }

  // The planned targets come first, in order, and she's never at two at once.
  claim every later in 0..result.size {
    every earlier in 0..later {
      if result[later].status is :planned(next, _) {
        result[earlier].status is :planned(at, minutes) and at + minutes <= next
      }
    }
  }

  // This covers a target whose turn didn't come, unless asking about it would have panicked.
  claim every entry in result {
    if @length_from(sky, progress, entry.prospect, stay, progress.now) returns _ {
      @is_fair(entry, result, sky, progress)
    }
  }

  stays = arrange(
    @prospects.map(prospect => prospect.last_chance()),
    Span { from: progress.now, to: @night.span.to },
    (i, from) => @length_from(sky, progress, @prospects[i], stay, from),
  )

  prove every i in 0..@prospects.size {
    if @length_from(sky, progress, @prospects[i], stay, progress.now) returns length {
      length is none or progress.now >= @night.span.to or any first in 0..stays.size {
        stays[first] is some(span)
          and span.from == progress.now
          and @prospects[first].last_chance() <= @prospects[i].last_chance()
      }
    }
  }

  var entries = List<Entry>()
  for i, prospect in @prospects {
    invariant entries.size == i
      and every j in 0..i { identical(entries[j].prospect, @prospects[j]) }
    invariant every entry in entries { @bears_out(entry, sky, progress, stay) }
    invariant every j in 0..i {
      if entries[j].status is :planned(at, minutes) {
        stays[j] is some(span) and span.from == at and span.to == at + minutes
      }
    }

    invariant every j in 0..i {
      (entries[j].status is :planned(_, _)) == (stays[j] is not none)
        and if entries[j].status is :planned(_, _) | :no_time {
          @prospects[j].has_a_chain_to_come(progress.now)
        }
    }

    status: Status = match stays[i] {
      some(span) => :planned(span.from, span.to - span.from)
      none => @why_not(sky, progress, prospect)
    }

    entries.push(Entry { prospect, status })
  }

  prove every j in 0..entries.size {
    if @length_from(sky, progress, @prospects[j], stay, progress.now) returns _ {
      @is_fair(entries[j], entries, sky, progress)
    }
  }

  in_order(entries)
}

fn in_order(entries: [Entry]) -> List<Entry> {
  claim is_permutation(result, entries)
  claim every later in 0..result.size {
    every earlier in 0..later {
      if result[later].status is :planned(next, _) {
        result[earlier].status is :planned(at, _) and at <= next
      }
    }
  }

  entries.sorted_by(entry => rank(entry.status))
}

pub fn Outlook.conditions(self, minute: Minute, clouds: [Cloud]) -> Conditions {
  Conditions(@night.place, @horizon, @scope, minute, clouds)
}

// How long a stay from this minute would be, if one could begin then.
fn Outlook.length_from(
  self,
  sky: Sky,
  progress: Progress,
  prospect: Prospect,
  stay: Stay,
  from: Minute,
) -> Int? {
  proved require @night.is_up_during(prospect.spans, prospect.target.at, @horizon)
  claim if result is some(minutes) and from >= progress.now {
    minutes > 0
      and prospect.has_a_chain_to_come(from)
      and not progress.found.has(prospect.target.name)
      and @suits(sky, progress, prospect, stay, from, minutes)
  }

  claim if from == progress.now
      and prospect.has_a_chain_to_come(from)
      and @is_ready(sky, progress, prospect.target) {
    result is not none or progress.found.has(prospect.target.name)
  }

  name = prospect.target.name
  if not prospect.has_a_chain_to_come(from) { return none }
  span = try prospect.spans.first_where(span => span.has(from))
  if progress.found.has(name) or from < (progress.waits.get(name) else from) { return none }
  minutes_left = span.to - from

  // So Hop's own reckoning keeps a chain within this span, unless it's dawn that ends it.
  prove not @shows(prospect.target, span.to)

  stay_length(stay, try @views_from(sky, progress, prospect, from, minutes_left), minutes_left)
}

// For now, this makes the same search as beginning a hunt does. For later, a known chain will do.
fn Outlook.views_from(
  self,
  sky: Sky,
  progress: Progress,
  prospect: Prospect,
  from: Minute,
  minutes_left: Int,
) -> Size? {
  claim if result is some(views) and from >= progress.now {
    views <= minutes_left and @has_a_way(sky, progress, prospect, from, views)
  }

  conditions = @conditions(from, progress.clouds)
  if from > progress.now { return prospect.known_views(conditions, minutes_left) }
  route = find_route(sky, conditions, prospect.target) catch _ { return none }
  if route.chain.hops.size <= minutes_left { route.chain.hops.size } else { none }
}

fn Outlook.why_not(self, sky: Sky, progress: Progress, prospect: Prospect) -> Status {
  proved require @night.is_up_during(prospect.spans, prospect.target.at, @horizon)
  claim result is not :planned(_, _)
  claim if result is :no_time { prospect.has_a_chain_to_come(progress.now) }
  claim every stay: Stay {
    @bears_out(Entry { prospect, status: result }, sky, progress, stay)
  }

  if progress.found.has(prospect.target.name) { return :found }
  last = prospect.spans.last() else return :never_up

  // These two minutes show that it has been up, or that it's still to come.
  prove @shows(prospect.target, last.from) and @shows(prospect.target, last.to - 1)

  if last.to <= progress.now { return :has_set }
  if prospect.has_a_chain_to_come(progress.now) { return :no_time }
  if is_in_doubt(prospect, progress.now) { return :not_sure }
  _ = find_route(sky, @conditions(progress.now, progress.clouds), prospect.target) catch _ {
    return :no_chain
  }

  // Hop has found a chain that the prospect had ruled out.
  :not_sure
}

fn is_in_doubt(prospect: Prospect, now: Minute) -> Bool {
  prospect.last_doubt is some(minute) and minute >= now
}

fn rank(status: Status) -> (Int, Minute) {
  match status {
    :planned(at, _) => (0, at)
    :no_time => (1, 0)
    :not_sure => (2, 0)
    :no_chain => (3, 0)
    :has_set => (4, 0)
    :never_up => (5, 0)
    :found => (6, 0)
  }
}

// The targets to try at this minute, in the order in which the plan offers it to them. That isn't
// the order of the rows, since one that has no time may come first once she leaves another.
pub fn Outlook.candidates(self, progress: Progress) -> List<Target> {
  @prospects
    .filter(prospect => prospect.has_a_chain_to_come(progress.now))
    .sorted_by(prospect => prospect.last_chance())
    .map(prospect => prospect.target)
    .filter(target => not progress.found.has(target.name))
}

// Whether there's nothing left that's worth trying tonight.
pub fn is_over(entries: [Entry]) -> Bool {
  entries.all(entry => entry.status is :no_chain | :has_set | :never_up | :found)
}

// The harm would be to send her to bed when Hop would have led her to something.
pub proof fn nothing_is_in_reach_once_it_is_over(
  outlook: Outlook,
  entries: [Entry],
  i: Int,
  sky: Sky,
  progress: Progress,
  stay: Stay,
) {
  require 0 <= i < entries.size and outlook.bears_out(entries[i], sky, progress, stay)
  require is_over(entries)
  require outlook.night.span.has(progress.now) and outlook.night.darkness is not :midnight_sun

  spec target = entries[i].prospect.target
  claim if find_route(sky, outlook.conditions(progress.now, progress.clouds), target) returns _ {
    progress.found.has(target.name)
  }
}

// The harm would be to tell her that there's no time for something, while she has nothing to do.
pub proof fn no_time_means_that_a_stay_is_in_the_way(
  outlook: Outlook,
  entries: [Entry],
  entry: Entry,
  sky: Sky,
  progress: Progress,
  stay: Stay,
) {
  require outlook.bears_out(entry, sky, progress, stay)
    and outlook.is_fair(entry, entries, sky, progress)
  require entry.status is :no_time and outlook.night.span.has(progress.now)

  spec target = entry.prospect.target
  spec conditions = outlook.conditions(progress.now, progress.clouds)
  claim if find_route(sky, conditions, target) returns route {
    progress.now + route.chain.hops.size > outlook.night.span.to
      or (progress.waits.get(target.name) is some(until) and progress.now < until)
      or any other in entries { other.status is :planned(at, _) and at == progress.now }
  }
}

// A first list for someone who hasn't chosen: the brightest targets that get well up tonight.
pub fn suggestions(sky: Sky, night: Night) -> List<Text> {
  var high = sky.targets.filter(target => night.peak_altitude(target.at) > 35.0)
  high.sort_by(target => target.magnitude else 99.0)
  high.truncate(8)
  high.map(target => target.name)
}
