// What a night holds for one target: when it's up, and the chains that lead to it. These are worked
// out once, since the plan is made again every minute.
import /site/src/hopping/chain { Aim, Chain, Hop, is_chain }
import /site/src/hopping/conditions { Conditions, Instrument, Scope }
import /site/src/hopping/finder_search { find_finder_path }
import /site/src/hopping/pattern { reach }
import /site/src/hopping/pocket { Pocket }
import /site/src/hopping/search { Path, Request, find_path }
import /site/src/sky/bodies { Target }
import /site/src/sky/earth { Frame, Minute }
import /site/src/sky/horizon { Horizon }
import /site/src/sky/night { Night, Span }
import /site/src/sky/sky { Sky }

// A chain that holds now and this many minutes later isn't tried in between.
const stride = 10

// A search that gives up isn't tried again for a minute for each this much effort that it took.
// The finder's search has less patience, so it waits longer for its effort.
table effort_a_minute(instrument: Instrument) -> Int {
  :eyepiece => 4000
  :finder   => 1000
}

pub type Prospect {
  pub readonly target: Target,
  pub readonly spans: List<Span>,
  // This is the last minute at which a chain is known to reach it, if the sky is clear.
  pub readonly last_chain: Minute? = none,
  // This is the last minute at which there may be a chain that the search didn't find.
  pub readonly last_doubt: Minute? = none,
  // Each has the views of a chain that holds at some time, without their patterns.
  ways: List<List<Hop>> = [],
}
  claim every hops in @ways { ends_at(hops, @target) }

spec fn ends_at(hops: [Hop], target: Target) -> Bool {
  hops.size > 0 and identical(hops[hops.size - 1].aim, Aim.target(target))
}

pub fn Prospect.new(
  sky: Sky,
  night: Night,
  horizon: Horizon,
  scope: Scope,
  target: Target,
) -> Prospect {
  claim identical(result.target, target) and night.is_up_during(result.spans, target.at, horizon)

  spans = night.spans_up(target.at, horizon)
  unknown = Prospect { target, spans }
  if not scope.has_finder {
    return Survey.of(sky, night, horizon, scope, unknown, :eyepiece, spans).prospect
  }

  // The eyepiece alone is only asked about the minutes that the finder may not serve.
  by_finder = Survey.of(sky, night, horizon, scope, unknown, :finder, spans)
  gaps = by_finder.gaps(sky, scope)
  by_eyepiece = Survey.of(sky, night, horizon, scope, unknown, :eyepiece, gaps)
  by_finder.prospect.followed_by(by_eyepiece.prospect)
}

// The chains of both, with this one's to be tried first.
fn Prospect.followed_by(self, other: Prospect) -> Prospect {
  proved require identical(@target, other.target)

  Prospect {
    ..self,
    last_chain: latest(@last_chain, other.last_chain),
    last_doubt: latest(@last_doubt, other.last_doubt),
    ways: @ways + other.ways,
  }
}

fn latest(one: Minute?, other: Minute?) -> Minute? {
  [one, other].filter_map(minute => minute).max()
}

// The target whose last chance comes first goes first. That may be long before it sets, if its
// stars go sooner, or stay hidden when it comes out from behind a tree.
pub fn Prospect.last_chance(self) -> Minute { @last_chain else 0 }

pub fn Prospect.has_a_chain_to_come(self, from: Minute) -> Bool {
  @last_chain is some(minute) and minute >= from
}

// The number of views in a chain that was found earlier, if there's one that she could follow from
// its start under these conditions, with a minute for each.
pub fn Prospect.known_views(self, conditions: Conditions, minutes_left: Int) -> Size? {
  claim if result is some(views) { views <= minutes_left and @knows_a_way(conditions, views) }

  for hops in @ways {
    if hops.size > minutes_left { continue }
    chain = Chain.checked(hops, conditions) else continue
    if hops[0].is_a_way_in(conditions) and chain.has_time_from(0) { return hops.size }
  }

  none
}

pub spec fn Prospect.knows_a_way(self, conditions: Conditions, views: Int) -> Bool {
  any hops in @ways {
    hops.size == views
      and is_chain(hops, @target, conditions)
      and hops[0].is_a_way_in(conditions)
      and conditions.is_up_through(conditions.minute + hops.size, @target.at)
  }
}

// Whether a chain that was found earlier holds under these conditions, however long it would take.
pub fn Prospect.has_chain(self, conditions: Conditions) -> Bool {
  @ways.any(hops => Chain.checked(hops, conditions) is not none)
}

// A look through the night for the chains that one instrument's search finds.
type Survey {
  prospect: Prospect,
  instrument: Instrument,
  next_search: Minute,
  pocket: Pocket? = none,
  // No chain is known at these minutes.
  missed: Set<Minute> = Set(),
}

fn Survey.of(
  sky: Sky,
  night: Night,
  horizon: Horizon,
  scope: Scope,
  prospect: Prospect,
  instrument: Instrument,
  spans: [Span],
) -> Survey {
  claim identical(result.prospect.target, prospect.target)
    and identical(result.prospect.spans, prospect.spans)

  var survey = Survey { prospect, instrument, next_search: night.span.from }
  minutes = spans.flat_map(span => List.filled_by(span.to - span.from, i => span.from + i))
  highest = minutes.max_by(minute => Frame(night.place, minute).altitude(prospect.target.at))
    else return survey

  // The best chance comes first. If the search gives up even then, little else will be tried.
  survey.search(sky, Conditions(night.place, horizon, scope, highest))
  if survey.next_search > highest { survey.next_search -= highest - spans[0].from }

  for span in spans {
    var minute = span.from
    while minute < span.to {
      has_chain = survey.look(sky, Conditions(night.place, horizon, scope, minute))
      if not has_chain { survey.missed.add(minute) }
      can_stride = has_chain
        and minute + stride < span.to
        and survey.prospect.has_chain(Conditions(night.place, horizon, scope, minute + stride))
      minute += if can_stride { stride } else { 1 }
    }
  }

  survey
}

// When the target is up, and there's no chain, or perhaps only time for a shorter one.
fn Survey.gaps(self, sky: Sky, scope: Scope) -> List<Span> {
  views = @prospect.ways.map(hops => hops.size).max() else 0
  shorter_by_eyepiece = F64(views - 2) * 2.0 * reach(scope, :eyepiece)
  can_be_shorter = sky.listed_to(scope.naked_eye)
    .any(star => star.at.degrees_to(@prospect.target.at) <= shorter_by_eyepiece)

  var gaps = List<Span>()
  for span in @prospect.spans {
    for minute in span.from..span.to {
      if not @missed.has(minute) and not (can_be_shorter and minute + views >= span.to) { continue }
      from = if gaps.last()?.to == minute { gaps.remove(gaps.size - 1).from } else { minute }
      gaps.push(Span { from, to: minute + 1 })
    }
  }

  gaps
}

// Notes whether there's a chain at this minute, and only searches if nothing that's known says.
fn Survey.look(edit self, sky: Sky, conditions: Conditions) -> Bool {
  if not @prospect.has_chain(conditions) {
    if @pocket is some(pocket) and pocket.is_shut(conditions) { return false }
    if conditions.minute >= @next_search { @search(sky, conditions) }
    if conditions.minute < @next_search { @prospect.last_doubt = conditions.minute }
    if not @prospect.has_chain(conditions) { return false }
  }

  @prospect.last_chain = conditions.minute
  true
}

fn Survey.search(edit self, sky: Sky, conditions: Conditions) {
  request = Request { goal: @prospect.target.at }
  path = match @instrument {
    :finder => find_finder_path(sky, conditions, request)
    :eyepiece => find_path(sky, conditions, request)
  } catch dead_end {
    match dead_end {
      :cut_off(pocket) => @pocket = pocket
      :gave_up(effort) =>
        @next_search = conditions.minute + effort.ceil_div(effort_a_minute(@instrument))
    }

    return
  }

  // As with Hop, the eyepiece's path begins in the finder if it can.
  if @instrument == :eyepiece and conditions.scope.has_finder {
    @prospect.ways.insert(0, bare_hops(path.begun_in_the_finder(), @prospect.target))
  }

  @prospect.ways.push(bare_hops(path, @prospect.target))
}

fn bare_hops(path: Path, target: Target) -> List<Hop> {
  claim ends_at(result, target)

  path.waypoints.map(stop => Hop {
    aim: :star(stop.star),
    companions: [],
    link: stop.link,
    instrument: stop.instrument,
  }) + [Hop { aim: :target(target), companions: [], link: path.last_link }]
}
