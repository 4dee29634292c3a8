// Tonight's plan, and the outing that follows it.
import widgets/toasts
import /site/src/evening/itinerary { Entry, Outlook, Progress }
import /site/src/evening/outing { Outing, Situation, explain }
import /site/src/evening/outings { Outings }
import /site/src/evening/schedule { stay_length }
import /site/src/hopping/conditions { Conditions }
import /site/src/sky/bodies { Target }
import /site/src/sky/earth { Minute }
import /site/src/sky/sphere { Vector }
import ./catalog
import ./clock
import ./comfort
import ./screen
import ./settings
import ./targets

// The radius of a cloud that's marked on the map of the whole sky.
const cloud_radius = 14.0

var outings = Outings()

pub live outing = @outings.shown(clock.is_rehearsal)
pub live offer = @outings.offer

pub live is_guiding = screen.shown == :guide and @outing.hunt is not none

live clear_sky = Conditions(settings.place, settings.horizon, settings.scope, clock.now)
pub live conditions = @outing.conditions(@clear_sky)

// An outing is only as current as the last situation that it was given, so this checks the wiring.
tested claim if @outing.hunt is some(hunt) { hunt.chain.conditions == @conditions }

live outlook = Outlook(catalog.sky, clock.night, settings.horizon, settings.scope, targets.wanted)

live waits = @outing.waits(targets.wanted)
live clouds = @outing.clouds
live progress = Progress { now: clock.now, clouds: @clouds, found: targets.found, waits: @waits }
pub live entries = @outlook.itinerary(catalog.sky, @progress, settings.stay)

// The plan and the outing are given the same facts, so what's planned for now can be started.
tested claim @outlook.conditions(@progress.now, @progress.clouds) == @conditions

tested claim if @entries.first()?.status is some(:planned(at, _))
    and at == clock.now
    and @outing.hunt is none {
  @upcoming?.chain.target.name == @entries[0].prospect.target.name
}

live situation = Situation {
  conditions: @clear_sky,
  candidates: @outlook.candidates(@progress),
  dawn: clock.night.span.to,
}

// How long the hunted target has before it sets, unless dawn comes first.
pub live minutes_left = minutes_until_setting(@outing.hunt?.chain.target.name)

fn minutes_until_setting(name: Text?) -> Int? {
  prospect = try @outlook.prospects.first_where(prospect => prospect.target.name == name)
  span = try prospect.spans.first_where(span => span.has(clock.now))
  if span.to < clock.night.span.to { span.to - clock.now } else { none }
}

// The hunt that's under way, or else the one that she'd start now.
pub live upcoming = if @outing.hunt is none {
  @outing.next_hunt(catalog.sky, @situation)
} else {
  @outing.hunt
}

pub live next_planned = @entries.filter_map(entry => planned_later(entry)).first()

fn planned_later(entry: Entry) -> (Target, Minute)? {
  if entry.status is :planned(at, _) and at > clock.now {
    (entry.prospect.target, at)
  } else {
    none
  }
}

var twilights_seen = 0

// These steps are one task, so that a hunt that ends at dusk or dawn ends for no other reason
// first.
task keep_up {
  restart on @clear_sky, clock.is_rehearsal, clock.twilights

  if @twilights_seen != clock.twilights {
    @twilights_seen = clock.twilights
    if @outings.has_a_hunt() { comfort.announce(clock.news) }
    @outings.pass_twilight()
  }

  update(it => it.keep_up(clock.is_rehearsal, catalog.sky, @situation))
}

// A chain means nothing under another sky.
task follow_the_sky {
  restart on catalog.pasted

  @outings = Outings()
}

// If a change leaves her with no hunt, the voice says why.
fn update<E>(step: fn(edit Outings) fails E) fails E {
  var changed = @outings
  step(edit changed)
  after = changed.shown(clock.is_rehearsal)
  if @outing.hunt is not none and after.hunt is none { comfort.announce(after.news) }
  @outings = changed
}

fn change(step: fn(edit Outing)) { update(it => it.change(clock.is_rehearsal, step)) }

fn carry_on<E>(step: fn(edit Outing) fails E) fails E {
  update(it => it.carry_on(clock.is_rehearsal, step))
}

pub fn begin(target: Target) {
  carry_on(outing => outing.begin(catalog.sky, @situation, target)) catch obstacle {
    return toasts.show(explain(obstacle, target.name))
  }

  screen.open_guide()
}

pub fn add_cloud(center: Vector) {
  change(outing => outing.add_cloud(catalog.sky, @situation, center, cloud_radius))
}

pub fn clear_clouds() {
  change(outing => outing.clear_clouds(catalog.sky, @situation))
}

pub fn go_to_previous_step() { change(outing => outing.go_to_previous_step()) }

// She has the view at this position in the chain.
pub fn go_on_from(position: Size) {
  claim targets.mark_found never called and clock.rehearse_at never called
  claim targets.save_find never called

  if position == @outing.hunt?.view_in_hand() { return }
  carry_on(outing => outing.go_on_from(position))
  screen.open_guide()
}

pub fn get_lost() { carry_on(outing => outing.get_lost(catalog.sky, @situation)) }

pub fn meet_cloud() {
  carry_on(outing => outing.meet_cloud(catalog.sky, @situation))
}

pub fn skip() { carry_on(outing => outing.skip(catalog.sky, @situation)) }

// She has recognized the view that she was looking for.
pub fn confirm() {
  hunt = @outing.hunt else return
  if not hunt.is_at_target() { return carry_on(outing => outing.advance()) }

  until_gone = @minutes_left else (clock.night.span.to - clock.now)
  stay = stay_length(settings.stay, hunt.chain.hops.size, until_gone)
  targets.mark_found(hunt.chain.target.name)
  carry_on(outing => outing.finish())
  if clock.is_rehearsal { clock.rehearse_at(clock.now + stay) }
}

pub fn accept_offer() {
  targets.save_find(copy (@offer else return))
  update(it => it.accept_offer(clock.is_rehearsal))
}
