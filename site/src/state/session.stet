// Tonight's plan, and the outing that follows it.
import /site/src/evening/itinerary { Prospect, candidates, itinerary }
import /site/src/evening/outing { Outing, Situation }
import /site/src/hopping/conditions { Conditions }
import ./catalog
import ./clock
import ./settings
import ./targets

// Looking ahead in a rehearsal leaves a real hunt where it was.
var real = Outing()
var rehearsed = Outing()

pub live outing = if clock.is_rehearsal { @rehearsed } else { @real }

live clear_sky = Conditions(settings.place, settings.horizon, settings.scope, clock.now)
pub live conditions = @outing.conditions(@clear_sky)

live prospects = targets.wanted.map(target => {
  Prospect(catalog.sky, clock.night, settings.horizon, settings.scope, target)
})

live waits = @outing.waits(targets.wanted)
pub live entries = itinerary(@prospects, clock.rest_of_night, settings.stay, targets.found, @waits)

live situation = Situation { conditions: @clear_sky, candidates: candidates(@entries) }

task keep_up {
  restart on @clear_sky, clock.is_rehearsal

  change((edit outing, now) => outing.keep_up(catalog.sky, now))
}

fn change(step: fn(edit Outing, Situation)) {
  var changed = @outing
  step(edit changed, @situation)
  if clock.is_rehearsal { @rehearsed = changed } else { @real = changed }
}

pub fn begin_next() {
  change((edit outing, now) => outing.begin_next(catalog.sky, now))
}

pub fn step_back() { change((edit outing, _) => outing.step_back()) }

pub fn get_lost() {
  change((edit outing, now) => outing.get_lost(catalog.sky, now))
}

pub fn meet_cloud() {
  change((edit outing, now) => outing.meet_cloud(catalog.sky, now))
}

pub fn skip() { change((edit outing, now) => outing.skip(catalog.sky, now)) }

// She has recognized the view that she was looking for.
pub fn confirm() {
  hunt = @outing.hunt else return
  if not hunt.is_at_target() { return change((edit outing, _) => outing.advance()) }

  name = copy hunt.chain.target.name
  targets.mark_found(name)
  change((edit outing, _) => outing.end("You found {name}."))
  if clock.is_rehearsal { clock.rehearse_at(clock.now + settings.stay) }
}
