// The minute that the page is working with. After dark that's the real one. By day, or once she
// moves the clock, it's a rehearsal, in which time only passes when she makes it.
import locale
import widgets/toasts
import /site/src/sky/earth { Minute }
import /site/src/sky/night { Night }
import ./settings

const ms_per_minute = 60_000

var real_minute = Clock.now().ms().floor_div(ms_per_minute)
var chosen_minute: Minute? = none

// This goes up at each dusk and dawn. No rehearsal or hunt outlasts one.
pub var twilights = 0

// This is what she was told at the last of them.
pub var news = ""

pub live night = Night(settings.place, @real_minute)
pub live is_night = @night.span.has(@real_minute)
pub live is_rehearsal = @chosen_minute is not none or not @is_night
pub live now = (@chosen_minute else @real_minute).clamp(@night.span.from, @night.span.to - 1)

// This goes with a rehearsal's directions, which would be wrong at a real telescope.
pub live warning: Text? = if @is_rehearsal { rehearsal_warning(@is_night) } else { none }

table rehearsal_warning(is_night: Bool) -> Str {
  false => "Rehearsal only. Don't aim a real telescope, since the Sun may be there."
  true  => "Rehearsal only. These directions may not fit the sky now, and finds aren't saved."
}

// A sleeping phone stops its timers, so this looks often, and doesn't just wait for the minute.
task tick {
  loop {
    await sleep(5s)
    (was_night, dawn) = (@is_night, @night.span.to)
    @real_minute = Clock.now().ms().floor_div(ms_per_minute)

    // The phone may have slept through both.
    if @is_night != was_night or @night.span.from > dawn { pass_twilight(was_night) }
  }
}

// The hunt that was showing goes at dusk or dawn, so she's told why.
fn pass_twilight(was_night: Bool) {
  @chosen_minute = none
  @twilights += 1
  @news = twilight_news(was_night, @is_night)
  toasts.show(@news, duration: 0s)
}

table twilight_news(was_night: Bool, is_night: Bool) -> Str {
  false | true  => "It's dark now, so the rehearsal is over."
  true  | true  => "A new night has begun."
  _     | false => "Dawn has come. This is a rehearsal for the next night."
}

pub fn rehearse_at(minute: Minute) { @chosen_minute = minute }

pub fn follow_real_time() { @chosen_minute = none }

pub fn time_text(minute: Minute) -> Text { locale.moment_time(moment(minute)) }

pub fn moment(minute: Minute) -> Moment {
  Moment.checked_from_ms(minute * ms_per_minute) else panic("tonight is within the calendar")
}
