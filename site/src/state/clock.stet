// The minute that the page is working with. After dark that's the real one. By day, or once she
// moves the clock, it's a rehearsal, in which time only passes when she makes it.
import locale
import widgets/toasts
import /site/src/sky/earth { Minute }
import /site/src/sky/night { Night }
import ./settings

const ms_per_minute = 60_000

var real_minute = Clock.now().ms().floor_div(ms_per_minute)
var chosen_minute: Minute? = none

pub live night = Night(settings.place, @real_minute)
pub live is_night = @night.span.has(@real_minute)
pub live is_rehearsal = @chosen_minute is not none or not @is_night
pub live now = (@chosen_minute else @real_minute).clamp(@night.span.from, @night.span.to - 1)

// A sleeping phone stops its timers, so this looks often, and doesn't just wait for the minute.
task tick {
  loop {
    await sleep(5s)
    was_rehearsal = @is_rehearsal
    @real_minute = Clock.now().ms().floor_div(ms_per_minute)
    if @is_rehearsal != was_rehearsal { announce_change() }
  }
}

// The hunt that was showing goes at dusk or dawn, so she's told why.
fn announce_change() {
  news = if @is_night {
    "It's dark now, so the rehearsal is over."
  } else {
    "Dawn has come. This is a rehearsal for the next night."
  }

  toasts.show(news, duration: 0s)
}

pub fn rehearse_at(minute: Minute) { @chosen_minute = minute }

pub fn follow_real_time() { @chosen_minute = none }

pub fn time_text(minute: Minute) -> Text { locale.moment_time(moment(minute)) }

pub fn moment(minute: Minute) -> Moment {
  Moment.checked_from_ms(minute * ms_per_minute) else panic("tonight is within the calendar")
}
