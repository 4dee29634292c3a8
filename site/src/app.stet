import icons { Icon }
import site
import widgets/tabs
import widgets/toasts
import ./screens/choosing { Choosing }
import ./screens/guide { Guide }
import ./screens/setup { Setup }
import ./screens/tonight { Tonight }
import ./state/clock
import ./state/screen { Screen }

const config = site.Config { base: "./", permissions: [:feature(:geolocation)] }

view Page() {
  <div class="page dark">
    <header class="top">
      <h1><Icon name={icons.sparkles}/>"Star Hopping"<span>" Night Guide"</span></h1>
      <tabs.Tabs
        id="screens"
        aria-label="Screens"
        items={Screen.all}
        selected={screen.shown}
        on.select={screen.show(value)}
      >
        view label(tab) { {tab.label} }
      </tabs.Tabs>
      <Time/>
    </header>
    <main>
      <tabs.Panel id="screens">
        match screen.shown {
          :tonight => <Tonight/>
          :guide => <Guide/>
          :targets => <Choosing/>
          :setup => <Setup/>
        }
      </tabs.Panel>
    </main>
    <toasts.ToastList/>
  </div>
}

// It's on every screen, since a rehearsal's directions would be wrong at a real telescope.
view Time() {
  <div class="clock">
    if clock.is_rehearsal and clock.is_night {
      <button class="ghost small" on.click={clock.follow_real_time()}>"Back to now"</button>
    }
    <p role="timer">
      <small>
        if clock.is_rehearsal { "Rehearsal " } else { "Now " }
      </small>
      {clock.time_text(clock.now)}
    </p>
  </div>
}
