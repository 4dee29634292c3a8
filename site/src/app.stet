import icons { Icon }
import site
import widgets/tabs
import widgets/toasts
import widgets/tooltips
import ./screens/choosing { Choosing }
import ./screens/guide { Guide }
import ./screens/keys
import ./screens/setup { Setup }
import ./screens/tonight { Tonight }
import ./state/clock
import ./state/comfort { BrowserVoice, Voice }
import ./state/screen { Screen }
import ./state/session

const config = site.Config { base: "./", permissions: [:feature(:geolocation)] }

with Voice = BrowserVoice {}

// A browser drops its hold on the screen whenever the tab is hidden.
task stay_awake {
  restart on session.is_guiding

  loop {
    comfort.keep_awake(session.is_guiding and Window.is_visible())
    await Window.wait_for(["visibilitychange"])
  }
}

task hush {
  run while not comfort.is_aloud

  comfort.hush()
}

task hush_directions {
  run while not session.is_guiding

  comfort.hush_directions()
}

view Page() {
  <div class="page dark glow-{comfort.glow.name}" on.keydown={keys.press(event)}>
    <header class="top" id="top">
      <h1><Icon name={icons.sparkles}/>"Star Hopping"<span>" Night Guide"</span></h1>
      <tabs.Tabs
        id="screens"
        aria-label="Screens"
        items={Screen.all}
        selected={screen.shown}
        on.select={screen.show(value)}
      >
        view label(tab) { {tab.label} }
      </tabs.Tabs>
      <div class="status-bar"><Time/><Comforts/></div>
    </header>
    <main>
      <tabs.Panel id="screens">
        match screen.shown {
          :tonight => <Tonight/>
          :guide => <Guide/>
          :targets => <Choosing/>
          :setup => <Setup/>
        }
      </tabs.Panel>
    </main>
    <keys.Help/>
    <toasts.ToastList/>
    <tooltips.Tooltips/>
  </div>
}

// It's on every screen, since a rehearsal's directions would be wrong at a real telescope.
view Time() {
  <div class="clock">
    if clock.is_rehearsal and clock.is_night {
      <button class="ghost small" on.click={clock.follow_real_time()}>"Back to now"</button>
    }
    <p role="timer">
      <small>
        if clock.is_rehearsal { "Rehearsal " } else { "Now " }
      </small>
      {clock.time_text(clock.now)}
    </p>
  </div>
}

view Comforts() {
  <button
    class="ghost icon"
    aria-label="Read aloud"
    data-tip="Read aloud"
    aria-pressed={comfort.is_aloud}
    on.click={comfort.toggle_voice()}
  >
    <Icon name={icons.volume_2}/>
  </button>
  <button
    class="ghost icon"
    aria-label="Dim the page"
    data-tip="Dim the page"
    on.click={comfort.dim()}
  >
    <Icon name={icons.sun_dim}/>
  </button>
  <button
    class="ghost icon wide-only"
    aria-label="Keys"
    data-tip="Keys"
    on.click={keys.show_help()}
  >
    <Icon name={icons.keyboard}/>
  </button>
}
