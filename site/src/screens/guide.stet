// The screen that she has beside her at the telescope.
import icons { Icon }
import extra/zoomable { Zoomable }
import /site/src/drawings/chain_map { ChainMap, PatternRow }
import /site/src/drawings/eyepiece { Eyepiece }
import /site/src/drawings/sky_map { Pin, SkyMap }
import /site/src/eyepiece/chart { Chart, Leg }
import /site/src/eyepiece/words { directions, shape_name }
import /site/src/hopping/conditions { Conditions }
import /site/src/hopping/hunt { Hunt }
import /site/src/state/catalog
import /site/src/state/clock
import /site/src/state/comfort
import /site/src/state/session
import /site/src/state/settings
import ./alignment { Alignment }
import ./next_up { NextUp }

// She's told how long the target has left once it's down to this.
const hurry_minutes = 30

pub view Guide() {
  if session.outing.hunt is some(hunt) { <Hopping hunt={hunt}/> } else { <Resting/> }
}

view Resting() {
  <div class="resting">
    if session.outing.finished is some(hunt) {
      last_view = hunt.chain.hops[hunt.chain.hops.size - 1]
      chart = Chart(catalog.sky, hunt.chain.conditions, settings.orientations, last_view)
      <div class="prize">
        <Eyepiece chart={chart} label="{hunt.chain.target.name}, as you found it"/>
        <InstrumentLabel chart={chart} conditions={hunt.chain.conditions}/>
      </div>
    }
    <h2 role="status">
      if session.outing.news.is_empty() { "Ready when you are." } else { {session.outing.news} }
    </h2>
    if session.outing.finished is not none {
      <p>"Take your time. Faint things show best when you look a little to one side of them."</p>
    }
    <Offer/>
    <NextUp/>
  </div>
}

view Offer() {
  if session.offer is some(name) {
    <button class="offer" on.click={session.accept_offer()}>
      <Icon name={icons.check}/>"I found {name}"
    </button>
  }
}

view Hopping(hunt: Hunt) {
  live leg = Leg(catalog.sky, hunt, settings.orientations)
  live said = directions(@leg, hunt.chain.conditions)
  live spoken_warning = if @leg.approach is :aim { clock.warning } else { none }

  // The hours creep round as the sky turns, which isn't worth interrupting her for. A detour may
  // pass through a view twice, so a step is told by both of its ends.
  live occasion = (
    hunt.view_in_hand().map(position => hunt.chain.hops[position].sighting()),
    hunt.chain.hops[hunt.step].aim,
    hunt.instrument(),
    @spoken_warning,
    session.outing.news,
    (@leg.to.lens.mount, @leg.to.lens.orientation),
  )

  task read_aloud {
    run while comfort.is_aloud
    restart on @occasion

    speech = "{session.outing.news} {@said.spoken()}".trim()
    comfort.say(if @spoken_warning is some(warning) { "{warning} {speech}" } else { speech })
  }

  <div class="guide">
    <header class="directions" id="directions" tabindex="-1" aria-live="polite">
      <p class="eyebrow">"{hunt.chain.target.name} · {progress(hunt)}"</p>
      if session.minutes_left is some(minutes) and minutes <= hurry_minutes {
        <p class="hurry">
          <Icon name={icons.sunset}/>"It sets in {minutes.with_noun("minute", "minutes")}."
        </p>
      }
      if clock.warning is some(warning) { <p class="warning">{warning}</p> }
      <h2>{@said.headline}</h2>
      for i, detail in @said.details key i { <p class="detail">{detail}</p> }
    </header>
    // These come first, so that Tab reaches them without going through every pattern.
    <Answers hunt={hunt}/>
    <div class="charts">
      <p class="news" role="status">{session.outing.news}</p>
      <Offer/>
      <Stage leg={@leg} conditions={hunt.chain.conditions}/>
      <div class="aids">
        <Alignment instrument={hunt.instrument()}/>
        <PatternButtons hunt={hunt}/>
      </div>
    </div>
    <div class="overview">
      <Zoomable label="Map of the chain" fills={true} key={hunt.chain.target.name}>
        <ChainMap sky={catalog.sky} chain={hunt.chain} step={hunt.step} lens={@leg.to.lens}/>
      </Zoomable>
      <InstrumentLabel chart={@leg.to} conditions={hunt.chain.conditions}/>
    </div>
  </div>
}

fn progress(hunt: Hunt) -> Text {
  if hunt.retreat is not none { return "Backing up" }
  if hunt.step == 0 { "First view" } else { "Hop {hunt.step} of {hunt.chain.hops.size - 1}" }
}

view Stage(leg: Leg, conditions: Conditions) {
  <div class="stage">
    if leg.approach is :aim and leg.to.hop.key_star() is some(star) {
      pin = Pin { label: star.name, at: star.at, is_lit: true }
      <figure class="from">
        <SkyMap sky={catalog.sky} conditions={conditions} pins={[pin]} label="Where to aim"/>
        <figcaption><small>"By eye "</small>"the whole sky"</figcaption>
      </figure>
    }
    if leg.approach is :hop(from) | :change(from) {
      <figure class="from">
        <Eyepiece
          chart={from}
          label="The view that you have now"
          arrow={:outward}
          outlined={if leg.approach is :change(_) { leg.to.lens.radius } else { none }}
        />
        <figcaption>
          <InstrumentLabel chart={from} conditions={conditions}/>
          <small>"You have "</small>
          {shape_name(from)}
        </figcaption>
      </figure>
    }
    <figure class="to">
      <Eyepiece
        chart={leg.to}
        label="The view to look for"
        arrow={
          if leg.approach is :retreat(heading) and not heading.is_central() {
            :inward(heading)
          } else {
            :hidden
          }
        }
      />
      <figcaption>
        <InstrumentLabel chart={leg.to} conditions={conditions}/>
        <small>"Look for "</small>
        {sought_name(leg.to)}
      </figcaption>
    </figure>
  </div>
}

view InstrumentLabel(chart: Chart, conditions: Conditions) {
  if conditions.scope.has_finder { <b class="instrument">{chart.hop.instrument.label}</b>" " }
}

fn sought_name(chart: Chart) -> Text {
  if chart.hop.aim is :target(target) { target.name } else { shape_name(chart) }
}

// The target's own pattern isn't a button.
view PatternButtons(hunt: Hunt) {
  live enabled = List.filled_by(hunt.chain.hops.size - 1, position => hunt.can_go_on_from(position))

  <div class="pattern-buttons">
    <p>
      "Press the pattern that you have now, to go on from it."
      match @enabled.count(is_enabled => not is_enabled) {
        0 => {}
        1 => " There's no time to go back to the first before {hunt.chain.target.name} sets."
        count => " There's no time to go back to the first {count} before {hunt.chain.target.name} sets."
      }
    </p>
    <PatternRow
      chain={hunt.chain}
      step={hunt.step}
      orientations={settings.orientations}
      enabled={@enabled}
      on.press={session.go_on_from(value)}
    />
  </div>
}

view Answers(hunt: Hunt) {
  <div class="answers">
    <button class="primary" on.click={session.confirm()}>
      <Icon name={icons.check}/>
      if hunt.is_at_target() { "Found it" } else { "I see it" }
    </button>
    <button on.click={session.get_lost()}><Icon name={icons.compass}/>"I'm lost"</button>
    <button on.click={session.meet_cloud()}><Icon name={icons.cloud}/>"Clouds"</button>
  </div>
  <div class="detours">
    <button
      class="ghost"
      disabled={not hunt.can_go_to_previous_step()}
      on.click={session.go_to_previous_step()}
    >
      <Icon name={icons.undo_2}/>"Previous step"
    </button>
    <button class="ghost" on.click={session.skip()}>
      <Icon name={icons.skip_forward}/>"Skip target"
    </button>
  </div>
}
