// The slider that moves the clock. A browser moves a slider as soon as a finger lands on it, before
// it knows whether that finger will scroll the page, so the clock waits until that's known.
import /site/src/sky/earth { Minute }
import /site/src/state/clock

// A finger has to go this many pixels sideways to be dragging. By then, a browser has chosen
// whether to scroll.
const drag_distance = 16.0

// `minute` is where the finger has put the slider.
data Landing { x: F64, y: F64, minute: Minute? = none }

type Gesture = sliding | undecided(Landing) | scrolling

pub view TimeSlider() {
  var gesture = Gesture.sliding
  live dusk = clock.night.span.from

  fn land(event: PointerEvent) {
    landing = Landing { x: event.client_x, y: event.client_y }
    @gesture = if event.touch or event.pen { :undecided(landing) } else { :sliding }
  }

  fn slide_to(minute: Minute) {
    match @gesture {
      :sliding => clock.rehearse_at(minute)
      :undecided(landing) => @gesture = :undecided(Landing { ..landing, minute })
      :scrolling => {}
    }
  }

  fn move(event: PointerEvent) {
    :undecided(landing) = @gesture else return
    (across, along) = ((event.client_y - landing.y).abs(), (event.client_x - landing.x).abs())
    if along > max(across, drag_distance) { accept() }
  }

  fn accept() {
    if @gesture is :undecided(landing) and landing.minute is some(minute) {
      clock.rehearse_at(minute)
    }

    @gesture = :sliding
  }

  <label class="time">
    <span>"Rehearse at"</span>
    <input
      type="range"
      aria-valuetext={clock.time_text(clock.now)}
      min="0"
      max={clock.night.span.to - @dusk - 1}
      value={clock.now - @dusk}
      on.input={slide_to(@dusk + value)}
      on.pointerdown={land(event)}
      on.pointermove={move(event)}
      on.pointerup={accept()}
      on.pointercancel={@gesture = :scrolling}
      on.touchend={@gesture = :sliding}
      on.touchcancel={@gesture = :sliding}
    />
  </label>
}
