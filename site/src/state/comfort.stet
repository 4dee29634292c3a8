// What makes the page easier to use in the dark: a voice, a dimmer, and a screen that stays on.
import browser
import json { Json }
import storage

// Whatever is said interrupts what was being said before, so "" just stops it.
pub port Voice {
  say(text: Str)
}

pub data BrowserVoice {}

pub BrowserVoice is Voice {
  fn say(self, text: Str) {
    if not window.supports("speechSynthesis") { return }
    window.speech_synthesis.cancel()
    if text.is_empty() { return }
    utterance = SpeechSynthesisUtterance(text)
    utterance.lang = "en"
    window.speech_synthesis.speak(utterance)
  }
}

pub type Glow = full | dim | dimmest

data Comfort { is_aloud: Bool = false, glow: Glow = :full }
Comfort is Json

live saved = storage.slot("comfort", Comfort {})

pub live is_aloud = @saved.value.is_aloud
pub live glow = @saved.value.glow

type Speech = nothing | directions | ending

var last_spoken = Speech.nothing

pub fn say(text: Str) {
  @last_spoken = :directions
  Voice.say(text)
}

// Says why a hunt has ended, on whichever screen she is.
pub fn announce(reason: Str) {
  if not @is_aloud { return }
  @last_spoken = :ending
  Voice.say(reason)
}

// A page that has never spoken leaves the browser's speech alone.
pub fn hush() {
  if @last_spoken == :nothing { return }
  @last_spoken = :nothing
  Voice.say("")
}

pub fn hush_directions() {
  if @last_spoken == :directions { hush() }
}

pub fn toggle_voice() { @saved.change(it => it.is_aloud = not it.is_aloud) }

// After the dimmest, it goes back to full.
pub fn dim() {
  @saved.change(it => it.glow = Glow.all[(Int(it.glow) + 1) % Glow.all.size])
}

var screen_lock: WakeLockSentinel? = none

// Waking a phone lights up its white lock screen, so it's kept awake while she follows a chain.
pub action keep_awake(is_wanted: Bool) {
  queue if running

  if @screen_lock.take() is some(lock) {
    await lock.release() catch _ {}
  }

  if not is_wanted or not window.supports("WakeLock") { return }

  // A phone that's short of battery may refuse, and the guide works just as well without.
  @screen_lock = await navigator.wake_lock.request() catch _ { return }
}
