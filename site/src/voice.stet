// Reads text aloud, for someone who finds listening easier than reading.
import browser
import icons { Icon }

// A reading that's interrupted is `over`, and not `failed`.
pub type Speech = going | over | failed

pub port Voice {
  say(text: Str)
  speech() -> Speech
  hush()
}

// A browser may take this long to find its voices.
const time_to_find_a_voice = 3s

// What the browser has reported of the latest reading.
type Report = asked(at: MonotonicTime) | begun | interrupted | refused
var report = Report.refused

pub data BrowserVoice {}

// With no speech support, each of the browser's calls throws.
pub BrowserVoice is Voice {
  fn say(self, text: Str) {
    voice.report = :asked(Clock.monotonic())
    utterance = SpeechSynthesisUtterance(text) catch _ {
      voice.report = :refused
      return
    }

    utterance.lang = "en-US"
    utterance.rate = 0.9
    utterance.on_start(_ => voice.report = :begun)
    utterance.on_error(event => {
      voice.report = if event.error is :canceled | :interrupted { :interrupted } else { :refused }
    })

    window.speech_synthesis.speak(utterance) catch _ { voice.report = :refused }
  }

  fn speech(self) -> Speech {
    if voice.report is :refused { return :failed }
    synthesis = window.speech_synthesis
    is_going = synthesis.speaking or synthesis.pending

    // With no voice, a browser may drop a reading or hold it forever, and report nothing.
    if voice.report is :asked(at) and synthesis.get_voices().is_empty() {
      if not is_going or Clock.monotonic() - at > time_to_find_a_voice { return :failed }
    }

    if is_going { :going } else { :over }
  }

  fn hush(self) {
    window.speech_synthesis.cancel() catch _ {}
  }
}

// The voice stops when this goes, even if that's because its button has left the page.
unique type Reading {} cleanup Voice.hush()

// There's one voice, and it belongs to the button that was pressed last.
var last_pressed: Text? = none

// `what` tells this button from the others on the screen.
pub view ReadAloud(what: Str, text: Text) {
  var was_started = false
  var has_failed = false
  live is_reading = @was_started and @last_pressed == what

  task read {
    run while @is_reading

    _reading = Reading {}
    @has_failed = false
    Voice.say(text)
    var speech = Speech.going
    while speech == :going {
      await sleep(250ms)
      speech = Voice.speech()
    }

    @has_failed = speech == :failed
    @was_started = false
  }

  <button
    class="ghost small"
    aria-label="{if @is_reading { "Stop reading" } else { "Listen to" }} {what}"
    on.click={(@was_started, @last_pressed) = (not @is_reading, what)}
  >
    <Icon name={if @is_reading { icons.square } else { icons.volume_2 }}/>
    if @is_reading { "Stop" } else { "Listen" }
  </button>
  <p role="status" class={if @has_failed { "apology" } else { "sr-only" }}>
    if @has_failed { "This browser can't read aloud." }
  </p>
}
