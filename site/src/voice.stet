// Reads text aloud, for someone who finds listening easier than reading.
import browser
import icons { Icon }

pub port Voice {
  say(text: Str)
  is_speaking() -> Bool
  hush()
}

pub data BrowserVoice {}

pub BrowserVoice is Voice {
  fn say(self, text: Str) {
    utterance = SpeechSynthesisUtterance(text)
    utterance.lang = "en-US"
    utterance.rate = 0.9
    window.speech_synthesis.speak(utterance)
  }

  fn is_speaking(self) -> Bool {
    window.speech_synthesis.speaking or window.speech_synthesis.pending
  }

  fn hush(self) { window.speech_synthesis.cancel() }
}

// The voice stops when this goes, even if that's because its button has left the page.
unique type Reading {} cleanup Voice.hush()

// There's one voice, and it belongs to the button that was pressed last.
var last_pressed: Text? = none

// `what` tells this button from the others on the screen.
pub view ReadAloud(what: Str, text: Text) {
  var was_started = false
  live is_reading = @was_started and @last_pressed == what

  task read {
    run while @is_reading

    _reading = Reading {}
    Voice.say(text)
    while Voice.is_speaking() { await sleep(250ms) }
    @was_started = false
  }

  <button
    class="ghost small"
    aria-label="{if @is_reading { "Stop reading" } else { "Listen to" }} {what}"
    on.click={(@was_started, @last_pressed) = (not @is_reading, what)}
  >
    <Icon name={if @is_reading { icons.square } else { icons.volume_2 }}/>
    if @is_reading { "Stop" } else { "Listen" }
  </button>
}
