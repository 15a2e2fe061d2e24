#!/usr/bin/env python3
"""Listen says when the browser can't read aloud, and only then. This tries the page's own use of
the browser's speech, which the page tests replace with a fake."""
import sys

sys.dont_write_bytecode = True
from support.chromium import open_tab

MESSAGE = "This browser can't read aloud."
IS_SAID = f'[...document.querySelectorAll("[role=status]")].some(it => it.innerText == "{MESSAGE}")'


def speech(voices, speak):
    """A script that replaces the browser's speech. `speak` can send the reading its events."""
    return """{
        let reading
        const send = (name, error) => {
            const [utterance, Kind] = [reading, error ? SpeechSynthesisErrorEvent : SpeechSynthesisEvent]
            if (name != "start") reading = undefined
            setTimeout(() => utterance?.dispatchEvent(new Kind(name, { utterance, error })))
        }
        Object.defineProperty(speechSynthesis, "speaking", { get: () => Boolean(reading) })
        speechSynthesis.getVoices = () => VOICES
        speechSynthesis.cancel = () => reading && send("error", "interrupted")
        speechSynthesis.speak = utterance => { reading = utterance; SPEAK }
        window.finishReading = () => send("end")
    }""".replace("VOICES", voices).replace("SPEAK", speak)


MUTE_BROWSERS = {
    "no voice": speech("[]", 'send("error", "synthesis-failed")'),
    "no speech support": "delete window.speechSynthesis; delete window.SpeechSynthesisUtterance",
}


def expect_an_apology(tab, browser):
    tab.visit(first=browser)
    tab.press("11:06 am")
    assert not tab.run(IS_SAID)
    tab.press("Listen to the question")
    tab.wait_for(IS_SAID)
    assert tab.texts(".appointment button, .slip b") == ["Listen", "11:06 am"]
    assert MESSAGE in tab.texts(".appointment header")[0]
    assert "Something went wrong" not in tab.texts("body")[0]


with open_tab() as tab:
    tab.resize(1280, 800)
    for name, browser in MUTE_BROWSERS.items():
        print(name)
        expect_an_apology(tab, browser)
