#!/usr/bin/env python3
"""Listen says when the browser can't read aloud, and only then. This tries the page's own use of
the browser's speech, which the page tests replace with a fake."""
import sys
import time

sys.dont_write_bytecode = True
from support.chromium import open_tab

MESSAGE = "This browser can't read aloud."
IS_SAID = f'[...document.querySelectorAll("[role=status]")].some(it => it.innerText == "{MESSAGE}")'


def speech(voices, speak):
    """A script that replaces the browser's speech. `speak` can send the reading its events."""
    return """{
        let reading
        const send = (name, error) => {
            const [utterance, Kind] = [reading, error ? SpeechSynthesisErrorEvent : SpeechSynthesisEvent]
            if (name != "start") reading = undefined
            setTimeout(() => utterance?.dispatchEvent(new Kind(name, { utterance, error })))
        }
        Object.defineProperty(speechSynthesis, "speaking", { get: () => Boolean(reading) })
        speechSynthesis.getVoices = () => VOICES
        speechSynthesis.cancel = () => reading && send("error", "interrupted")
        speechSynthesis.speak = utterance => { reading = utterance; SPEAK }
        window.finishReading = () => send("end")
    }""".replace("VOICES", voices).replace("SPEAK", speak)


MUTE_BROWSERS = {
    "no voice": speech("[]", 'send("error", "synthesis-failed")'),
    "no speech support": "delete window.speechSynthesis; delete window.SpeechSynthesisUtterance",
    "speech that's undefined": "Object.defineProperty(window, 'speechSynthesis', { value: undefined })",
    "no utterances": "window.SpeechSynthesisUtterance = undefined",
    "speech that throws": speech("[]", "reading = undefined; throw Error()"),
    "no voice, and the reading is dropped": speech("[]", "reading = undefined"),
    "no voice, and the reading ends unbegun": speech("[]", 'send("end")'),
    "no voice, and the reading waits forever": speech("[]", ""),
}
for error in """audio-busy audio-hardware invalid-argument language-unavailable network not-allowed
        synthesis-failed synthesis-unavailable text-too-long voice-unavailable""".split():
    MUTE_BROWSERS[error] = speech("[{}]", f'send("error", "{error}")')

WORKING_BROWSERS = {
    "a voice": speech("[{}]", 'send("start")'),
    "a voice that's slow to start": speech("[{}]", ""),
    "a voice that isn't listed": speech("[]", 'send("start")'),
}


def expect_an_apology(tab, browser):
    tab.visit(first=browser)
    tab.press("11:06 am")
    assert not tab.run(IS_SAID)
    tab.press("Listen to the question")
    tab.wait_for(IS_SAID)
    assert tab.texts(".appointment button, .slip b") == ["Listen", "11:06 am"]
    assert MESSAGE in tab.texts(".appointment header")[0]
    assert "Something went wrong" not in tab.texts("body")[0]


def expect_no_apology(tab, browser):
    def expect_buttons(*labels, after=0.4):
        time.sleep(after)
        tab.wait_for(f'[...document.querySelectorAll("section header button")].map(it => it.innerText) == "{",".join(labels)}"')
        assert not tab.run(IS_SAID)

    tab.visit(first=browser)
    tab.press("Show me how")
    tab.press("Listen to the question")
    expect_buttons("Stop", "Listen", after=4)
    tab.press("Listen to the explanation")
    expect_buttons("Listen", "Stop")
    tab.press("Stop reading the explanation")
    expect_buttons("Listen", "Listen")

    # A reading may end, or be cut off by another tab's.
    for ending in ["finishReading()", "speechSynthesis.cancel()"]:
        tab.press("Listen to the question")
        expect_buttons("Stop", "Listen")
        tab.run(ending)
        expect_buttons("Listen", "Listen")


with open_tab() as tab:
    tab.resize(1280, 800)
    for name, browser in MUTE_BROWSERS.items():
        print(name)
        expect_an_apology(tab, browser)

    for name, browser in WORKING_BROWSERS.items():
        print(name)
        expect_no_apology(tab, browser)
