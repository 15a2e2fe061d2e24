import test_tabs { css, open_tab, wait }
import ./learner { answer }

// Has finished by the twentieth time that it's asked, which is after about five seconds.
type FakeVoice { times_asked: Int = 0 }

FakeVoice is Voice {
  fn say(self, _text: Str) {}

  fn is_speaking(edit self) -> Bool {
    @times_asked += 1
    @times_asked < 20
  }

  fn hush(self) {}
}

with test_tabs, Voice = FakeVoice {}

test "the question is read as sentences, and its button is ready again afterward" {
  tab = open_tab("/")
  tab.click("Listen to the question")
  expect tab.is_visible("Stop reading the question")
  wait(6s)
  expect tab.is_visible("Listen to the question")
  expect Voice.say.calls[0].args.text
    == "It's Monday, and you're at Union Depot. You need to be at VA Clinic by 11:15 am. Find any bus that gets you there on time."
}

test "a result is read with its advice, and the voice stops when the learner moves on" {
  tab = open_tab("/")
  answer(tab, ["11:26 am", "11:34 am"])
  tab.click("Listen to the explanation")
  wait(1s)
  expect Voice.hush.calls.size == 0
  tab.click("Next question")
  expect Voice.hush.calls.size == 1
  expect Voice.say.calls[0].args.text.contains("You're 19 minutes late. Too late. This bus reaches")
}
