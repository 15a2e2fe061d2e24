import test_tabs { BrowserTab, css, open_tab, wait }
import ./learner { answer, flip_check_in, open_lesson }

// A reading has finished by the twentieth time that it's asked, which is after about five seconds.
// As in a browser, a hush ends whichever reading there is.
type FakeVoice { is_busy: Bool = false, times_asked: Int = 0 }

FakeVoice is Voice {
  fn say(edit self, _text: Str) {
    if @is_busy { panic("this reading would have to wait for another") }
    (@is_busy, @times_asked) = (true, 0)
  }

  fn speech(edit self) -> Speech {
    @times_asked += 1
    if @is_busy and @times_asked < 20 { :going } else { :over }
  }

  fn hush(edit self) { @is_busy = false }
}

with test_tabs, Voice = FakeVoice {}

test "the question is read as sentences, and its button is ready again afterward" {
  tab = open_tab("/")
  tab.click("Listen to the question")
  expect tab.is_visible("Stop reading the question")
  wait(6s)
  expect tab.is_visible("Listen to the question")
  expect Voice.say.calls[0].args.text
    == "It's Monday, and you're at Union Depot. You need to be at VA Clinic by 11:15 am. Find any bus that gets you there on time."
}

test "a question with a change is read with its stop and its minutes" {
  open_lesson(:transfer, :small, 5, right_answers: 1).click("Listen to the question")
  expect Voice.say.calls[0].args.text
    == "It's Wednesday, and you're at Food Bank. You need to be at River Park by 4:30 pm. Change buses at Market Square, and allow at least 10 minutes. Find the latest you can leave and still be on time."
}

test "a trip home with a change is read with both of its allowances" {
  open_lesson(:home, :full, 11).click("Listen to the question")
  expect Voice.say.calls[0].args.text
    == "It's Friday, and you're at City Hall. Your appointment ends at 9:55 am, and you need 10 minutes to reach the stop. You need to be home at Job Center by 12:00 pm. Change buses at Union Depot, and allow at least 10 minutes. Find any two buses you can catch that get you home on time."
}

test "a result is read with its advice, and the voice stops when the learner moves on" {
  tab = open_tab("/")
  answer(tab, ["11:26 am", "11:34 am"])
  tab.click("Listen to the explanation")
  wait(1s)
  expect Voice.hush.calls.size == 0
  tab.click("Next question")
  expect Voice.hush.calls.size == 1
  expect Voice.say.calls[0].args.text.contains("You're 19 minutes late. Too late. This bus reaches")
}

test "a trip home is read without its sum, until the answer is explained" {
  tab = open_lesson(:home, :small, 5)
  tab.click("Listen to the question")
  expect Voice.say.calls[0].args.text
    == "It's Friday, and you're at Elm Street. Your appointment ends at 1:45 pm, and you need 15 minutes to reach the stop. You need to be home at Legion Hall by 3:00 pm. Find any bus you can catch that gets you home on time."
  answer(tab, ["1:51 pm", "2:05 pm"])
  tab.click("Listen to the explanation")
  said = Voice.say.calls[1].args.text
  expect said.contains("you start for home") and said.contains("you're ready at 2:00 pm")
}

test "with the switch on, the question, the result and the worked answer are read by check-in" {
  tab = open_tab("/")
  flip_check_in(tab)
  tab.click("Listen to the question")
  expect Voice.say.calls[0].args.text
    == "It's Monday, and you're at Union Depot. Your appointment is at 11:15 am. You need to check in at VA Clinic by 11:00 am. Find any bus that gets you there on time."
  answer(tab, ["11:06 am", "11:14 am"])
  tab.click("Listen to the explanation")
  said = Voice.say.calls[1].args.text
  expect said.contains("14 minutes late for check-in")
    and said.contains("check-in time is 11:00 am")
  tab.click("Show me how")
  tab.click("Listen to the explanation")
  expect Voice.say.calls[2].args.text.starts_with("Start from your check-in time, 11:00 am.")
}

fn buttons(tab: BrowserTab) -> List<Text> {
  tab.texts(css(":is(.appointment, .outcome) header button"))
}

test "each Listen button stops the other's reading, and starts its own from the top" {
  tab = open_tab("/")
  answer(tab, ["11:06 am", "11:14 am"])
  tab.click("Listen to the question")
  wait(1s)
  expect buttons(tab) == ["Stop", "Listen"]

  tab.click("Listen to the explanation")
  expect Voice.say.calls[1].args.text.starts_with("You made it.")
  wait(1s)
  expect buttons(tab) == ["Listen", "Stop"] and Voice.hush.calls.size == 1

  tab.click("Listen to the question")
  expect Voice.say.calls[2].args.text.starts_with("It's Monday")
  wait(1s)
  expect buttons(tab) == ["Stop", "Listen"] and Voice.hush.calls.size == 2

  tab.click("Stop reading the question")
  wait(10s)
  expect buttons(tab) == ["Listen", "Listen"]
  expect Voice.say.calls.size == 3 and Voice.hush.calls.size == 3
}

test "a reading that was left behind doesn't start again with the next result" {
  tab = open_tab("/")
  answer(tab, ["11:26 am", "11:34 am"])
  tab.click("Listen to the explanation")
  tab.click("Show me how")
  wait(1s)
  expect buttons(tab) == ["Listen", "Listen"] and Voice.say.calls.size == 1
}

test "a result that goes away doesn't stop the question's reading" {
  tab = open_tab("/")
  answer(tab, ["11:26 am", "11:34 am"])
  tab.click("Listen to the explanation")
  tab.click("Listen to the question")
  tab.click("Try this one again")
  wait(1s)
  expect buttons(tab) == ["Stop"] and Voice.hush.calls.size == 1
}

test "a reading that fails says so beside its own button, until that's pressed again" {
  tab = open_tab("/")
  answer(tab, ["11:06 am", "11:14 am"])
  Voice.speech.answer_next(:failed)
  tab.click("Listen to the explanation")
  wait(1s)
  expect tab.texts(css(".outcome header [role=status]")) == ["This browser can't read aloud."]
  expect buttons(tab) == ["Listen", "Listen"] and tab.count(css(".apology")) == 1

  tab.click("Listen to the explanation")
  wait(1s)
  expect buttons(tab) == ["Listen", "Stop"] and tab.count(css(".apology")) == 0
}
