// Two tabs share one save, and one of them may not hear what the other has done.
import json
import test_tabs { css, open_tab, wait }
import ./drill { Drill }
import ./learner { answer, flip_check_in, move_on_unheard, open_lesson, saved_drill }

with test_tabs

test "two tabs can't count one question twice, and they move on together" {
  (one, other) = (open_tab("/"), open_tab("/"))
  learner.tap(other, ["10:26 am", "10:34 am"])
  answer(one, ["10:26 am", "10:34 am"])
  wait(1s)
  answer(other, ["10:26 am", "10:34 am"])
  expect other.texts(css(".tally")) == ["That one was for practice. The next one counts."]

  one.click("Next question")
  wait(1s)
  expect other.texts(css(".appointment, .prompt")) == one.texts(css(".appointment, .prompt"))
  expect saved_drill(one).progress.right_answers(lesson.first) == 1
}

test "an answer to a question that another tab has left isn't counted for the new one" {
  tab = open_lesson(:transfer, :small, 5, right_answers: 1)
  learner.tap(tab, ["4:06 pm", "4:14 pm", "4:18 pm", "4:27 pm"])
  moved_on = move_on_unheard(tab)
  tab.click("Check my trip")
  expect saved_drill(tab) == moved_on
  expect tab.texts(css(".lesson h2")) == ["Lines and times, small table"]
  expect tab.count(css(".slip li")) == 2 and tab.count(css(".slip .filled")) == 0
}

test "asking to be shown a question that another tab has left doesn't give the new one away" {
  tab = open_lesson(:transfer, :small, 5)
  moved_on = move_on_unheard(tab)
  tab.click("Show me how")
  expect saved_drill(tab) == moved_on
  expect tab.texts(css(".lesson h2")) == ["Lines and times, small table"]
  expect tab.count(css(".slip li")) == 2 and tab.count(css(".slip .filled")) == 0
}

test "a tab that didn't hear another's answer can't count the question again" {
  tab = open_tab("/")
  learner.tap(tab, ["11:06 am", "11:14 am"])
  var answered = Drill(saving.first_seed)
  expect answered.record(:accepted)
  tab.store(:local, "drill", json.encode(answered), is_heard: false)
  tab.click("Check my trip")
  expect saved_drill(tab) == answered
  expect tab.texts(css(".tally")) == ["That one was for practice. The next one counts."]
}

test "a tab that didn't hear another's answer keeps it on the way to a new question" {
  tab = open_tab("/")
  tab.click("Show me how")
  var answered = saved_drill(tab)
  answered.advance(9)
  expect answered.record(:accepted)
  tab.store(:local, "drill", json.encode(answered), is_heard: false)
  buttons: List<Text> =
    each(["Next question"], ["Progress", "Practice Lines and times, small table"])
  for button in buttons { tab.click(button) }
  expect saved_drill(tab).in_hand() != answered.in_hand()
  expect saved_drill(tab).progress == answered.progress
}

test "another tab's switch takes effect here, and keeps the taps and then the result" {
  (one, other) = (open_tab("/"), open_tab("/"))
  learner.tap(one, ["11:06 am", "11:14 am"])
  flip_check_in(other)
  wait(1s)
  expect one.is_visible("Check in by") and one.texts(css(".slip b")) == ["11:06 am", "11:14 am"]
  one.click("Check my trip")
  flip_check_in(other)
  wait(1s)
  expect one.is_visible("Check in by") and one.texts(css(".finding h3")) == ["Too late"]
}

test "a tab that didn't hear of the switch brings up the new card before it judges or shows" {
  tab = open_tab("/")
  learner.tap(tab, ["11:06 am", "11:14 am"])
  var switched = Drill(saving.first_seed)
  switched.set_check_in(true)
  tab.store(:local, "drill", json.encode(switched), is_heard: false)
  tab.click(each("Check my trip", "Show me how"))
  expect saved_drill(tab) == switched and tab.is_visible("Check in by")
  expect tab.texts(css(".slip b")) == ["11:06 am", "11:14 am"]
}

test "the switch in a tab that has fallen behind keeps the newer save, and drops its own taps" {
  tab = open_lesson(:transfer, :small, 5)
  learner.tap(tab, ["4:06 pm"])
  var moved_on = move_on_unheard(tab)
  flip_check_in(tab)
  moved_on.set_check_in(true)
  expect saved_drill(tab) == moved_on
  expect tab.count(css(".slip li")) == 2 and tab.count(css(".slip .filled")) == 0
}
