import test_tabs { css, open_tab }
import ./learner { answer, answer_rightly, open_lesson }

with test_tabs

test "the record has each lesson's right answers and each kind of mix-up, even after a reload" {
  tab = open_lesson(:day, :full, 5, right_answers: 2)
  answer(tab, ["10:12 am at Job Center", "9:49 am at Hospital"])
  tab.reload()
  tab.click("Progress")
  expect tab.texts(css(".slips")) == [
    "Wrong line, stop or time: 0",
    "Wrong direction: 1",
    "Wrong day: 0",
    "Skipped footnote: 0",
    "Too tight a change: 0",
    "Left too soon: 0",
  ]
  expect tab.texts(css(".lesson-cell")) == [
    "3 of 3 Practice", "3 of 3 Practice",
    "3 of 3 Practice", "3 of 3 After a review",
    "3 of 3 Practice", "2 of 3 After a review",
    "0 of 3 Practice", "0 of 3 Comes later",
    "0 of 3 Comes later", "0 of 3 Comes later",
    "0 of 3 Comes later", "0 of 3 Comes later",
  ]
}

test "a look at the record keeps a half-made trip" {
  tab = open_tab("/")
  learner.tap(tab, ["10:46 am"])
  tab.click("Progress")
  expect tab.count(css(".lesson-cell button")) == 1
  tab.click("Practice")
  expect tab.texts(css(".slip b")) == ["10:46 am"]
}

test "a finished lesson can be practiced again, and again" {
  tab = open_lesson(:footnote, :small, 5)
  tab.click("Progress")
  tab.click("Practice Days, small table")
  expect tab.texts(css(".lesson h2")) == ["Days, small table"]
  answer_rightly(tab)
  expect tab.texts(css(".tally")) == ["Next: Footnotes, small table."]
  tab.click("Another like this")
  expect tab.texts(css(".lesson h2")) == ["Days, small table"]
}

test "starting over asks first" {
  tab = open_lesson(:day, :small, 5)
  tab.click("Progress")
  tab.click("Start over")
  tab.press("escape")
  expect tab.count(css(".punched")) == 12

  tab.click("Start over")
  tab.click("Erase my progress")
  expect tab.texts(css(".lesson :is(h2, .punches)"))
    == ["New Lines and times, small table", "0 of 3"]
}
