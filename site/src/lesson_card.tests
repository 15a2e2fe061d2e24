import test_tabs { css, open_tab }
import ./learner { answer, open_lesson }

with test_tabs

test "the first lesson explains the table, and then how to find the latest bus" {
  tab = open_tab("/")
  expect tab.texts(css(".lesson :is(h2, .punches)"))
    == ["New Lines and times, small table", "0 of 3"]
  expect tab.has_text(css(".lesson p"), "Each column is a stop")
  answer(tab, ["10:46 am", "10:54 am"])
  tab.click("Next question")
  expect tab.texts(css(".lesson .punches")) == ["1 of 3"] and tab.count(css(".punched")) == 1
  expect tab.has_text(css(".lesson p"), "For the latest bus")
}

test "the third right answer on a small table leads to a full one" {
  tab = open_lesson(:direction, :small, 5, right_answers: 2)
  answer(tab, ["2:04 pm at Elm Street", "2:18 pm"])
  expect tab.texts(css(".tally")) == ["Lesson finished. Next: Direction, full table."]
  tab.click("Next question")
  expect tab.texts(css(".lesson h2")) == ["Direction, full table"]
  expect tab.count(css(".leaflet th")) == 10
  expect tab.texts(css(".course .learned")) == ["Lines and times"]
  expect tab.texts(css(".course .familiar")) == ["Lines and times", "Direction"]
  expect tab.texts(css(".course [aria-current]")) == ["Direction"]
}
