// A mix-up brings back its skill's small table.
import json
import test_tabs { BrowserTab, css, open_tab }
import ./learner { answer, answer_rightly, open_lesson, saved_drill }
import ./lesson
import ./samples { slips }

with test_tabs

test "a slip on a full table is reviewed on a small one, and loses no right answers" {
  tab = open_lesson(:day, :full, 5, right_answers: 2)
  answer(tab, ["10:12 am at Job Center", "9:49 am at Hospital"])
  tab.click("Next question")
  expect tab.texts(css(".lesson h2")) == ["Review Direction, small table"]
  expect tab.texts(css(".days")) == ["Every day", "Every day"]
  answer_rightly(tab)
  tab.click("Next question")
  expect tab.texts(css(".lesson :is(h2, .punches)")) == ["Days, full table", "2 of 3"]
}

// This works in the small transfer tables of seed 5, but isn't the latest.
pub const early_trip: [Str] = ["3:26 pm", "3:34 pm", "4:18 pm", "4:27 pm"]

// Too tight a change on the full table, after exactly three right answers on the small one.
fn open_after_a_tight_change() -> BrowserTab {
  tab = open_lesson(:transfer, :full, 5)
  answer(tab, [
    "12:26 pm at VA Clinic",
    "12:48 pm at Library, Route 4",
    "12:48 pm at Library, Route 7",
    "12:56 pm at Elm Street",
  ])
  expect slips(saved_drill(tab)) == [0, 0, 0, 0, 1, 0]
  tab
}

pub fn expect_review_for_the_latest(tab: BrowserTab) {
  expect tab.texts(css(".ask, .lesson h2"))
    == ["Find the latest you can leave and still be on time.", "Review Transfers, small table"]
}

test "a finished skill's review asks for the latest trip until it's given, however it's reached" {
  tab = open_after_a_tight_change()
  buttons: List<Text> = each(["Next question"], ["Progress", "Practice Transfers, small table"])
  for button in buttons { tab.click(button) }
  expect_review_for_the_latest(tab)

  // Sometimes the top bus is the latest, so this swaps in tables that have an earlier one.
  drill = saved_drill(tab)
  tab.store(:local, "drill", json.encode(drill).replace(":{drill.in_hand().seed}", ":5"))
  tab.reload()
  answer(tab, early_trip)
  expect tab.texts(css("#outcome")) == ["That works, but you could leave later."]
  expect saved_drill(tab).progress == drill.progress
  tab.click("Next question")
  expect_review_for_the_latest(tab)

  answer_rightly(tab)
  expect tab.texts(css(".ask, #outcome"))
    == ["Find the latest you can leave and still be on time.", "You made it."]
  tab.click("Next question")
  expect tab.texts(css(".ask, .lesson h2"))
    == ["Find any two buses that get you there on time.", "Transfers, full table"]
}

test "a mix-up in an unfinished lesson doesn't make the next question harder" {
  tab = open_tab("/")
  answer(tab, ["10:58 am", "11:14 am"])
  expect tab.texts(css(".finding h3")) == ["Wrong stop"]
  tab.click("Next question")
  expect tab.texts(css(".ask")) == ["Find any bus that gets you there on time."]
}

test "a mix-up in a finished lesson changes the next question, and not the one on the screen" {
  tab = open_lesson(:reading, :full, 5)
  var drill = saved_drill(tab)
  drill.begin(lesson.first, 43)
  tab.store(:local, "drill", json.encode(drill))
  tab.reload()
  answer(tab, ["10:58 am", "11:14 am"])
  expect tab.texts(css(".ask, .finding h3"))
    == ["Find any bus that gets you there on time.", "Wrong stop"]
  tab.click("Next question")
  expect tab.texts(css(".ask")) == ["Find the latest bus that gets you there on time."]
}
