import test_tabs { BrowserTab, css, open_tab }
import ./learner { answer, answer_rightly, open_lesson, saved_drill }
import ./samples { slips }

with test_tabs

test "the record has each lesson's right answers and each kind of mix-up, even after a reload" {
  tab = open_lesson(:day, :full, 5, right_answers: 2)
  answer(tab, ["10:12 am at Job Center", "9:49 am at Hospital"])
  tab.reload()
  tab.click("Progress")
  expect tab.texts(css(".slips")) == [
    "Wrong line, stop or time: 0",
    "Wrong direction: 1",
    "Wrong day: 0",
    "Skipped footnote: 0",
    "Too tight a change: 0",
    "Left too soon: 0",
  ]
  expect tab.texts(css(".lesson-cell")) == [
    "3 of 3 Practice", "3 of 3 Practice",
    "3 of 3 Practice", "3 of 3 After a review",
    "3 of 3 Practice", "2 of 3 After a review",
    "0 of 3 Practice", "0 of 3 Comes later",
    "0 of 3 Comes later", "0 of 3 Comes later",
    "0 of 3 Comes later", "0 of 3 Comes later",
  ]
}

test "a look at the record keeps a half-made trip" {
  tab = open_tab("/")
  learner.tap(tab, ["10:46 am"])
  tab.click("Progress")
  expect tab.count(css(".lesson-cell button")) == 1
  tab.click("Practice")
  expect tab.texts(css(".slip b")) == ["10:46 am"]
}

test "a finished lesson can be practiced again, and again" {
  tab = open_lesson(:footnote, :small, 5)
  tab.click("Progress")
  tab.click("Practice Days, small table")
  expect tab.texts(css(".lesson h2")) == ["Days, small table"]
  answer_rightly(tab)
  expect tab.texts(css(".tally")) == ["Next: Footnotes, small table."]
  tab.click("Another like this")
  expect tab.texts(css(".lesson h2")) == ["Days, small table"]
}

test "starting over asks first" {
  tab = open_lesson(:day, :small, 5)
  tab.click("Progress")
  tab.click("Start over")
  tab.press("escape")
  expect tab.count(css(".punched")) == 12

  tab.click("Start over")
  tab.click("Erase my progress")
  expect tab.texts(css(".lesson :is(h2, .punches)"))
    == ["New Lines and times, small table", "0 of 3"]
}

fn track(small: Int, full: Int, slips: Int = 0, needs_review: Bool = false) -> Text {
  `{"right_on_small":`
    + "{small}"
    + `,"right_on_full":`
    + "{full}"
    + `,"slips":`
    + "{slips}"
    + `,"needs_review":`
    + "{needs_review}"
    + `}`
}

// Opens a save as it was written before Getting home, with a Transfers question for the latest
// trip.
fn open_old_save(tracks: [Text], size: Str, is_counted: Bool = false) -> BrowserTab {
  setting = `{"lesson":{"skill":"transfer","size":"` + size + `"},"wants_latest":true,"seed":5}`
  rest = `]},"setting":` + setting + `,"is_counted":` + "{is_counted}" + `}`
  tab = open_tab("/")
  tab.store(:local, "drill", `{"progress":{"tracks":[` + tracks.join(",") + rest)
  tab.reload()
  tab
}

test "someone who finished the five old skills keeps it all, and earns the pass by getting home" {
  set_time_limit(120s)
  done = track(3, 3)
  tab = open_old_save([done, done, track(3, 3, slips: 4), done, done], "full")
  expect tab.texts(css(".appointment :is(dd, .ask)")) == [
    "Saturday",
    "2:00 pm",
    "VA Clinic",
    "Elm Street",
    "Find the latest you can leave and still be on time.",
  ]
  tab.click("Progress")
  expect tab.texts(css(".slips b")) == ["0", "0", "4", "0", "0", "0"]
  expect tab.texts(css(".lesson-cell"))
    == List.filled(10, Text("3 of 3 Practice")) + ["0 of 3 Practice", "0 of 3 Comes later"]
  expect not tab.is_visible("Ready to ride")

  tab.click("Practice")
  tab.click("Show me how")
  var asked = List<(Text, Bool)>()
  for _ in 0..6 {
    expect not tab.is_visible("Ready to ride")
    tab.click("Next question")
    tab.reload()
    asked.push((tab.texts(css(".lesson h2"))[0], saved_drill(tab).in_hand().wants_best))
    answer_rightly(tab)
  }

  (small, full) = ("New Getting home, small table", "Getting home, full table")
  expect asked
    == [(small, false), (small, true), (small, true), (full, false), (full, true), (full, true)]
  expect tab.is_visible("Ready to ride") and slips(saved_drill(tab)) == [0, 0, 4, 0, 0, 0]
  expect tab.texts(css(".pass li"))
    == ["Lines and times", "Direction", "Days", "Footnotes", "Transfers", "Getting home"]
}

test "an old save keeps its reviews and its answered question, and doesn't skip ahead to going home" {
  tracks = [track(4, 3, 1), track(3, 5, 2), track(3, 1, 3, true), track(6, 0, 4), track(2, 0, 5)]
  tab = open_old_save(tracks, "small", is_counted: true)
  answer(tab, ["3:46 pm", "3:54 pm", "4:18 pm", "4:27 pm"])
  expect tab.texts(css(".tally")) == ["That one was for practice. The next one counts."]
  tab.click("Next question")
  tab.reload()
  expect tab.texts(css(".lesson h2")) == ["Review Days, small table"]

  progress = saved_drill(tab).progress
  expect lesson.all().map(it => progress.right_answers(it)) == [4, 3, 3, 5, 3, 1, 6, 0, 2, 0, 0, 0]
  expect slips(saved_drill(tab)) == [1, 2, 3, 4, 5, 0]
  tab.click("Progress")
  expect tab.texts(css(".lesson-cell"))[10..] == ["0 of 3 Comes later", "0 of 3 Comes later"]
}
