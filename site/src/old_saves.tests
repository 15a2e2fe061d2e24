// Saves that earlier versions of the page wrote. Each is written out as text, since today's code
// would only write what it can read. Those with five tracks are from before Getting home.
import json
import test_tabs { css }
import ./check_in_switch { look_at_switch, plain_times, times }
import ./drill { Drill }
import ./learner { answer, answer_rightly, open_save, saved_drill }
import ./lesson
import ./review { early_trip, expect_review_for_the_latest }
import ./samples { slips }

with test_tabs

test "a save from before Getting home is read, unless it skips ahead" {
  saved = `
    {
      "progress":{"tracks":[{},{},{},{},{}]},
      "setting":{"lesson":{"skill":"reading","size":"small"},"wants_latest":false,"seed":7},
      "is_counted":false
    }
    `
  expect json.try_decode<Drill>(saved) == Drill(7)
  expect json.try_decode<Drill>(saved.replace(`{}]`, `{"right_on_small":1}]`)) is none
  expect json.try_decode<Drill>(saved.replace(`"reading"`, `"home"`)) is none
}

test "someone who finished the five old skills keeps it all, and earns the pass by getting home" {
  set_time_limit(120s)
  save = `
    {
      "progress":{"tracks":[
        {"right_on_small":3,"right_on_full":3,"slips":0,"needs_review":false},
        {"right_on_small":3,"right_on_full":3,"slips":0,"needs_review":false},
        {"right_on_small":3,"right_on_full":3,"slips":4,"needs_review":false},
        {"right_on_small":3,"right_on_full":3,"slips":0,"needs_review":false},
        {"right_on_small":3,"right_on_full":3,"slips":0,"needs_review":false}
      ]},
      "setting":{"lesson":{"skill":"transfer","size":"full"},"wants_latest":true,"seed":5},
      "is_counted":false
    }
    `
  tab = open_save(save)
  expect tab.texts(css(".appointment :is(dd, .ask)")) == [
    "Saturday",
    "2:00 pm",
    "VA Clinic",
    "Elm Street",
    "Find the latest you can leave and still be on time.",
  ]
  tab.click("Progress")
  expect tab.texts(css(".slips b")) == ["0", "0", "4", "0", "0", "0"]
  expect tab.texts(css(".lesson-cell"))
    == List.filled(10, Text("3 of 3 Practice")) + ["0 of 3 Practice", "0 of 3 Comes later"]
  expect not tab.is_visible("Ready to ride")

  tab.click("Practice")
  tab.click("Show me how")
  var asked = List<(Text, Bool)>()
  for _ in 0..6 {
    expect not tab.is_visible("Ready to ride")
    tab.click("Next question")
    tab.reload()
    asked.push((tab.texts(css(".lesson h2"))[0], saved_drill(tab).in_hand().wants_best))
    answer_rightly(tab)
  }

  (small, full) = ("New Getting home, small table", "Getting home, full table")
  expect asked
    == [(small, false), (small, true), (small, true), (full, false), (full, true), (full, true)]
  expect tab.is_visible("Ready to ride") and slips(saved_drill(tab)) == [0, 0, 4, 0, 0, 0]
  expect tab.texts(css(".pass li"))
    == ["Lines and times", "Direction", "Days", "Footnotes", "Transfers", "Getting home"]
}

test "an old save keeps its reviews and its answered question, and doesn't skip ahead to going home" {
  save = `
    {
      "progress":{"tracks":[
        {"right_on_small":4,"right_on_full":3,"slips":1,"needs_review":false},
        {"right_on_small":3,"right_on_full":5,"slips":2,"needs_review":false},
        {"right_on_small":3,"right_on_full":1,"slips":3,"needs_review":true},
        {"right_on_small":6,"right_on_full":0,"slips":4,"needs_review":false},
        {"right_on_small":2,"right_on_full":0,"slips":5,"needs_review":false}
      ]},
      "setting":{"lesson":{"skill":"transfer","size":"small"},"wants_latest":true,"seed":5},
      "is_counted":true
    }
    `
  tab = open_save(save)
  answer(tab, ["3:46 pm", "3:54 pm", "4:18 pm", "4:27 pm"])
  expect tab.texts(css(".tally")) == ["That one was for practice. The next one counts."]
  tab.click("Next question")
  tab.reload()
  expect tab.texts(css(".lesson h2")) == ["Review Days, small table"]

  progress = saved_drill(tab).progress
  expect lesson.all().map(it => progress.right_answers(it)) == [4, 3, 3, 5, 3, 1, 6, 0, 2, 0, 0, 0]
  expect slips(saved_drill(tab)) == [1, 2, 3, 4, 5, 0]
  tab.click("Progress")
  expect tab.texts(css(".lesson-cell"))[10..] == ["0 of 3 Comes later", "0 of 3 Comes later"]
}

test "a review that was saved as taking any trip opens, and asks for the latest" {
  save = `
    {
      "progress":{"tracks":[
        {"right_on_small":3,"right_on_full":3,"slips":0,"needs_review":false},
        {"right_on_small":3,"right_on_full":3,"slips":0,"needs_review":false},
        {"right_on_small":3,"right_on_full":3,"slips":0,"needs_review":false},
        {"right_on_small":3,"right_on_full":3,"slips":0,"needs_review":false},
        {"right_on_small":3,"right_on_full":0,"slips":1,"needs_review":true}
      ]},
      "setting":{"lesson":{"skill":"transfer","size":"small"},"wants_latest":false,"seed":5},
      "is_counted":false
    }
    `
  tab = open_save(save)
  expect_review_for_the_latest(tab)
  answer(tab, early_trip)
  expect tab.texts(css("#outcome")) == ["That works, but you could leave later."]
  tab.click("Try this one again")
  expect_review_for_the_latest(tab)
}

test "a save from before the switch opens with it off, and keeps its question, counts and reviews" {
  save = `
    {
      "progress":{"stet_version":2,"tracks":[
        {"right_on_small":4,"right_on_full":3,"slips":1,"needs_review":false},
        {"right_on_small":3,"right_on_full":2,"slips":2,"needs_review":true},
        {"right_on_small":1,"right_on_full":0,"slips":0,"needs_review":false},
        {"right_on_small":0,"right_on_full":0,"slips":0,"needs_review":false},
        {"right_on_small":0,"right_on_full":0,"slips":0,"needs_review":false},
        {"right_on_small":0,"right_on_full":0,"slips":0,"needs_review":false}
      ]},
      "setting":{"lesson":{"skill":"reading","size":"small"},"wants_latest":true,"seed":43},
      "is_counted":false
    }
    `
  tab = open_save(save)
  expect look_at_switch(tab) == "off" and times(tab) == plain_times
  expect tab.texts(css(".ask")) == ["Find the latest bus that gets you there on time."]
  tab.click("Progress")
  expect tab.texts(css(".slips b")) == ["1", "2", "0", "0", "0", "0"]
  expect tab.texts(css(".lesson-cell"))[2..5]
    == ["3 of 3 Practice", "2 of 3 After a review", "1 of 3 Practice"]

  before = saved_drill(tab).progress
  tab.click(learner.check_in_switch)
  expect saved_drill(tab).checks_in_early and saved_drill(tab).progress == before
}

test "a save with the switch on or off keeps its course, and an answered question stays answered" {
  (was_on, is_counted) = (each(false, true), each(false, true))
  save = `
    {
      "progress":{"stet_version":2,"tracks":[
        {"right_on_small":4,"right_on_full":1,"slips":2,"needs_review":true},{},{},{},{},{}
      ]},
      "setting":{
        "lesson":{"skill":"reading","size":"small"},"wants_latest":true,"seed":43,
        "is_planned_for_check_in":WAS_ON,"wants_check_in":WAS_ON
      },
      "is_counted":IS_COUNTED,
      "checks_in_early":WAS_ON
    }
    `
  tab = open_save(save.replace("WAS_ON", "{was_on}").replace("IS_COUNTED", "{is_counted}"))
  expect tab.texts(css(".lesson h2")) == ["Review Lines and times, small table"]
  expect if was_on { tab.is_visible("Check in by") } else { times(tab) == plain_times }

  answer_rightly(tab)
  track = saved_drill(tab).progress.track(:reading)
  expect (track.right_on_small, track.right_on_full, track.slips, track.needs_review)
    == (if is_counted { 4 } else { 5 }, 1, 2, is_counted)
}
