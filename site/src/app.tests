// The page as a whole. Each of its parts is tested beside that part's code.
import test_tabs { css, open_tab }
import ./learner { answer, answer_rightly, open_lesson }

with test_tabs

test "the first visit opens on a small table, with the question and what to tap" {
  tab = open_tab("/")
  expect tab.texts(css(".appointment :is(h2, dd, .ask)")) == [
    "Checkup",
    "Monday",
    "11:15 am",
    "Union Depot",
    "VA Clinic",
    "Find any bus that gets you there on time.",
  ]
  expect tab.texts(css(".leaflet :is(h2, caption, tr)")) == [
    "Route 4 Crosstown",
    "Every day Eastbound to VA Clinic",
    "City Hall Union Depot VA Clinic",
    "10:18 am 10:26 am 10:34 am",
    "10:38 am 10:46 am 10:54 am",
    "10:58 am 11:06 am 11:14 am",
    "11:18 am 11:26 am 11:34 am",
  ]
  expect tab.texts(css(".prompt")) == ["Tap the time you get on at Union Depot."]
}

test "the example in README.md runs as it's shown" {
  tab = open_tab("/")
  answer(tab, ["10:46 am at Union Depot", "10:54 am at VA Clinic"])
  expect tab.texts(css("#outcome, .timeline li, .tally")) == [
    "You made it.",
    "10:46 am You get on Route 4 at Union Depot, going eastbound.",
    "10:54 am You get off at VA Clinic.",
    "11:15 am Your appointment starts. You made it with 21 minutes to spare.",
    "That's 1 of 3 for this lesson.",
  ]
}

test "thirty-six right answers earn the pass, and practice goes on after it" {
  set_time_limit(120s)
  tab = open_tab("/")
  answer(tab, ["10:46 am", "10:54 am"])
  for _ in 1..36 {
    expect not tab.is_visible("Ready to ride")
    tab.click("Next question")
    answer_rightly(tab)
  }

  expect tab.is_visible("Ready to ride")
  tab.click("Next question")
  expect tab.texts(css(".lesson h2")) == ["Direction, full table"]
  answer_rightly(tab)
  expect tab.is_visible("You made it.") and not tab.is_visible("Ready to ride")
  tab.click("Progress")
  expect tab.is_visible("Ready to ride") and tab.count(css(".punched")) == 36
}

test "on paper, a question has its card, map, lesson and timetables, and none of the controls" {
  set_time_limit(120s)
  tab = open_lesson(:home, :full, 11)
  controls = [css(".masthead"), css(".route-bar"), css(".slip"), "Listen to the question"]
  for control in controls { expect tab.is_visible(control) }
  tables = tab.texts(css(".leaflet table"))

  tab.set_printing(true)
  for control in controls { expect not tab.is_visible(control) }
  for part in [".appointment", ".map", ".lesson"] { expect tab.is_visible(css(part)) }
  expect tab.texts(css(".leaflet h2")) == ["Route 4 Crosstown", "Route 21 Hillside"]
  expect tables.size == 8 and tab.texts(css(".leaflet table")) == tables
}

test "no run of clicks, keys and reloads breaks the page" {
  set_time_limit(120s)
  tab = open_lesson(:transfer, :small, 5)
  tab.run_random_steps(150)
  expect tab.is_visible("Reading the Bus Timetable")
}
