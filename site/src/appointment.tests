// The page on the way home.
import test_tabs { css, wait }
import ./learner { answer, open_lesson, saved_drill, tap }
import ./samples { slips }

with test_tabs

test "the card, the slip and the map speak of going home, and leave the sum to the learner" {
  // The rider is ready at 10:55 am.
  tab = open_lesson(:home, :small, 2)
  expect tab.texts(css(".appointment :is(.eyebrow, h2, dt, dd, .ask)")) == [
    "Going home",
    "Shift at the market",
    "Appointment ends",
    "10:40 am",
    "To reach the stop",
    "15 minutes",
    "Day",
    "Saturday",
    "Home by",
    "11:45 am",
    "From",
    "Market Square",
    "Home stop",
    "Food Bank",
    "Find any bus you can catch that gets you home on time.",
  ]
  expect tab.texts(css("figcaption span")) == ["You", "Home"]
  expect tab.name_of(css(".map svg")) == "Map of Alder Falls, from Market Square home to Food Bank"
  expect tab.has_text(css(".lesson p"), "Going home, you work forward.")

  tap(tab, ["11:23 am"])
  expect tab.texts(css(".prompt")) == ["Tap the time you get off at Food Bank (home)."]
  tap(tab, ["11:31 am"])
  expect tab.texts(css(".prompt")) == ["That's the whole trip home. Ready to check?"]
  expect not tab.screen().contains("10:55")

  tab.resize(390, 740)
  expect tab.texts(css(".reminder")) == [
    "Any trip home to Food Bank by 11:45 am on Saturday. Appointment ends 10:40 am. Allow 15 minutes to reach the stop.",
  ]
  tab.click("Check my trip")
  expect tab.texts(css("#outcome")) == ["You made it."]
  expect tab.texts(css(".timeline li")).last() == "11:31 am You're home with 14 minutes to spare."
}

test "a bus that leaves too soon is ringed and counted, and the rider stays at the stop" {
  tab = open_lesson(:home, :small, 5)
  answer(tab, ["1:51 pm", "2:05 pm"])
  expect tab.texts(css(".finding :is(h3, p), .ringed")) == [
    "Left too soon",
    "Your appointment ends at 1:45 pm. Add 15 minutes to reach the stop, and you're ready at 2:00 pm. This bus leaves at 1:51 pm, before you can get there.",
    "1:51 pm",
  ]
  wait(3s)
  expect tab.attribute(css(".rider"), "data-stop") == "elm_street"
  tab.click("Next question")
  expect tab.texts(css(".lesson h2")) == ["New Getting home, small table"]
  tab.click("Progress")
  expect tab.texts(css(".slips")).last() == "Left too soon: 1"
    and slips(saved_drill(tab)) == [0, 0, 0, 0, 0, 1]
}

test "a later trip home isn't accepted when the earliest is asked for, but it's no slip" {
  // The rider is ready at 11:05 am, and has to be home by 12:30 pm.
  tab = open_lesson(:home, :small, 3, right_answers: 1)
  expect tab.texts(css(".ask")) == ["Find the earliest bus you can catch to get home."]
  answer(tab, ["11:40 am", "11:53 am"])
  expect tab.texts(css("#outcome")) == ["That works, but you could be home sooner."]
  expect tab.has_text(css(".finding"), "look further up")
    and slips(saved_drill(tab)) == [0, 0, 0, 0, 0, 0]

  tab.click("Show me how")
  expect tab.texts(css("#outcome")) == ["Work forward to get home"]
  expect tab.texts(css(".time[aria-pressed=true]")) == ["11:05 am", "11:18 am"]
  wait(3s)
  expect tab.attribute(css(".rider"), "data-stop") == "job_center"
}

test "a trip home with a change gives both of its allowances, on the card and on a phone's slip" {
  tab = open_lesson(:home, :full, 5, right_answers: 1)
  tab.resize(390, 740)
  expect tab.texts(css(".change, .ask, .reminder")) == [
    "Change buses at Market Square. Allow at least 10 minutes.",
    "Find the earliest you can get home.",
    "Earliest trip home to Library by 2:30 pm on Sunday. Appointment ends 12:50 pm. Allow 15 minutes to reach the stop, and 10 to change.",
  ]
}

// What the card prints and what Listen reads from it, for checksums.tests.
pub fn all_words(errand: Errand) -> Text {
  printed = details(errand).map(((name, detail)) => "{name} {detail}").join(" ")
  "{occasion(errand)} {printed} {request(errand)} {spoken(errand)}"
}
