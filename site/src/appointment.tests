// How each kind of errand is put to the learner. The cards with a check-in time are tested in
// check_in_switch.tests.
import test_tabs { css }
import ./learner { open_lesson, tap }

with test_tabs

test "a question with a change says where it is, and asks for four times" {
  tab = open_lesson(:transfer, :small, 5, right_answers: 1)
  expect tab.texts(css(".change, .ask")) == [
    "Change buses at Market Square. Allow at least 10 minutes.",
    "Find the latest you can leave and still be on time.",
  ]
  tap(tab, ["3:46 pm", "3:54 pm"])
  expect tab.texts(css(".step-words")) == [
    "Get on 3:46 pm at Food Bank",
    "Get off 3:54 pm at Market Square",
    "Get on at Market Square",
    "Get off at River Park",
  ]
  expect tab.texts(css(".prompt")) == ["Tap the time you get on at Market Square."]
}

test "the card, the slip and the map speak of going home, and leave the sum to the learner" {
  // The rider is ready at 10:55 am.
  tab = open_lesson(:home, :small, 2)
  expect tab.texts(css(".appointment :is(.eyebrow, h2, dt, dd, .ask)")) == [
    "Going home",
    "Shift at the market",
    "Appointment ends",
    "10:40 am",
    "To reach the stop",
    "15 minutes",
    "Day",
    "Saturday",
    "Home by",
    "11:45 am",
    "From",
    "Market Square",
    "Home stop",
    "Food Bank",
    "Find any bus you can catch that gets you home on time.",
  ]
  expect tab.texts(css("figcaption span")) == ["You", "Home"]
  expect tab.name_of(css(".map svg")) == "Map of Alder Falls, from Market Square home to Food Bank"
  expect tab.has_text(css(".lesson p"), "Going home, you work forward.")

  tap(tab, ["11:23 am"])
  expect tab.texts(css(".prompt")) == ["Tap the time you get off at Food Bank (home)."]
  tap(tab, ["11:31 am"])
  expect tab.texts(css(".prompt")) == ["That's the whole trip home. Ready to check?"]
  expect not tab.screen().contains("10:55")

  tab.resize(390, 740)
  expect tab.texts(css(".reminder")) == [
    "Any trip home to Food Bank by 11:45 am on Saturday. Appointment ends 10:40 am. Allow 15 minutes to reach the stop.",
  ]
  tab.click("Check my trip")
  expect tab.texts(css("#outcome")) == ["You made it."]
  expect tab.texts(css(".timeline li")).last() == "11:31 am You're home with 14 minutes to spare."
}

test "a trip home with a change gives both of its allowances, on the card and on a phone's slip" {
  tab = open_lesson(:home, :full, 5, right_answers: 1)
  tab.resize(390, 740)
  expect tab.texts(css(".change, .ask, .reminder")) == [
    "Change buses at Market Square. Allow at least 10 minutes.",
    "Find the earliest you can get home.",
    "Earliest trip home to Library by 2:30 pm on Sunday. Appointment ends 12:50 pm. Allow 15 minutes to reach the stop, and 10 to change.",
  ]
}

// What the card prints and what Listen reads from it, for checksums.tests.
pub fn all_words(errand: Errand) -> Text {
  printed = details(errand).map(((name, detail)) => "{name} {detail}").join(" ")
  "{occasion(errand)} {printed} {request(errand)} {spoken(errand)}"
}
