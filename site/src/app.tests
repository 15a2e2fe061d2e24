// The first question is on Monday, from Union Depot to the VA Clinic by 11:15 am.
import test_tabs { css, open_tab }
import ./clock
import ./generator
import ./learner { open_lesson, tap }
import ./lesson { Lesson }

with test_tabs

test "the first visit opens on a small table, with the question and what to tap" {
  tab = open_tab("/")
  expect tab.texts(css(".appointment :is(h2, dd, .ask)")) == [
    "Checkup",
    "Monday",
    "11:15 am",
    "Union Depot",
    "VA Clinic",
    "Find any bus that gets you there on time.",
  ]
  expect tab.texts(css(".leaflet :is(h2, caption, tr)")) == [
    "Route 4 Crosstown",
    "Every day Eastbound to VA Clinic",
    "City Hall Union Depot VA Clinic",
    "10:18 am 10:26 am 10:34 am",
    "10:38 am 10:46 am 10:54 am",
    "10:58 am 11:06 am 11:14 am",
    "11:18 am 11:26 am 11:34 am",
  ]
  expect tab.texts(css(".prompt")) == ["Tap the time you get on at Union Depot."]
}

test "every table prints the headings, times and footnotes that the trip is judged by" {
  tab = open_lesson(:transfer, :full, 5)
  tables = generator.question_for(Lesson { skill: :transfer, size: :full }, false, 5).tables
  expect tables.size == 8
  var expected = List<Text>()
  for table in tables {
    expected.push("{table.service.label} {table.heading()}")
    expected.push("Note " + table.stops.map(stop => stop.label).join(" "))
    for bus in table.buses {
      letter = bus.footnote.map(note => "{note.letter} ") else ""
      expected.push(letter + bus.times.map(time => clock.text(time)).join(" "))
    }

    for note in table.buses.filter_map(bus => bus.footnote) {
      expected.push("{note.letter} {note.exception.text()}")
    }
  }

  expect tab.texts(css(".leaflet :is(caption, tr, .footnote)")) == expected
}

test "a question with a change says where it is, and asks for four times" {
  tab = open_lesson(:transfer, :small, 5, right_answers: 1)
  expect tab.texts(css(".change, .ask")) == [
    "Change buses at Market Square. Allow at least 10 minutes.",
    "Find the latest you can leave and still be on time.",
  ]
  tap(tab, ["3:46 pm", "3:54 pm"])
  expect tab.texts(css(".step-words")) == [
    "Get on 3:46 pm at Food Bank",
    "Get off 3:54 pm at Market Square",
    "Get on at Market Square",
    "Get off at River Park",
  ]
  expect tab.texts(css(".prompt")) == ["Tap the time you get on at Market Square."]
}

test "a time can be taken back, and an extra tap changes nothing" {
  tab = open_tab("/")
  tap(tab, ["10:26 am", "10:54 am", "10:46 am"])
  expect tab.is_visible("Your trip is full. To change a time, first tap it again.")
  expect tab.texts(css(".time[aria-pressed=true]")) == ["10:26 am", "10:54 am"]

  tap(tab, ["10:26 am", "10:46 am"])
  expect tab.texts(css(".slip b")) == ["10:46 am", "10:54 am"]
  tab.click("Take back step 2")
  expect tab.texts(css(".time[aria-pressed=true]")) == ["10:46 am"]
  expect tab.texts(css(".prompt")) == ["Tap the time you get off at VA Clinic."]
}

test "a double click picks a time once" {
  tab = open_tab("/")
  tab.double_click("10:46 am at Union Depot, Route 4 Eastbound, Every day")
  expect tab.texts(css(".slip b")) == ["10:46 am"]
}
