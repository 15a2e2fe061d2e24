// The first question is on Monday, from Union Depot to the VA Clinic by 11:15 am.
import test_tabs { css, open_tab, wait }
import ./clock
import ./generator
import ./learner { answer, open_lesson, saved_drill, tap }
import ./samples { slips }
import ./lesson { Lesson }
import ./picks { Picks }
import ./question

with test_tabs

test "the first visit opens on a small table, with the question and what to tap" {
  tab = open_tab("/")
  expect tab.texts(css(".appointment :is(h2, dd, .ask)")) == [
    "Checkup",
    "Monday",
    "11:15 am",
    "Union Depot",
    "VA Clinic",
    "Find any bus that gets you there on time.",
  ]
  expect tab.texts(css(".leaflet :is(h2, caption, tr)")) == [
    "Route 4 Crosstown",
    "Every day Eastbound to VA Clinic",
    "City Hall Union Depot VA Clinic",
    "10:18 am 10:26 am 10:34 am",
    "10:38 am 10:46 am 10:54 am",
    "10:58 am 11:06 am 11:14 am",
    "11:18 am 11:26 am 11:34 am",
  ]
  expect tab.texts(css(".prompt")) == ["Tap the time you get on at Union Depot."]
}

test "every table prints the headings, times and footnotes that the trip is judged by" {
  tab = open_lesson(:transfer, :full, 5)
  tables = generator.question_for(Lesson { skill: :transfer, size: :full }, false, 5).tables
  expect tables.size == 8
  var expected = List<Text>()
  for table in tables {
    expected.push("{table.service.label} {table.heading()}")
    expected.push("Note " + table.stops.map(stop => stop.label).join(" "))
    for bus in table.buses {
      letter = bus.footnote.map(note => "{note.letter} ") else ""
      expected.push(letter + bus.times.map(time => clock.text(time)).join(" "))
    }

    for note in table.buses.filter_map(bus => bus.footnote) {
      expected.push("{note.letter} {note.exception.text()}")
    }
  }

  expect tab.texts(css(".leaflet :is(caption, tr, .footnote)")) == expected
}

test "a question with a change says where it is, and asks for four times" {
  tab = open_lesson(:transfer, :small, 5, right_answers: 1)
  expect tab.texts(css(".change, .ask")) == [
    "Change buses at Market Square. Allow at least 10 minutes.",
    "Find the latest you can leave and still be on time.",
  ]
  tap(tab, ["3:46 pm", "3:54 pm"])
  expect tab.texts(css(".step-words")) == [
    "Get on 3:46 pm at Food Bank",
    "Get off 3:54 pm at Market Square",
    "Get on at Market Square",
    "Get off at River Park",
  ]
  expect tab.texts(css(".prompt")) == ["Tap the time you get on at Market Square."]
}

test "a time can be taken back, and an extra tap changes nothing" {
  tab = open_tab("/")
  tap(tab, ["10:26 am", "10:54 am", "10:38 am"])
  expect tab.is_visible("Your trip is full. To change a time, first tap it again.")
  expect tab.texts(css(".time[aria-pressed=true]")) == ["10:26 am", "10:54 am"]

  tap(tab, ["10:26 am", "10:46 am"])
  expect tab.texts(css(".slip b")) == ["10:46 am", "10:54 am"]
  tab.click("Take back step 2")
  expect tab.texts(css(".time[aria-pressed=true]")) == ["10:46 am"]
  expect tab.texts(css(".prompt")) == ["Tap the time you get off at VA Clinic."]
}

test "an arrival from the wrong column moves over, and is explained as a wrong stop" {
  tab = open_tab("/")
  tap(tab, ["10:58 am", "11:06 am"])
  expect tab.texts(css(".step-words"))
    == ["Get on 11:06 am at Union Depot", "Get off 10:58 am at VA Clinic"]
  expect tab.texts(css(".slip [role=status]"))
    == ["10:58 am moved to step 2, “Get off”. That's the whole trip. Ready to check?"]
  tab.click("Check my trip")
  expect tab.texts(css(".finding h3")) == ["Wrong stop"]
  tab.click("Try this one again")
  expect tab.texts(css(".prompt")) == ["Tap the time you get on at Union Depot."]
}

test "a time with nowhere to move is dropped, and the page says so" {
  tab = open_tab("/")
  tap(tab, ["10:58 am", "11:06 am", "11:14 am"])
  expect tab.texts(css(".slip [role=status]"))
    == ["10:58 am was dropped to make room. That's the whole trip. Ready to check?"]
  tab.click("Check my trip")
  expect tab.texts(css("#outcome")) == ["You made it."]
}

test "a time that belonged to its step is replaced, and the page says so until the next tap" {
  tab = open_tab("/")
  tap(tab, ["10:46 am", "11:06 am"])
  expect tab.texts(css(".step-words")) == ["Get on 11:06 am at Union Depot", "Get off at VA Clinic"]
  expect tab.texts(css(".slip [role=status]"))
    == ["10:46 am was replaced by 11:06 am. Tap the time you get off at VA Clinic."]
  tap(tab, ["11:14 am"])
  expect tab.texts(css(".slip [role=status]")) == ["That's the whole trip. Ready to check?"]
}

test "a trip can be tapped backward, as the lessons teach" {
  tab = open_lesson(:transfer, :small, 5, right_answers: 1)
  answer(tab, ["4:27 pm", "4:18 pm", "3:54 pm", "3:46 pm"])
  expect ["1", "2", "3", "4"].flat_map(step => tab.texts(css(".time[data-step='{step}']")))
    == ["3:46 pm", "3:54 pm", "4:18 pm", "4:27 pm"]
  expect tab.texts(css("#outcome")) == ["You made it."]
}

test "the page accepts every trip that works, and not just the latest" {
  asked = generator.question_for(Lesson { skill: :transfer, size: :small }, false, 5)
  trips = question.workable_trips(asked.errand, asked.cells)
  expect trips.size > 1
  tab = open_lesson(:transfer, :small, 5)
  for planned in trips {
    for cell in Picks.of(planned).slots.filter_map(slot => slot).reversed() {
      tab.click(cell.label())
    }

    tab.click("Check my trip")
    expect tab.texts(css("#outcome")) == ["You made it."]
    tab.reload()
  }
}

test "a double click picks a time once" {
  tab = open_tab("/")
  tab.double_click("10:46 am at Union Depot, Route 4 Eastbound, Every day")
  expect tab.texts(css(".slip b")) == ["10:46 am"]
}

test "a trip can't be checked until it's whole" {
  tab = open_tab("/")
  tap(tab, ["10:46 am"])
  expect tab.is_disabled("Check my trip")
  tap(tab, ["10:54 am"])
  expect not tab.is_disabled("Check my trip")
}

test "an early bus is accepted, played out and counted" {
  tab = open_tab("/")
  answer(tab, ["10:26 am", "10:34 am"])
  expect tab.texts(css("#outcome, .timeline li, .tally")) == [
    "You made it.",
    "10:26 am You get on Route 4 at Union Depot, going eastbound.",
    "10:34 am You get off at VA Clinic.",
    "11:15 am Your appointment starts. You made it with 41 minutes to spare.",
    "That's 1 of 3 for this lesson.",
  ]
  expect tab.is_focused(css("#outcome"))
  expect tab.count(css("button.time:disabled")) == 12

  tab.click("Next question")
  expect tab.texts(css(".ask")) == ["Find the latest bus that gets you there on time."]
  expect tab.count(css(".time[aria-pressed=true]")) == 0 and tab.is_focused(css("#question"))
}

test "a slipped line is shown beside the line that it should have been" {
  tab = open_tab("/")
  answer(tab, ["11:06 am", "10:54 am"])
  expect tab.texts(css(".finding :is(h3, p)")) == [
    "Two different lines",
    "11:06 am and 10:54 am are on different lines, so they're two different buses. Follow one line straight across.",
  ]
  expect tab.texts(css(".clipping tbody tr"))
    == ["10:38 am 10:46 am 10:54 am", "10:58 am 11:06 am 11:14 am"]
  expect tab.texts(css(".ringed")) == ["10:54 am", "11:06 am"]
  expect slips(saved_drill(tab)) == [1, 0, 0, 0, 0, 0]
}

test "the wrong direction and the wrong day in one trip are each named and counted" {
  // Saturday, from the Job Center north to the Hospital.
  tab = open_lesson(:day, :full, 5)
  answer(tab, ["10:30 am at Job Center", "10:07 am at Hospital"])
  expect tab.texts(css(".finding h3")) == ["Wrong direction", "Wrong day"]
  expect tab.texts(css(".about-direction .heading, .about-day .days"))
    == ["Southbound to City Pool", "Monday to Friday"]
  expect slips(saved_drill(tab)) == [0, 1, 1, 0, 0, 0]
}

test "either time in another day's table is the wrong day, and nothing else" {
  // Saturday, from Market Square to River Park by 12:00 pm. The weekend's bus leaves at 11:43 am.
  tab = open_lesson(:day, :small, 1209246)
  (on, off, ringed) = each(
    ("11:43 am", "11:55 am", "11:55 am"),
    ("11:46 am", "11:52 am", "11:46 am"),
    ("11:46 am", "11:55 am", "11:46 am"),
  )
  answer(tab, ["{on} at Market Square", "{off} at River Park"])
  expect tab.texts(css(".finding h3, .about-day .days, .ringed"))
    == ["Wrong day", "Monday to Friday", ringed]
  expect tab.has_text(css(".finding > p"), "This table is headed “Monday to Friday”")
  expect tab.has_text(css(".timeline"), "your bus doesn't come") == (on == "11:46 am")
  expect slips(saved_drill(tab)) == [0, 0, 1, 0, 0, 0]
  tab.click("Next question")
  expect tab.texts(css(".lesson h2")) == ["New Days, small table"]
}

test "getting off in the table for the way back is the wrong direction, on a good bus" {
  // From Union Depot to the VA Clinic by 2:00 pm.
  tab = open_lesson(:direction, :small, 197516)
  answer(tab, ["1:51 pm at Union Depot, Route 4 East", "1:48 pm at VA Clinic, Route 4 West"])
  expect tab.texts(css(".finding h3, .about-direction .heading, .ringed"))
    == ["Wrong direction", "Westbound to City Hall", "1:48 pm"]
  expect tab.has_text(css(".finding > p"), "Use the Eastbound table")
  expect tab.texts(css(".timeline li")) == [
    "1:51 pm You get on Route 4 at Union Depot, going eastbound.",
    "1:59 pm You reach VA Clinic. Your plan said 1:48 pm, but that time is another bus's.",
  ]
  wait(3s)
  expect tab.attribute(css(".rider"), "data-stop") == "va_clinic"
  expect slips(saved_drill(tab)) == [0, 1, 0, 0, 0, 0]
}

test "two lines of the right table are still two different lines" {
  tab = open_tab("/")
  answer(tab, ["10:46 am", "11:14 am"])
  expect tab.texts(css(".finding h3")) == ["Two different lines"]
}

test "a skipped footnote is quoted, and a harmless one is accepted on the second try" {
  // Monday, from Market Square to the Job Center by 11:30 am.
  tab = open_lesson(:footnote, :small, 38, right_answers: 1)
  answer(tab, ["11:06 am", "11:19 am"])
  expect tab.texts(css(".clipping .footnote")) == ["B Does not pick up at Market Square."]
  tab.click("Try this one again")
  answer(tab, ["10:31 am", "10:44 am"])
  expect tab.texts(css("#outcome, .tally"))
    == ["You made it.", "That one was for practice. The next one counts."]
  expect slips(saved_drill(tab)) == [0, 0, 0, 1, 0, 0]
}

test "the wrong column of the right bus isn't blamed on a harmless footnote" {
  // The 10:31 am is the answer, and it reaches the Post Office at 10:37 am.
  tab = open_lesson(:footnote, :small, 38, right_answers: 1)
  expect tab.texts(css(".footnote"))[0] == "A Does not drop off at Post Office."
  answer(tab, ["10:31 am", "10:37 am"])
  expect tab.texts(css(".finding h3")) == ["Wrong stop"]
  expect slips(saved_drill(tab)) == [1, 0, 0, 0, 0, 0]
}

test "a tight change is counted once, however often it's tried" {
  // Ten minutes are needed at Market Square.
  tab = open_lesson(:transfer, :small, 5, right_answers: 1)
  for _ in 0..2 {
    answer(tab, ["4:06 pm", "4:14 pm", "4:18 pm", "4:27 pm"])
    expect tab.texts(css(".finding h3, .ringed")) == ["Too tight a change", "4:14 pm", "4:18 pm"]
    expect tab.texts(css(".clipped-from")) == ["Route 7", "Route 12"]
    tab.click("Try this one again")
  }

  expect slips(saved_drill(tab)) == [0, 0, 0, 0, 1, 0]
}

test "an earlier trip isn't accepted when the latest is asked for, but it's no slip" {
  tab = open_lesson(:transfer, :small, 5, right_answers: 1)
  answer(tab, ["3:26 pm", "3:34 pm", "4:18 pm", "4:27 pm"])
  expect tab.texts(css("#outcome")) == ["That works, but you could leave later."]
  expect tab.has_text(css(".finding"), "Nothing was misread.")
    and slips(saved_drill(tab)) == [0, 0, 0, 0, 0, 0]
}

test "a worked answer marks its trip, and doesn't count even after a reload" {
  tab = open_tab("/")
  tap(tab, ["10:18 am"])
  tab.click("Show me how")
  expect tab.texts(css(".time[aria-pressed=true]")) == ["11:06 am", "11:14 am"]
  expect tab.texts(css(".working li")).last()
    == "Follow the 11:14 am line left to Union Depot. You get on at 11:06 am."

  tab.reload()
  answer(tab, ["11:06 am", "11:14 am"])
  expect tab.texts(css(".tally")) == ["That one was for practice. The next one counts."]
}

test "two tabs can't count one question twice, and they move on together" {
  (one, other) = (open_tab("/"), open_tab("/"))
  tap(other, ["10:26 am", "10:34 am"])
  answer(one, ["10:26 am", "10:34 am"])
  wait(1s)
  answer(other, ["10:26 am", "10:34 am"])
  expect other.texts(css(".tally")) == ["That one was for practice. The next one counts."]

  one.click("Next question")
  wait(1s)
  expect other.texts(css(".appointment, .prompt")) == one.texts(css(".appointment, .prompt"))
  expect saved_drill(one).progress.right_answers(lesson.first) == 1
}

test "practice goes on when nothing can be saved" {
  tab = open_tab("/")
  tab.set_storage_full(true)
  answer(tab, ["10:26 am", "10:34 am"])
  expect tab.texts(css(".tally")) == ["That's 1 of 3 for this lesson."]
  tab.click("Next question")
  expect tab.texts(css(".ask")) == ["Find the latest bus that gets you there on time."]
}

test "the map follows the rider as far as they really get" {
  tab = open_lesson(:transfer, :small, 5, right_answers: 1)
  expect tab.texts(css(".stop.key")) == ["River Park", "Market Square", "Food Bank"]
  expect tab.texts(css(".shield:not(.unused)")) == ["12", "7"]
  expect tab.attribute(css(".rider"), "data-stop") == "food_bank"
  expect tab.is_visible(css(".goal[cx='50'][cy='226']"))

  answer(tab, ["4:06 pm", "4:14 pm", "4:18 pm", "4:27 pm"])
  wait(3s)
  expect tab.attribute(css(".rider"), "data-stop") == "market_square"

  tab.click("Show me how")
  wait(3s)
  expect tab.attribute(css(".rider"), "data-stop") == "river_park"
  expect tab.attribute(css(".trail"), "points") == "120,272 120,200 50,226"
}

test "leaving a trip while it plays puts the rider back at the start" {
  tab = open_lesson(:day, :full, 5)
  answer(tab, ["9:54 am at Job Center", "10:17 am at Hospital"])
  wait(500ms)
  expect tab.attribute(css(".rider"), "data-stop") == "vet_center"
  tab.click("Next question")
  wait(3s)
  from = tab.texts(css(".appointment dd"))[2]
  expect tab.attribute(css(".rider"), "data-stop") == from.lower_ascii().replace(" ", "_")
}

test "on paper, a question has its card, map, lesson and timetables, and none of the controls" {
  set_time_limit(120s)
  tab = open_lesson(:home, :full, 11)
  controls = [css(".masthead"), css(".route-bar"), css(".slip"), "Listen to the question"]
  for control in controls { expect tab.is_visible(control) }
  tables = tab.texts(css(".leaflet table"))

  tab.set_printing(true)
  for control in controls { expect not tab.is_visible(control) }
  for part in [".appointment", ".map", ".lesson"] { expect tab.is_visible(css(part)) }
  expect tab.texts(css(".leaflet h2")) == ["Route 4 Crosstown", "Route 21 Hillside"]
  expect tables.size == 8 and tab.texts(css(".leaflet table")) == tables
}

test "no run of clicks, keys and reloads breaks the page" {
  set_time_limit(120s)
  tab = open_lesson(:transfer, :small, 5)
  tab.run_random_steps(150)
  expect tab.is_visible("Reading the Bus Timetable")
}
