// What the page shows and counts once a trip is checked, or its answer is shown.
import test_tabs { css, open_tab, wait }
import ./generator
import ./learner { answer, open_lesson, saved_drill, tap }
import ./lesson { Lesson }
import ./picks { Picks }
import ./question
import ./samples { slips }

with test_tabs

test "the page accepts every trip that works, and not just the latest" {
  asked = generator.question_for(Lesson { skill: :transfer, size: :small }, false, 5)
  trips = question.workable_trips(asked.errand, asked.cells)
  expect trips.size > 1
  tab = open_lesson(:transfer, :small, 5)
  for planned in trips {
    for cell in Picks.of(planned).slots.filter_map(slot => slot).reversed() {
      tab.click(cell.label())
    }

    tab.click("Check my trip")
    expect tab.texts(css("#outcome")) == ["You made it."]
    tab.reload()
  }
}

test "an early bus is accepted, played out and counted" {
  tab = open_tab("/")
  answer(tab, ["10:26 am", "10:34 am"])
  expect tab.texts(css("#outcome, .timeline li, .tally")) == [
    "You made it.",
    "10:26 am You get on Route 4 at Union Depot, going eastbound.",
    "10:34 am You get off at VA Clinic.",
    "11:15 am Your appointment starts. You made it with 41 minutes to spare.",
    "That's 1 of 3 for this lesson.",
  ]
  expect tab.is_focused(css("#outcome"))
  expect tab.count(css("button.time:disabled")) == 12

  tab.click("Next question")
  expect tab.texts(css(".ask")) == ["Find the latest bus that gets you there on time."]
  expect tab.count(css(".time[aria-pressed=true]")) == 0 and tab.is_focused(css("#question"))
}

test "a trip that gets home at the very deadline is accepted" {
  tab = open_lesson(:home, :small, 24)
  expect tab.texts(css(".appointment dd"))[3..] == ["2:00 pm", "Hospital", "Union Depot"]
  answer(tab, ["1:52 pm", "2:00 pm"])
  expect tab.texts(css("#outcome, .timeline li:last-child"))
    == ["You made it.", "2:00 pm You're home on the dot."]
}

test "a slipped line is shown beside the line that it should have been" {
  tab = open_tab("/")
  answer(tab, ["11:06 am", "10:54 am"])
  expect tab.texts(css(".finding :is(h3, p)")) == [
    "Two different lines",
    "11:06 am and 10:54 am are on different lines, so they're two different buses. Follow one line straight across.",
  ]
  expect tab.texts(css(".clipping tbody tr"))
    == ["10:38 am 10:46 am 10:54 am", "10:58 am 11:06 am 11:14 am"]
  expect tab.texts(css(".ringed")) == ["10:54 am", "11:06 am"]
  expect slips(saved_drill(tab)) == [1, 0, 0, 0, 0, 0]
}

test "the wrong direction and the wrong day in one trip are each named and counted" {
  // Saturday, from the Job Center north to the Hospital.
  tab = open_lesson(:day, :full, 5)
  answer(tab, ["10:30 am at Job Center", "10:07 am at Hospital"])
  expect tab.texts(css(".finding h3")) == ["Wrong direction", "Wrong day"]
  expect tab.texts(css(".about-direction .heading, .about-day .days"))
    == ["Southbound to City Pool", "Monday to Friday"]
  expect slips(saved_drill(tab)) == [0, 1, 1, 0, 0, 0]
}

test "either time in another day's table is the wrong day, and nothing else" {
  // Saturday, from Market Square to River Park by 12:00 pm. The weekend's bus leaves at 11:43 am.
  tab = open_lesson(:day, :small, 1209246)
  (on, off, ringed) = each(
    ("11:43 am", "11:55 am", "11:55 am"),
    ("11:46 am", "11:52 am", "11:46 am"),
    ("11:46 am", "11:55 am", "11:46 am"),
  )
  answer(tab, ["{on} at Market Square", "{off} at River Park"])
  expect tab.texts(css(".finding h3, .about-day .days, .ringed"))
    == ["Wrong day", "Monday to Friday", ringed]
  expect tab.has_text(css(".finding > p"), "This table is headed “Monday to Friday”")
  expect tab.has_text(css(".timeline"), "your bus doesn't come") == (on == "11:46 am")
  expect slips(saved_drill(tab)) == [0, 0, 1, 0, 0, 0]
  tab.click("Next question")
  expect tab.texts(css(".lesson h2")) == ["New Days, small table"]
}

test "getting off in the table for the way back is the wrong direction, on a good bus" {
  // From Union Depot to the VA Clinic by 2:00 pm.
  tab = open_lesson(:direction, :small, 197516)
  answer(tab, ["1:51 pm at Union Depot, Route 4 East", "1:48 pm at VA Clinic, Route 4 West"])
  expect tab.texts(css(".finding h3, .about-direction .heading, .ringed"))
    == ["Wrong direction", "Westbound to City Hall", "1:48 pm"]
  expect tab.has_text(css(".finding > p"), "Use the Eastbound table")
  expect tab.texts(css(".timeline li")) == [
    "1:51 pm You get on Route 4 at Union Depot, going eastbound.",
    "1:59 pm You reach VA Clinic. Your plan said 1:48 pm, but that time is another bus's.",
  ]
  wait(3s)
  expect tab.attribute(css(".rider"), "data-stop") == "va_clinic"
  expect slips(saved_drill(tab)) == [0, 1, 0, 0, 0, 0]
}

test "two lines of the right table are still two different lines" {
  tab = open_tab("/")
  answer(tab, ["10:46 am", "11:14 am"])
  expect tab.texts(css(".finding h3")) == ["Two different lines"]
}

test "getting off at a stop that's behind the rider takes them to the end of the line" {
  tab = open_tab("/")
  answer(tab, ["11:06 am at Union Depot", "10:58 am at City Hall"])
  expect tab.texts(css(".timeline li:last-child, .finding h3")) == [
    "11:14 am You watch for City Hall, but it never comes. You end up at VA Clinic.",
    "Wrong stop",
  ]
}

test "a skipped footnote is quoted, and a harmless one is accepted on the second try" {
  // Monday, from Market Square to the Job Center by 11:30 am.
  tab = open_lesson(:footnote, :small, 38, right_answers: 1)
  answer(tab, ["11:06 am", "11:19 am"])
  expect tab.texts(css(".clipping .footnote")) == ["B Does not pick up at Market Square."]
  tab.click("Try this one again")
  answer(tab, ["10:31 am", "10:44 am"])
  expect tab.texts(css("#outcome, .tally"))
    == ["You made it.", "That one was for practice. The next one counts."]
  expect slips(saved_drill(tab)) == [0, 0, 0, 1, 0, 0]
}

test "the wrong column of the right bus isn't blamed on a harmless footnote" {
  // The 10:31 am is the answer, and it reaches the Post Office at 10:37 am.
  tab = open_lesson(:footnote, :small, 38, right_answers: 1)
  expect tab.texts(css(".footnote"))[0] == "A Does not drop off at Post Office."
  answer(tab, ["10:31 am", "10:37 am"])
  expect tab.texts(css(".finding h3")) == ["Wrong stop"]
  expect slips(saved_drill(tab)) == [1, 0, 0, 0, 0, 0]
}

test "a tight change is counted once, however often it's tried" {
  // Ten minutes are needed at Market Square.
  tab = open_lesson(:transfer, :small, 5, right_answers: 1)
  for _ in 0..2 {
    answer(tab, ["4:06 pm", "4:14 pm", "4:18 pm", "4:27 pm"])
    expect tab.texts(css(".finding h3, .ringed")) == ["Too tight a change", "4:14 pm", "4:18 pm"]
    expect tab.texts(css(".clipped-from")) == ["Route 7", "Route 12"]
    tab.click("Try this one again")
  }

  expect slips(saved_drill(tab)) == [0, 0, 0, 0, 1, 0]
}

test "a bus that leaves too soon is ringed and counted, and the rider stays at the stop" {
  tab = open_lesson(:home, :small, 5)
  answer(tab, ["1:51 pm", "2:05 pm"])
  expect tab.texts(css(".finding :is(h3, p), .ringed")) == [
    "Left too soon",
    "Your appointment ends at 1:45 pm. Add 15 minutes to reach the stop, and you're ready at 2:00 pm. This bus leaves at 1:51 pm, before you can get there.",
    "1:51 pm",
  ]
  wait(3s)
  expect tab.attribute(css(".rider"), "data-stop") == "elm_street"
  tab.click("Next question")
  expect tab.texts(css(".lesson h2")) == ["New Getting home, small table"]
  tab.click("Progress")
  expect tab.texts(css(".slips")).last() == "Left too soon: 1"
    and slips(saved_drill(tab)) == [0, 0, 0, 0, 0, 1]
}

test "an earlier trip isn't accepted when the latest is asked for, but it's no slip" {
  tab = open_lesson(:transfer, :small, 5, right_answers: 1)
  answer(tab, ["3:26 pm", "3:34 pm", "4:18 pm", "4:27 pm"])
  expect tab.texts(css("#outcome")) == ["That works, but you could leave later."]
  expect tab.has_text(css(".finding"), "Nothing was misread.")
    and slips(saved_drill(tab)) == [0, 0, 0, 0, 0, 0]
}

test "a later trip home isn't accepted when the earliest is asked for, but it's no slip" {
  // The rider is ready at 11:05 am, and has to be home by 12:30 pm.
  tab = open_lesson(:home, :small, 3, right_answers: 1)
  expect tab.texts(css(".ask")) == ["Find the earliest bus you can catch to get home."]
  answer(tab, ["11:40 am", "11:53 am"])
  expect tab.texts(css("#outcome")) == ["That works, but you could be home sooner."]
  expect tab.has_text(css(".finding"), "look further up")
    and slips(saved_drill(tab)) == [0, 0, 0, 0, 0, 0]

  tab.click("Show me how")
  expect tab.texts(css("#outcome")) == ["Work forward to get home"]
  expect tab.texts(css(".time[aria-pressed=true]")) == ["11:05 am", "11:18 am"]
  wait(3s)
  expect tab.attribute(css(".rider"), "data-stop") == "job_center"
}

test "a worked answer marks its trip, and doesn't count even after a reload" {
  tab = open_tab("/")
  tap(tab, ["10:18 am"])
  tab.click("Show me how")
  expect tab.texts(css(".time[aria-pressed=true]")) == ["11:06 am", "11:14 am"]
  expect tab.texts(css(".working li")).last()
    == "Follow the 11:14 am line left to Union Depot. You get on at 11:06 am."

  tab.reload()
  answer(tab, ["11:06 am", "11:14 am"])
  expect tab.texts(css(".tally")) == ["That one was for practice. The next one counts."]
}
