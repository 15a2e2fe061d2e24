import ./clock
import ./generator
import ./lesson { Lesson, TableSize }
import ./question
import ./samples { at, bus, findings, tapped }
import ./story
import ./timetable { Table }
import ./town { Line }
import ./trip { Change }
import ./verdict
import ./walkthrough

// Everyone's first question, from Union Depot to the VA Clinic for an 11:15 am checkup.
fn checkup(wants_best: Bool = false) -> Question {
  generator.question_for(lesson.first, wants_best, 43)
}

// The latest from City Hall to the Vet Center, for a 3:30 pm appointment.
fn counseling() -> Question {
  errand = Errand {
    from: :city_hall,
    to: :vet_center,
    change: Change { stop: :union_depot, minutes: 8 },
    day: :monday,
    deadline: at(1530),
    wants_best: true,
  }

  tables: List<Table> = [
    Table {
      line: Line { route: :crosstown, is_outward: true },
      service: :every_day,
      stops: [:city_hall, :union_depot],
      buses: [bus([1402, 1410]), bus([1422, 1430]), bus([1442, 1450]), bus([1502, 1510])],
    },
    Table {
      line: Line { route: :hillside, is_outward: true },
      service: :every_day,
      stops: [:union_depot, :vet_center],
      buses: [bus([1418, 1427]), bus([1438, 1447]), bus([1458, 1507]), bus([1518, 1527])],
    },
  ]
  Question.of(errand, tables) else panic("the sample has no answer")
}

// The latest bus to the checkup, if the 10:46 ran at these times instead.
fn checkup_with(times: [Int]) -> Question {
  var tables = checkup().tables
  tables[0].buses[1] = bus(times)
  Question.of(checkup(wants_best: true).errand, tables) else panic("the sample has no answer")
}

fn result(asked: Question, times: [Int]) -> Text {
  match verdict.judge(asked, tapped(asked, times)) {
    :accepted => "accepted"
    :not_best => "could be later"
    :misread(_) => findings(asked, times).map(it => it.title).join(", ")
  }
}

test "any bus that makes check-in is accepted, and one that only makes the appointment is late" {
  asked = add_to(checkup())
  expect asked.errand.purpose == :check_in(at(1115)) and asked.errand.deadline == at(1100)
  expect result(asked, [1026, 1034]) == "accepted" and result(asked, [1046, 1054]) == "accepted"
  expect result(asked, [1106, 1114]) == "Too late"
  expect result(checkup(), [1106, 1114]) == "accepted"
}

test "the latest bus is the latest that makes check-in" {
  asked = add_to(checkup(wants_best: true))
  expect asked.best == tapped(asked, [1046, 1054])
  expect result(asked, [1046, 1054]) == "accepted"
  expect result(asked, [1026, 1034]) == "could be later"
}

test "arriving at the check-in time is on time, and a minute after it isn't" {
  expect result(add_to(checkup_with([1044, 1052, 1100])), [1052, 1100]) == "accepted"
  expect result(add_to(checkup_with([1045, 1053, 1101])), [1053, 1101]) == "Too late"
}

test "with a change, checking in calls for an earlier pair of buses" {
  expect result(counseling(), [1502, 1510, 1518, 1527]) == "accepted"
  expect result(add_to(counseling()), [1502, 1510, 1518, 1527]) == "Too late"
  expect result(add_to(counseling()), [1442, 1450, 1458, 1507]) == "accepted"
}

test "a question stays as it is if no trip would make check-in" {
  // The first bus gets in at 8:14 am.
  expect add_to(samples.direct(:monday, 828)) == samples.direct(:monday, 828)
  expect add_to(samples.direct(:monday, 829)).errand.deadline == at(814)
}

test "a trip home has no check-in" (size: TableSize, seed: Int) {
  asked = generator.question_for(Lesson { skill: :home, size }, false, seed)
  expect add_to(asked) == asked and remove_from(asked) == asked
}

fn ending(asked: Question, times: [Int]) -> Text? {
  story.tell(asked, tapped(asked, times)).beats.last().map(it => "{clock.text(it.time)} {it.text}")
}

test "the story counts the minutes to the check-in time" {
  asked = add_to(checkup())
  expect ending(asked, [1046, 1054])
    == "11:00 am It's your check-in time. You made it with 6 minutes to spare."
  expect ending(add_to(checkup_with([1044, 1052, 1100])), [1052, 1100])
    == "11:00 am It's your check-in time. You made it on the dot."
  expect ending(asked, [1106, 1114]) == "11:14 am You're 14 minutes late for check-in."
  expect ending(asked, [1126, 1134]) == "11:34 am You're 34 minutes late for check-in."
}

test "a late trip's finding gives the check-in time" {
  expect findings(add_to(checkup()), [1106, 1114]).map(it => it.text) == [
    "This bus reaches VA Clinic at 11:14 am, and your check-in time is 11:00 am. Look higher up the column.",
  ]
}

test "a worked answer goes back from the check-in time" {
  expect walkthrough.steps(add_to(checkup())) == [
    "Start from your check-in time, 11:00 am. That's 15 minutes before your 11:15 am appointment.",
    "Find the Route 4 table headed “Every day” and “Eastbound to VA Clinic”. It has Union Depot to the left of VA Clinic.",
    "Go down the VA Clinic column. The last time that isn't after 11:00 am is 10:54 am.",
    "Follow the 10:54 am line left to Union Depot. You get on at 10:46 am.",
  ]
  expect walkthrough.steps(add_to(counseling()))[2]
    == "Go down the Vet Center column. The last time that isn't after 3:15 pm is 3:07 pm."
}

test "a weekend bus can arrive between check-in and the appointment" {
  days = Lesson { skill: :day, size: :small }
  expect List.filled_by(100, seed => samples.begun_with_check_in(days, seed)).any(asked => {
    Errand { to, deadline, .. } = asked.errand
    arrivals = asked.cells.filter(it => it.stop == to and it.service == :weekends)
    asked.best.first.on.service == :weekends
      and arrivals.any(it => deadline < it.time <= deadline + 15)
  })
}

// Whether someone who works back from the appointment misses check-in. With a change, their first
// bus may have several connections, and it mustn't matter which of them they take.
fn catches_out(asked: Question) -> Bool {
  :check_in(starts) = asked.errand.purpose else panic("this question has no check-in time")
  trips = question.workable_trips(Errand { ..asked.errand, deadline: starts }, asked.cells)
  expect trips.any(it => it.arrives() <= starts - 15)
  latest = trips.filter(it => trips.all(other => other.leaves() <= it.leaves()))
  missed = latest.count(it => it.arrives() > starts - 15)
  expect missed == 0 or missed == latest.size
  missed > 0
}

fn percent_caught_out(questions: [Question]) -> F64 {
  100.0 * F64(questions.count(catches_out)) / F64(questions.size)
}

test "in each lesson, ignoring check-in misses it about half the time, on weekends too" {
  set_time_limit(120s)
  taught = lesson.all()[each(0..10)]
  questions = List.filled_by(1000, seed => samples.begun_with_check_in(taught, seed))
  expect 40.0 <= percent_caught_out(questions) <= 60.0
  expect 40.0 <= percent_caught_out(questions.filter(it => it.errand.day.is_weekend())) <= 60.0
  if taught.uses(:day) {
    quiet = questions.filter(it => it.best.first.on.service is :weekends | :sundays)
    expect 40.0 <= percent_caught_out(quiet) <= 60.0
  }
}
