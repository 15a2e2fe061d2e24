import ./generator
import ./lesson { Lesson, TableSize }
import ./samples { at, bus, findings, tapped }
import ./timetable { Table }
import ./town { Line }
import ./trip { Change }
import ./verdict

// Everyone's first question, from Union Depot to the VA Clinic for an 11:15 am checkup.
fn checkup(wants_best: Bool = false) -> Question {
  generator.question_for(lesson.first, wants_best, 43)
}

// The latest from City Hall to the Vet Center, for a 3:30 pm appointment.
fn counseling() -> Question {
  errand = Errand {
    from: :city_hall,
    to: :vet_center,
    change: Change { stop: :union_depot, minutes: 8 },
    day: :monday,
    deadline: at(1530),
    wants_best: true,
  }

  tables: List<Table> = [
    Table {
      line: Line { route: :crosstown, is_outward: true },
      service: :every_day,
      stops: [:city_hall, :union_depot],
      buses: [bus([1402, 1410]), bus([1422, 1430]), bus([1442, 1450]), bus([1502, 1510])],
    },
    Table {
      line: Line { route: :hillside, is_outward: true },
      service: :every_day,
      stops: [:union_depot, :vet_center],
      buses: [bus([1418, 1427]), bus([1438, 1447]), bus([1458, 1507]), bus([1518, 1527])],
    },
  ]
  Question.of(errand, tables) else panic("the sample has no answer")
}

// The latest bus to the checkup, if the 10:46 ran at these times instead.
fn checkup_with(times: [Int]) -> Question {
  var tables = checkup().tables
  tables[0].buses[1] = bus(times)
  Question.of(checkup(wants_best: true).errand, tables) else panic("the sample has no answer")
}

fn result(asked: Question, times: [Int]) -> Text {
  match verdict.judge(asked, tapped(asked, times)) {
    :accepted => "accepted"
    :not_best => "could be later"
    :misread(_) => findings(asked, times).map(it => it.title).join(", ")
  }
}

test "any bus that makes check-in is accepted, and one that only makes the appointment is late" {
  asked = add_to(checkup())
  expect asked.errand.appointment == at(1115) and asked.errand.deadline == at(1100)
  expect result(asked, [1026, 1034]) == "accepted" and result(asked, [1046, 1054]) == "accepted"
  expect result(asked, [1106, 1114]) == "Too late"
  expect result(checkup(), [1106, 1114]) == "accepted"
}

test "the latest bus is the latest that makes check-in" {
  asked = add_to(checkup(wants_best: true))
  expect asked.best == tapped(asked, [1046, 1054])
  expect result(asked, [1046, 1054]) == "accepted"
  expect result(asked, [1026, 1034]) == "could be later"
}

test "arriving at the check-in time is on time, and a minute after it isn't" {
  expect result(add_to(checkup_with([1044, 1052, 1100])), [1052, 1100]) == "accepted"
  expect result(add_to(checkup_with([1045, 1053, 1101])), [1053, 1101]) == "Too late"
}

test "with a change, checking in calls for an earlier pair of buses" {
  expect result(counseling(), [1502, 1510, 1518, 1527]) == "accepted"
  expect result(add_to(counseling()), [1502, 1510, 1518, 1527]) == "Too late"
  expect result(add_to(counseling()), [1442, 1450, 1458, 1507]) == "accepted"
}

test "a question stays as it is if no trip would make check-in" {
  // The first bus gets in at 8:14 am.
  expect add_to(samples.direct(:monday, 828)) == samples.direct(:monday, 828)
  expect add_to(samples.direct(:monday, 829)).errand.deadline == at(814)
}

test "a trip home has no check-in" (size: TableSize, seed: Int) {
  asked = generator.question_for(Lesson { skill: :home, size }, false, seed)
  expect add_to(asked) == asked
}
