import ./generator
import ./lesson { Lesson, TableSize }
import ./samples { at, checkup, checkup_with, counseling, result, tapped }

test "any bus that makes check-in is accepted, and one that only makes the appointment is late" {
  asked = add_to(checkup())
  expect asked.errand.purpose == :check_in(at(1115)) and asked.errand.deadline == at(1100)
  expect result(asked, [1026, 1034]) == "accepted" and result(asked, [1046, 1054]) == "accepted"
  expect result(asked, [1106, 1114]) == "Too late"
  expect result(checkup(), [1106, 1114]) == "accepted"
}

test "the latest bus is the latest that makes check-in" {
  asked = add_to(checkup(wants_best: true))
  expect asked.best == tapped(asked, [1046, 1054])
  expect result(asked, [1046, 1054]) == "accepted"
  expect result(asked, [1026, 1034]) == "not the best"
}

test "arriving at the check-in time is on time, and a minute after it isn't" {
  expect result(add_to(checkup_with([1044, 1052, 1100])), [1052, 1100]) == "accepted"
  expect result(add_to(checkup_with([1045, 1053, 1101])), [1053, 1101]) == "Too late"
}

test "with a change, checking in calls for an earlier pair of buses" {
  expect result(counseling(), [1502, 1510, 1518, 1527]) == "accepted"
  expect result(add_to(counseling()), [1502, 1510, 1518, 1527]) == "Too late"
  expect result(add_to(counseling()), [1442, 1450, 1458, 1507]) == "accepted"
}

test "a question stays as it is if no trip would make check-in" {
  // The first bus gets in at 8:14 am.
  expect add_to(samples.direct(:monday, 828)) == samples.direct(:monday, 828)
  expect add_to(samples.direct(:monday, 829)).errand.deadline == at(814)
}

test "a trip home has no check-in" (size: TableSize, seed: Int) {
  asked = generator.question_for(Lesson { skill: :home, size }, false, seed)
  expect add_to(asked) == asked and remove_from(asked) == asked
}
