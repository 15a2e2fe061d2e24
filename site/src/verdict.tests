// In the sample tables, the 8:10 and the 9:10 go the other way, the 8:12 and the 9:12 run on
// weekends, and the 8:11, the 8:40 and the 9:40 are on the second route.
import ./samples {
  direct, from_city_hall, from_clinic, full_way_home, judged, result, tapped, with_change,
}

fn mistakes(question: Question, times: [Int]) -> List<Mistake> {
  :misread(found) = judged(question, times) else return []
  found.map(fault => fault.mistake)
}

test "an early bus is accepted, unless the question asks for the latest" {
  expect judged(direct(:monday, 1000), [800, 814]) == :accepted
  latest = direct(:monday, 1000, wants_best: true)
  expect judged(latest, [800, 814]) == :not_best
  expect judged(latest, [930, 944]) == :accepted
}

test "the latest trip is the one that leaves last, whichever connection it makes" {
  question = with_change(:tuesday, 1000, wants_best: true)
  expect judged(question, [800, 814, 819, 828]) == :accepted
  expect judged(question, [800, 814, 948, 957]) == :accepted
}

test "the table for the way back is the wrong direction, however it's read" {
  question = direct(:monday, 1000)
  expect mistakes(question, [824, 810]) == [:wrong_direction]
  expect mistakes(question, [810, 824]) == [:wrong_direction]
}

test "a slip in the right table isn't blamed on the direction" {
  question = direct(:monday, 1000)
  expect mistakes(question, [814, 800]) == [:wrong_start]
  expect mistakes(question, [800, 806]) == [:wrong_end]
  expect mistakes(question, [930, 844]) == [:slipped_line]
  expect mistakes(question, [800, 826]) == [:wrong_day]
  expect mistakes(question, [811, 819]) == [:wrong_route]
}

test "a table for other days is the wrong day, and its footnotes don't matter" {
  expect mistakes(direct(:monday, 1000), [812, 826]) == [:wrong_day]
  expect mistakes(direct(:saturday, 1000), [900, 914]) == [:wrong_day]
}

test "either time's heading is blamed, once, and not as two different lines" {
  question = direct(:thursday, 1100)

  // 8:12, 8:17, 8:26 and 9:26 are in the weekend's table, and 8:10 and 8:24 in the way back's.
  expect mistakes(question, [800, 826]) == [:wrong_day]
  expect mistakes(question, [812, 844]) == [:wrong_day]
  expect mistakes(question, [812, 926]) == [:wrong_day]

  expect mistakes(question, [800, 810]) == [:wrong_direction]
  expect mistakes(question, [824, 844]) == [:wrong_direction]

  expect mistakes(question, [812, 810]) == [:wrong_direction, :wrong_day]
  expect mistakes(question, [800, 817]) == [:wrong_end, :wrong_day]
}

test "another route's table isn't the wrong direction" {
  expect mistakes(direct(:monday, 1100), [800, 819]) == [:slipped_line]
}

test "a footnote is only read on the line where the rider gets on" {
  question = direct(:thursday, 1100)
  expect mistakes(question, [800, 914]) == [:slipped_line]
  expect mistakes(question, [900, 944]) == [:slipped_line, :skipped_footnote]
  expect mistakes(question, [900, 926]) == [:wrong_day, :skipped_footnote]
}

test "a footnote is only a mistake when it rules the ride out" {
  expect mistakes(direct(:tuesday, 1100), [830, 844]) == [:skipped_footnote]
  expect mistakes(direct(:monday, 1100), [830, 844]) == []
  expect mistakes(direct(:monday, 1100), [900, 914]) == [:skipped_footnote]
  expect mistakes(direct(:friday, 1100), [900, 914]) == []
  expect mistakes(direct(:monday, 1100), [1000, 1014]) == [:skipped_footnote]
  expect mistakes(direct(:monday, 1100), [1030, 1044]) == [:skipped_footnote]
}

test "the wrong column doesn't hide a footnote about the stop that's needed" {
  question = direct(:monday, 1100)
  expect mistakes(question, [1006, 1014]) == [:wrong_start, :skipped_footnote]
  expect mistakes(question, [1030, 1036]) == [:wrong_end, :skipped_footnote]
}

test "a change is too tight if it's a minute short, or if the second bus has gone" {
  question = with_change(:monday, 1000)
  expect mistakes(question, [800, 814, 819, 828]) == []
  expect mistakes(question, [830, 844, 848, 857]) == [:tight_change]
  expect mistakes(question, [830, 844, 819, 828]) == [:tight_change]
  expect mistakes(question, [830, 844, 840, 857]) == [:wrong_start]
}

test "several mistakes in one trip are each found" {
  expect mistakes(direct(:monday, 900), [924, 910]) == [:wrong_direction, :skipped_footnote, :late]
  expect mistakes(with_change(:tuesday, 830), [830, 844, 848, 857])
    == [:skipped_footnote, :tight_change, :late]
}

test "any bus home is accepted that leaves once the rider is ready, and is home in time" {
  asked = from_clinic()
  expect result(asked, [1445, 1501]) == "Left too soon"
  expect result(asked, [1505, 1521]) == "accepted" and result(asked, [1525, 1541]) == "accepted"
  expect result(asked, [1545, 1601]) == "Too late"
}

test "the earliest bus may leave at the very minute that the rider is ready" {
  asked = from_clinic(wants_best: true)
  expect result(asked, [1505, 1521]) == "accepted"
  expect result(asked, [1525, 1541]) == "not the best"

  nearer = from_clinic(minutes: 5, wants_best: true)
  expect nearer.best == tapped(nearer, [1445, 1501]) and result(nearer, [1445, 1501]) == "accepted"
  expect result(from_clinic(ends: 1441, minutes: 5), [1445, 1501]) == "Left too soon"
}

test "a footnote or a heading is misread on the way home as on any trip" {
  asked = from_clinic(tables: full_way_home, wants_best: true)
  expect result(asked, [1505, 1521]) == "A skipped footnote"
  expect asked.best == tapped(asked, [1525, 1541])
  expect result(asked, [1455, 1439]) == "Wrong direction"
}

test "leaving too soon is only read under the starting stop, whatever else went wrong" {
  later = from_clinic(ends: 1450)
  expect result(later, [1453, 1501]) == "Wrong stop"
  expect result(later, [1445, 1521]) == "Left too soon, Two different lines"

  full = from_clinic(tables: full_way_home)
  expect result(full, [1435, 1419]) == "Left too soon, Wrong direction"
  expect result(full, [1442, 1458]) == "Left too soon, Wrong day"
}

test "every trip that gets home first is the earliest, whichever bus it starts on" {
  asked = from_city_hall(8)
  expect result(asked, [1422, 1430, 1458, 1507]) == "accepted"
  expect result(asked, [1442, 1450, 1458, 1507]) == "accepted"
  expect result(asked, [1422, 1430, 1538, 1547]) == "not the best"
  expect result(asked, [1402, 1410, 1418, 1427]) == "Left too soon"
  expect result(from_city_hall(10), [1402, 1410, 1418, 1427]) == "Left too soon, Too tight a change"
}
