import ./samples { direct, east, east_weekend, one_bus, ride, south, two_buses, west, with_change }

fn mistakes(question: Question, trip: Trip) -> List<Mistake> {
  :misread(found) = judge(question, trip) else return []
  found.map(fault => fault.mistake)
}

test "an early bus is accepted, unless the question asks for the latest" {
  expect judge(direct(:monday, 1000), one_bus(east, 800, 814)) == :accepted
  latest = direct(:monday, 1000, wants_best: true)
  expect judge(latest, one_bus(east, 800, 814)) == :not_best
  expect judge(latest, one_bus(east, 930, 944)) == :accepted
}

test "the latest trip is the one that leaves last, whichever connection it makes" {
  question = with_change(:tuesday, 1000, wants_best: true)
  expect judge(question, two_buses(800, 814, 819, 828)) == :accepted
  expect judge(question, two_buses(800, 814, 948, 957)) == :accepted
}

test "the table for the way back is the wrong direction, however it's read" {
  question = direct(:monday, 1000)
  expect mistakes(question, one_bus(west, 824, 810)) == [:wrong_direction]
  expect mistakes(question, one_bus(west, 810, 824)) == [:wrong_direction]
}

test "a slip in the right table isn't blamed on the direction" {
  question = direct(:monday, 1000)
  expect mistakes(question, one_bus(east, 814, 800)) == [:wrong_start]
  expect mistakes(question, one_bus(east, 800, 806)) == [:wrong_end]
  expect mistakes(question, one_bus(east, 930, 844)) == [:slipped_line]
  expect mistakes(question, Trip { first: ride((east, 800), (east_weekend, 826)) }) == [:wrong_day]
  expect mistakes(question, one_bus(south, 811, 819)) == [:wrong_route]
}

test "a table for other days is the wrong day, and its footnotes don't matter" {
  expect mistakes(direct(:monday, 1000), one_bus(east_weekend, 812, 826)) == [:wrong_day]
  expect mistakes(direct(:saturday, 1000), one_bus(east, 900, 914)) == [:wrong_day]
}

test "either time's heading is blamed, once, and not as two different lines" {
  question = direct(:thursday, 1100)
  expect mistakes(question, Trip { first: ride((east, 800), (east_weekend, 826)) }) == [:wrong_day]
  expect mistakes(question, Trip { first: ride((east_weekend, 812), (east, 844)) }) == [:wrong_day]
  expect mistakes(question, one_bus(east_weekend, 812, 926)) == [:wrong_day]

  expect mistakes(question, Trip { first: ride((east, 800), (west, 810)) }) == [:wrong_direction]
  expect mistakes(question, Trip { first: ride((west, 824), (east, 844)) }) == [:wrong_direction]

  expect mistakes(question, Trip { first: ride((east_weekend, 812), (west, 810)) })
    == [:wrong_direction, :wrong_day]
  expect mistakes(question, Trip { first: ride((east, 800), (east_weekend, 818)) })
    == [:wrong_end, :wrong_day]
}

test "another route's table isn't the wrong direction" {
  expect mistakes(direct(:monday, 1100), Trip { first: ride((east, 800), (south, 819)) })
    == [:slipped_line]
}

test "a footnote is only read on the line where the rider gets on" {
  question = direct(:thursday, 1100)
  expect mistakes(question, one_bus(east, 800, 914)) == [:slipped_line]
  expect mistakes(question, one_bus(east, 900, 944)) == [:slipped_line, :skipped_footnote]
  expect mistakes(question, Trip { first: ride((east, 900), (east_weekend, 926)) })
    == [:wrong_day, :skipped_footnote]
}

test "a footnote is only a mistake when it rules the ride out" {
  expect mistakes(direct(:tuesday, 1100), one_bus(east, 830, 844)) == [:skipped_footnote]
  expect mistakes(direct(:monday, 1100), one_bus(east, 830, 844)) == []
  expect mistakes(direct(:monday, 1100), one_bus(east, 900, 914)) == [:skipped_footnote]
  expect mistakes(direct(:friday, 1100), one_bus(east, 900, 914)) == []
  expect mistakes(direct(:monday, 1100), one_bus(east, 1000, 1014)) == [:skipped_footnote]
  expect mistakes(direct(:monday, 1100), one_bus(east, 1030, 1044)) == [:skipped_footnote]
}

test "the wrong column doesn't hide a footnote about the stop that's needed" {
  question = direct(:monday, 1100)
  expect mistakes(question, one_bus(east, 1006, 1014)) == [:wrong_start, :skipped_footnote]
  expect mistakes(question, one_bus(east, 1030, 1036)) == [:wrong_end, :skipped_footnote]
}

test "a change is too tight if it's a minute short, or if the second bus has gone" {
  question = with_change(:monday, 1000)
  expect mistakes(question, two_buses(800, 814, 819, 828)) == []
  expect mistakes(question, two_buses(830, 844, 848, 857)) == [:tight_change]
  expect mistakes(question, two_buses(830, 844, 819, 828)) == [:tight_change]
  expect mistakes(question, two_buses(830, 844, 840, 857)) == [:wrong_start]
}

test "several mistakes in one trip are each found" {
  expect mistakes(direct(:monday, 900), one_bus(west, 924, 910))
    == [:wrong_direction, :skipped_footnote, :late]
  expect mistakes(with_change(:tuesday, 830), two_buses(830, 844, 848, 857))
    == [:skipped_footnote, :tight_change, :late]
}
