import ./samples { at, direct, east, east_weekend, one_bus, two_buses, with_change }

test "a bus that arrives at the very deadline is on time" {
  expect direct(:monday, 944).best == one_bus(east, 930, 944)
  expect direct(:monday, 943).best == one_bus(east, 830, 844)
}

test "the latest trip goes by the day and the footnotes" {
  expect direct(:friday, 930).best == one_bus(east, 900, 914)
  expect direct(:tuesday, 930).best == one_bus(east, 800, 814)
  expect direct(:sunday, 930).best == one_bus(east_weekend, 912, 926)
  expect direct(:monday, 1100).best == one_bus(east, 930, 944)
}

test "a change of exactly the stated time works, and one a minute shorter doesn't" {
  expect with_change(:monday, 850).best == two_buses(800, 814, 819, 828)
  expect with_change(:monday, 1000).best == two_buses(830, 844, 948, 957)
}

test "an errand that can't be done isn't a question" {
  errand = Errand { from: :library, to: :union_depot, day: :monday, deadline: at(813) }
  expect Question.of(errand, samples.tables()) is none
  expect Question.of(errand, []) is none
}
