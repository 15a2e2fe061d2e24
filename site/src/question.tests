import ./samples { at, direct, tapped, with_change }

fn expect_best(asked: Question, times: [Int]) { expect asked.best == tapped(asked, times) }

test "a bus that arrives at the very deadline is on time" {
  expect_best(direct(:monday, 944), [930, 944])
  expect_best(direct(:monday, 943), [830, 844])
}

test "the latest trip goes by the day and the footnotes" {
  expect_best(direct(:friday, 930), [900, 914])
  expect_best(direct(:tuesday, 930), [800, 814])
  expect_best(direct(:sunday, 930), [912, 926])
  expect_best(direct(:monday, 1100), [930, 944])
}

test "a change of exactly the stated time works, and one a minute shorter doesn't" {
  expect_best(with_change(:monday, 850), [800, 814, 819, 828])
  expect_best(with_change(:monday, 1000), [830, 844, 948, 957])
}

test "an errand that can't be done isn't a question" {
  errand = Errand { from: :library, to: :union_depot, day: :monday, deadline: at(813) }
  expect Question.of(errand, samples.tables()) is none
  expect Question.of(errand, []) is none
}

test "an errand whose only bus leaves too soon isn't a question" {
  errand = Errand { ..samples.from_clinic().errand, deadline: at(1520) }
  expect Question.of(errand, [samples.small_way_home]) is none
}
