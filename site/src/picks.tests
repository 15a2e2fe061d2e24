import random
import ./generator
import ./lesson { Lesson }
import ./samples { cell, direct, east, one_bus }

test "a time that's taken back leaves a gap, which the next tap fills" {
  errand = direct(:monday, 1000).errand
  var picks = Picks(errand)
  expect picks.tap(cell((east, 800)), errand) and picks.tap(cell((east, 944)), errand)
  expect not picks.tap(cell((east, 936)), errand)
  expect picks.tap(cell((east, 800)), errand) and picks.trip() is none
  expect picks.tap(cell((east, 936)), errand) and picks.trip() == one_bus(east, 936, 944)
}

test "another time at the same stop takes the place of the first" {
  errand = direct(:monday, 1000).errand
  var picks = Picks(errand)
  for time in [800, 930, 814, 944] { expect picks.tap(cell((east, time)), errand) }
  expect picks.trip() == one_bus(east, 930, 944)
}

test "a trip needs all of its times, which can be tapped in any order" (lesson: Lesson, seed: Int) {
  question = generator.question_for(lesson, false, seed)
  var taps = Picks.of(question.latest).slots.filter_map(slot => slot), rng = random.new(seed)
  rng.shuffle(edit taps)

  var picks = Picks(question.errand)
  for tapped in taps {
    expect picks.trip() is none and picks.tap(tapped, question.errand)
  }

  expect picks.trip() == question.latest
}
