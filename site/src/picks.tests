import random
import ./generator
import ./lesson { Lesson }
import ./question { workable_trips }
import ./samples { cell, direct, east, one_bus }
import ./verdict

test "a time that's taken back leaves a gap, which the next tap fills" {
  errand = direct(:monday, 1000).errand
  var picks = Picks(errand)
  expect picks.tap(cell((east, 800)), errand) and picks.tap(cell((east, 944)), errand)
  expect not picks.tap(cell((east, 936)), errand)
  expect picks.tap(cell((east, 800)), errand) and picks.trip() is none
  expect picks.tap(cell((east, 936)), errand) and picks.trip() == one_bus(east, 936, 944)
}

test "another time at the same stop takes the place of the first" {
  errand = direct(:monday, 1000).errand
  var picks = Picks(errand)
  for time in [800, 930, 814, 944] { expect picks.tap(cell((east, time)), errand) }
  expect picks.trip() == one_bus(east, 930, 944)
}

test "a trip needs all of its times, which can be tapped in any order" (lesson: Lesson, seed: Int) {
  question = generator.question_for(lesson, false, seed)
  var taps = Picks.of(question.latest).slots.filter_map(slot => slot), rng = random.new(seed)
  rng.shuffle(edit taps)

  var picks = Picks(question.errand)
  for tapped in taps {
    expect picks.trip() is none and picks.tap(tapped, question.errand)
  }

  expect picks.trip() == question.latest
}

fn times_of(planned: Trip) -> List<Cell> { Picks.of(planned).slots.filter_map(slot => slot) }

fn every_order(times: [Cell]) -> List<List<Cell>> {
  if times.is_empty() { return [[]] }
  times.flat_map(last => every_order(times.filter(it => it != last)).map(rest => rest + [last]))
}

test "every trip that works is accepted, in every order that it can be tapped" (
  lesson: Lesson,
  seed: Int,
) {
  asked = generator.question_for(lesson, false, seed)
  for planned in workable_trips(asked.errand, asked.cells) {
    // This is what `taps_give_the_trip` takes for granted.
    expect is_on_its_own_routes(planned)

    orders = every_order(times_of(planned))
    expect orders.size == if planned.second is none { 2 } else { 24 }
    for order in orders {
      var picks = Picks(asked.errand)
      for tapped in order { expect picks.tap(tapped, asked.errand) }
      expect picks.trip() == planned
    }

    expect verdict.judge(asked, planned) == :accepted
  }
}

test "a trip can be changed to any other that works by tapping the times that differ" (
  lesson: Lesson,
  seed: Int,
) {
  asked = generator.question_for(lesson, false, seed)
  for planned in workable_trips(asked.errand, asked.cells) {
    var picks = Picks.of(asked.latest)
    for tapped in times_of(planned) {
      if not times_of(asked.latest).has(tapped) { expect picks.tap(tapped, asked.errand) }
    }

    expect picks.trip() == planned
  }
}
