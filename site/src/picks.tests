import random
import ./generator
import ./lesson { Lesson }
import ./question { workable_trips }
import ./samples { direct, printed, with_change }
import ./verdict

test "a time that's taken back leaves a gap, which the next tap fills" {
  asked = direct(:monday, 1000)
  errand = asked.errand
  var picks = Picks(errand)
  for time in [800, 944] { expect picks.tap(printed(asked, time), errand) == :placed }
  expect picks.tap(printed(asked, 936), errand) == :no_room
  expect picks.tap(printed(asked, 800), errand) == :taken_back and picks.trip() is none
  expect picks.tap(printed(asked, 936), errand) == :placed
  expect picks.trip() == samples.tapped(asked, [936, 944])
}

test "another time at the same stop takes the place of the first" {
  asked = direct(:monday, 1000)
  errand = asked.errand
  var picks = Picks(errand)
  for (first, second) in [(800, 930), (814, 944)] {
    (held, tapped) = (printed(asked, first), printed(asked, second))
    expect picks.tap(held, errand) == :placed
    expect picks.tap(tapped, errand) == :replaced(held, tapped)
  }

  expect picks.trip() == samples.tapped(asked, [930, 944])
}

test "a stray time moves to the first empty step, even an earlier one, until there's none" {
  asked = with_change(:monday, 1000)
  errand = asked.errand
  stray = printed(asked, 806)
  var picks = Picks(errand)
  expect picks.tap(printed(asked, 814), errand) == :placed and picks.tap(stray, errand) == :placed
  expect picks.tap(printed(asked, 800), errand) == :moved(stray, 2)
  expect picks.tap(printed(asked, 814), errand) == :taken_back
  expect picks.tap(printed(asked, 819), errand) == :moved(stray, 1)
  expect picks.tap(printed(asked, 814), errand) == :moved(stray, 3)
  expect picks.tap(printed(asked, 828), errand) == :dropped(stray)
  expect picks.trip() == samples.tapped(asked, [800, 814, 819, 828])
}

test "a trip needs all of its times, which can be tapped in any order" (lesson: Lesson, seed: Int) {
  question = generator.question_for(lesson, false, seed)
  var taps = Picks.of(question.best).slots.filter_map(slot => slot), rng = random.new(seed)
  rng.shuffle(edit taps)

  var picks = Picks(question.errand)
  for tapped in taps {
    expect picks.trip() is none and picks.tap(tapped, question.errand) == :placed
  }

  expect picks.trip() == question.best
}

fn times_of(planned: Trip) -> List<Cell> { Picks.of(planned).slots.filter_map(slot => slot) }

fn every_order(times: [Cell]) -> List<List<Cell>> {
  if times.is_empty() { return [[]] }
  times.flat_map(last => every_order(times.filter(it => it != last)).map(rest => rest + [last]))
}

test "every trip that works is accepted, in every order that it can be tapped" (
  lesson: Lesson,
  seed: Int,
) {
  asked = generator.question_for(lesson, false, seed)
  for planned in workable_trips(asked.errand, asked.cells) {
    // This is what `taps_give_the_trip` takes for granted.
    expect is_on_its_own_routes(planned)

    orders = every_order(times_of(planned))
    expect orders.size == if planned.second is none { 2 } else { 24 }
    for order in orders {
      var picks = Picks(asked.errand)
      for tapped in order { expect picks.tap(tapped, asked.errand) == :placed }
      expect picks.trip() == planned
    }

    expect verdict.judge(asked, planned) == :accepted
  }
}

test "a trip can be changed to any other that works by tapping the times that differ" (
  lesson: Lesson,
  seed: Int,
) {
  asked = generator.question_for(lesson, false, seed)
  for planned in workable_trips(asked.errand, asked.cells) {
    var picks = Picks.of(asked.best)
    for tapped in times_of(planned) {
      if not times_of(asked.best).has(tapped) {
        expect picks.tap(tapped, asked.errand) is :replaced(_, _)
      }
    }

    expect picks.trip() == planned
  }
}
