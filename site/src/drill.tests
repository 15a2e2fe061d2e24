import ./lesson { TableSize }
import ./samples { direct, drill_at, from_city_hall, from_clinic, judged, slips }

test "each kind of mistake in a trip is counted once, under its own name" {
  var drill = Drill(1)
  expect drill.record(judged(direct(:monday, 900), [924, 910]))
  expect slips(drill) == [1, 1, 0, 1, 0, 0]

  drill.advance(2)
  expect drill.record(judged(direct(:sunday, 900), [806, 914]))
  expect slips(drill) == [2, 1, 1, 1, 0, 0]
}

test "a trip that works but isn't the latest is neither right nor a slip" {
  var drill = Drill(1)
  expect drill.record(:not_best) and not drill.record(:accepted)
  expect drill.progress == Progress()
}

test "an answer that was shown doesn't count" {
  var drill = Drill(1)
  drill.give_away()
  expect not drill.record(:accepted) and drill.progress == Progress()
}

test "asking for a lesson that isn't open doesn't let the question in hand count again" {
  var drill = Drill(1)
  expect drill.record(:accepted)
  drill.begin(Lesson { skill: :reading, size: :full }, 2)
  expect drill.in_hand() == Drill(1).in_hand() and not drill.record(:accepted)
}

test "a review can't be got past by skipping it, being shown it, or an early bus" {
  var drill = Drill(0)
  for seed in 1..=3 {
    expect drill.record(:accepted)
    drill.advance(seed)
  }

  full = Lesson { skill: :reading, size: :full }
  expect drill.in_hand().lesson == full
  expect drill.record(judged(direct(:monday, 900), [930, 944]))

  drill.advance(4)
  drill.advance(5)
  drill.give_away()
  expect not drill.record(:accepted)
  drill.advance(6)
  expect drill.record(:not_best)
  drill.advance(7)
  drill.begin(full, 8)
  expect drill.in_hand().lesson == lesson.first

  expect drill.record(:accepted)
  drill.advance(9)
  expect drill.in_hand().lesson == full
}

fn answer_and_move_on(edit drill: Drill, asked: Question, times: [Int]) {
  expect drill.record(judged(asked, times))
  drill.advance(1)
}

fn in_hand(drill: Drill) -> (Text, Bool) {
  (drill.in_hand().lesson.title(), drill.in_hand().wants_best)
}

test "leaving too soon adds to its own count alone, and brings back the small table" {
  size = each(TableSize.small, TableSize.full)
  var drill = drill_at(Lesson { skill: :home, size }, 1)
  answer_and_move_on(edit drill, from_clinic(), [1445, 1501])
  expect slips(drill) == [0, 0, 0, 0, 0, 1]
  expect in_hand(drill) == ("Getting home, small table", size == :full)
}

test "a trip that could be home sooner changes no count, and clears no review" {
  var drill = drill_at(Lesson { skill: :home, size: :full }, 1)
  answer_and_move_on(edit drill, from_clinic(), [1445, 1501])
  waiting = drill.progress
  answer_and_move_on(edit drill, from_clinic(wants_best: true), [1525, 1541])
  expect drill.progress == waiting and in_hand(drill) == ("Getting home, small table", true)
}

test "after leaving too soon for too tight a change, the full table waits for both reviews" {
  var drill = drill_at(Lesson { skill: :home, size: :full }, 1)
  full = drill.in_hand().lesson
  answer_and_move_on(edit drill, from_city_hall(10), [1402, 1410, 1418, 1427])
  expect slips(drill) == [0, 0, 0, 0, 1, 1]
  for review in ["Transfers, small table", "Getting home, small table"] {
    expect in_hand(drill) == (review, true) and not drill.progress.is_open(full)
    expect drill.record(:accepted)
    drill.advance(1)
  }

  expect drill.in_hand().lesson == full
}

test "a lesson starts with any trip, and goes on to the latest" {
  var drill = Drill(0), asked = List<Bool>()
  for seed in 1..=6 {
    asked.push(drill.in_hand().wants_best)
    expect drill.record(:accepted)
    drill.advance(seed)
  }

  expect asked == [false, true, true, false, true, true]
}

test "a drill is read back as it was saved, unless it skips ahead" {
  saved = json.encode(Drill(7))
  expect json.try_decode<Drill>(saved) == Drill(7)
  expect json.try_decode<Drill>(saved.replace(`"reading"`, `"transfer"`)) is none
}

test "the switch changes the question in hand until it's answered, and then the next one" {
  var drill = Drill(43)
  drill.set_check_in(true)
  expect drill.in_hand().question().errand.deadline == samples.at(1100)
  drill.set_check_in(false)
  expect drill == Drill(43)

  drill.set_check_in(true)
  expect drill.record(:accepted)
  drill.set_check_in(false)
  expect drill.in_hand().question().errand.deadline == samples.at(1100)
  expect not drill.record(:accepted) and json.try_decode<Drill>(json.encode(drill)) == drill
  drill.advance(7)
  expect drill.in_hand().question() == generator.question_for(lesson.first, true, 7)
}

test "the switch leaves a question's appointment time and timetables alone" (setting: Setting) {
  off = Setting { ..setting, checks_in_early: false }.question()
  on = Setting { ..setting, checks_in_early: true }.question()
  expect on.tables == off.tables and off.errand.purpose is not :check_in(_)
  expect off.errand.deadline
    == if on.errand.purpose is :check_in(starts) { starts } else { on.errand.deadline }
}

test "a question that's begun with the switch on has the deadline that its tables were planned for" (
  lesson: Lesson,
  seed: Int,
) {
  var drill = drill_at(lesson, seed, checks_in_early: true)

  // The course's very first question is begun before anyone can use the switch.
  drill.advance(seed)
  expect drill.in_hand().question() == generator.question_for(lesson, false, seed, checks_in: true)
}
