import ./drill { Setting }
import ./lesson { Skill, TableSize, skill_behind }
import ./samples
import ./trip { Ride, Trip }
import ./verdict

fn questions(lesson: Lesson) -> List<Question> {
  List.filled_by(100, seed => question_for(lesson, true, seed))
}

// The features that can be seen on the printed page.
fn features_shown(question: Question) -> List<Skill> {
  tables = question.tables
  Skill.all.filter(skill => match skill {
    :reading => true
    :direction => tables.any(a => tables.any(b => a.line == b.line.opposite()))
    :day => tables.any(table => table.service != :every_day)
    :footnote => tables.any(table => table.buses.any(bus => bus.footnote is not none))
    :transfer =>
      question.errand.change is not none or tables.any(it => it.line.route != tables[0].line.route)
    :home => question.errand.is_homeward()
  })
}

test "a question shows its lesson's features, and no others" (setting: Setting) {
  (lesson, asked) = (setting.lesson, setting.question())
  is_one_bus_home = lesson.skill == :home and asked.errand.change is none
  expect features_shown(asked)
    == Skill.all.filter(it => lesson.uses(it) and not (it == :transfer and is_one_bus_home))
}

test "a table is the size that its lesson says, and its times run in order" (setting: Setting) {
  for table in setting.question().tables {
    if setting.lesson.size == :small {
      expect table.stops.size == 3 and table.buses.size == 4
    } else {
      expect table.stops.size == 5 and table.buses.size >= 5
    }

    for row, bus in table.buses {
      expect bus.times.size == table.stops.size and bus.times == bus.times.sorted()
      expect row == 0 or table.buses[row - 1].times[0] < bus.times[0]
    }
  }
}

// The judge reads a ride's direction from its line, and the learner reads it from the columns.
test "a table's columns are a stretch of its line, and each stop takes time to reach" (
  lesson: Lesson,
  seed: Int,
) {
  for table in question_for(lesson, false, seed).tables {
    along = table.line.stops()
    start = along.find(table.stops[0]) else panic("the first column isn't on the line")
    expect table.stops == along[start..start + table.stops.size]
    for bus in table.buses {
      for column in 1..bus.times.size { expect bus.times[column - 1] < bus.times[column] }
    }
  }
}

test "a question asks for the latest trip just when it's told to" (
  lesson: Lesson,
  wants_best: Bool,
  seed: Int,
) {
  expect question_for(lesson, wants_best, seed).errand.wants_best == wants_best
}

test "a bus from another day's table never turns up by chance" (seed: Int) {
  cells = question_for(Lesson { skill: :day, size: :full }, false, seed).cells
  for a in cells {
    expect cells.count(b => a.line == b.line and a.stop == b.stop and a.time == b.time) == 1
  }
}

test "the right table is sometimes the first and sometimes the second" {
  skill = each(Skill.direction, Skill.day)
  in_first =
    questions(Lesson { skill, size: :small }).count(it => it.best.first.on.place.table == 0)
  expect 30 <= in_first <= 70
}

// The test runs once for questions that were begun with the check-in switch off, and once with it
// on.
fn questions_either_way(lesson: Lesson, count: Size) -> List<Question> {
  checks_in = each(false, true)
  List.filled_by(count, seed => {
    if checks_in {
      samples.begun_with_check_in(lesson, seed)
    } else {
      question_for(lesson, true, seed)
    }
  })
}

// The row that each habit would take, for someone who finds the right table but reads no footnote.
fn rows_by_habit(question: Question) -> List<(Text, Int?)> {
  arrival = question.best.first.off.place
  buses = question.tables[arrival.table].buses
  deadline = question.errand.deadline
  a = buses.find_where(it => it.footnote?.letter == "A")
  b = buses.find_where(it => it.footnote?.letter == "B")
  last = buses.find_last_where(it => it.times[arrival.column] <= deadline)
  plain = buses.find_last_where(it => it.times[arrival.column] <= deadline and it.footnote is none)
  [
    ("A's line", a),
    ("B's line", b),
    ("the line above A", a.map(row => row - 1)),
    ("the line above B", b.map(row => row - 1)),
    ("the last line on time", last),
    ("the line above that", last.map(row => row - 1)),
    ("the last unlettered line on time", plain),
    ("the top line", 0),
  ]
}

test "in a footnote lesson, each habit is sometimes right, and none more than half the time" {
  set_time_limit(120s)
  var times_right = Map<Text, Int>()
  size = each(TableSize.small, TableSize.full)
  for question in questions_either_way(Lesson { skill: :footnote, size }, 1000) {
    for (habit, row) in rows_by_habit(question) {
      if row == question.best.first.on.place.row { times_right.get_or_insert(habit, 0) += 1 }
    }
  }

  expect times_right.size == 8
  expect times_right.filter((_, count) => count > 500).is_empty()
}

test "in a footnote lesson, each letter may rule its bus out or be harmless, whatever the other does" {
  size = each(TableSize.small, TableSize.full)
  arrangements = questions_either_way(Lesson { skill: :footnote, size }, 100).map(question => {
    Errand { day, from, to, .. } = question.errand
    notes = question.tables[question.best.first.on.place.table].buses.filter_map(it => it.footnote)
    notes.filter(it => it.exception.rules_out(day, from, to)).map(it => it.letter).join("")
  })

  expect Set.of(arrangements).keys().sorted() == ["", "A", "AB", "B"]
}

test "ignoring the time for a change usually gives the wrong answer, but not always" {
  fooled = questions_either_way(Lesson { skill: :transfer, size: :small }, 100).count(question => {
    change = question.errand.change.map(it => Change { ..it, minutes: 1 })
    hasty = Question.of(Errand { ..question.errand, change }, question.tables)
    hasty?.best != question.best
  })

  expect 60 <= fooled <= 90
}

test "a weekend bus can arrive between check-in and the appointment" {
  days = Lesson { skill: :day, size: :small }
  expect List.filled_by(100, seed => samples.begun_with_check_in(days, seed)).any(asked => {
    Errand { to, deadline, .. } = asked.errand
    arrivals = asked.cells.filter(it => it.stop == to and it.service == :weekends)
    asked.best.first.on.service == :weekends
      and arrivals.any(it => deadline < it.time <= deadline + 15)
  })
}

// Whether someone who works back from the appointment misses check-in. With a change, their first
// bus may have several connections, and it mustn't matter which of them they take.
fn catches_out(asked: Question) -> Bool {
  :check_in(starts) = asked.errand.purpose else panic("this question has no check-in time")
  trips = question.workable_trips(Errand { ..asked.errand, deadline: starts }, asked.cells)
  expect trips.any(it => it.arrives() <= starts - 15)
  latest = trips.filter(it => trips.all(other => other.leaves() <= it.leaves()))
  missed = latest.count(it => it.arrives() > starts - 15)
  expect missed == 0 or missed == latest.size
  missed > 0
}

fn percent_caught_out(questions: [Question]) -> F64 {
  100.0 * F64(questions.count(catches_out)) / F64(questions.size)
}

test "in each lesson, ignoring check-in misses it about half the time, on weekends too" {
  set_time_limit(120s)
  taught = lesson.all()[each(0..10)]
  questions = List.filled_by(1000, seed => samples.begun_with_check_in(taught, seed))
  expect 40.0 <= percent_caught_out(questions) <= 60.0
  expect 40.0 <= percent_caught_out(questions.filter(it => it.errand.day.is_weekend())) <= 60.0
  if taught.uses(:day) {
    quiet = questions.filter(it => it.best.first.on.service is :weekends | :sundays)
    expect 40.0 <= percent_caught_out(quiet) <= 60.0
  }
}

test "on the way home, no line is usually the answer, and the first bus is often too soon" {
  set_time_limit(120s)
  size = each(TableSize.small, TableSize.full)
  var times_right = Map<Int, Int>(), too_soon = 0, on_the_dot = 0, with_change = 0, with_choice = 0
  for seed in 0..1000 {
    asked = question_for(Lesson { skill: :home, size }, true, seed)
    :home(homeward) = asked.errand.purpose else panic("this isn't a trip home")
    expect homeward.minutes is 5 | 10 | 15
    (start, ready) = (asked.best.first.on, homeward.ends + homeward.minutes)
    trips = question.workable_trips(asked.errand, asked.cells)
    answers = trips.filter(it => verdict.judge(asked, it) == :accepted)
    for row in Set.of(answers.map(it => it.first.on.place.row)) {
      times_right.get_or_insert(row, 0) += 1
    }

    departures = asked.tables[start.place.table].buses.map(it => it.times[start.place.column])
    if departures.filter(it => it >= homeward.ends)[0] < ready { too_soon += 1 }
    if start.time == ready { on_the_dot += 1 }
    if asked.errand.change is not none { with_change += 1 }
    if answers.size < trips.size { with_choice += 1 }
  }

  expect times_right.filter((_, count) => count > 500).is_empty()
  expect 400 <= too_soon <= 600 and on_the_dot >= 50
  expect if size == :small { with_change == 0 } else { 450 <= with_change <= 550 }

  // Otherwise the last bus that's in time would be the answer, as in the other lessons.
  expect with_choice >= 500
}

test "a slip is never blamed on a feature that the table doesn't have" (lesson: Lesson, seed: Int) {
  asked = question_for(lesson, false, seed)
  var rng = random.new(seed)
  for _ in 0..50 {
    taps = rng.sample(asked.cells, 4)
    second = asked.errand.change.map(_ => Ride { on: taps[2], off: taps[3] })
    for fault in verdict.faults(asked.errand, Trip {
      first: Ride { on: taps[0], off: taps[1] },
      second,
    }) {
      expect lesson.uses(skill_behind(fault.mistake))
    }
  }
}
