// Makes up questions. This only proposes: `Question.of` refuses a draft that has no workable trip.
import random { Rng }
import ./check_in
import ./clock { Day, Time }
import ./lesson { Lesson }
import ./printer { Order, pick }
import ./question { Question }
import ./timetable { Service }
import ./town { Line, Route, Stop }
import ./trip { Change, Errand, Homeward, Leg, Purpose }

const quarter_hour = 15

// Where a trip goes, and on which lines. With no change, the first line is also the last.
data Journey { from: Stop, to: Stop, change: Change?, first_line: Line, last_line: Line }

// The days that the tables are for, and the day of the trip.
data Calendar { services: List<Service>, day: Day }

// The times from `first` to `last`, which are `step` minutes apart and counted from midnight.
data Times { first: Time, last: Time, step: Int }

// When an appointment may start or, if it has a check-in time, when that may be.
const deadlines = Times { first: clock.at(10, 30), last: clock.at(16, 30), step: quarter_hour }

// When an appointment may end, before a trip home.
const endings = Times { first: clock.at(9, 30), last: clock.at(16, 0), step: 5 }

// The second route's tables can run on for nearly six hours, and must end before midnight.
const last_connection = clock.at(18, 0)

// The same seed always gives the same question. With `checks_in`, a trip to an appointment has a
// check-in time, and its tables are planned around that.
pub fn question_for(
  lesson: Lesson,
  wants_best: Bool,
  seed: Int,
  checks_in: Bool = false,
) -> Question {
  claim result.errand.wants_best == wants_best
  claim match result.errand.purpose {
    :appointment => lesson.skill != :home and not checks_in
    :check_in(starts) =>
      lesson.skill != :home and checks_in and result.errand.deadline == starts - 15
    :home(_) => lesson.skill == :home
  }

  var rng = random.new(seed)
  if lesson.skill == :home {
    trip_home(lesson, wants_best, edit rng)
  } else if checks_in {
    trip_to_check_in(lesson, wants_best, edit rng)
  } else {
    trip_to_appointment(lesson, wants_best, edit rng)
  }
}

fn trip_to_appointment(lesson: Lesson, wants_best: Bool, edit rng: Rng) -> Question {
  loop {
    calendar = choose_calendar(lesson, edit rng)
    drafted = draft_to_appointment(lesson, wants_best, calendar, edit rng)
    if drafted is some(made) { return made }
  }
}

// Half the time, the latest trip that makes the appointment misses check-in.
fn trip_to_check_in(lesson: Lesson, wants_best: Bool, edit rng: Rng) -> Question {
  // These are settled once, since the odds that a draft is refused depend on both.
  has_near_miss = rng.chance(0.5)
  calendar = choose_calendar(lesson, edit rng)
  loop {
    drafted =
      draft_to_appointment(lesson, wants_best, calendar, edit rng, checks_in: true) else continue
    if settle_check_in(drafted, has_near_miss) is some(made) { return made }
  }
}

fn trip_home(lesson: Lesson, wants_best: Bool, edit rng: Rng) -> Question {
  // This is settled once, since a draft with a change is much likelier to be refused.
  has_change = lesson.uses(:transfer) and rng.chance(0.5)
  loop {
    calendar = choose_calendar(lesson, edit rng)
    if draft_home(lesson, wants_best, has_change, calendar, edit rng) is some(made) { return made }
  }
}

// For a near miss, check-in moves to just before the next trip gets in, and otherwise that trip has
// to miss the appointment too. The answer stays the same, so its footnotes and change still matter.
fn settle_check_in(take drafted: Question, has_near_miss: Bool) -> Question? {
  (errand, leaves) = (drafted.errand, drafted.best.leaves())
  unhurried = Errand { ..errand, deadline: clock.last_minute }
  next = try question.workable_trips(unhurried, drafted.cells)
    .filter(it => it.leaves() >= leaves and it.arrives() > errand.deadline)
    .min_by(it => (it.arrives(), -it.leaves()))
  if not has_near_miss {
    return if next.arrives() > errand.deadline + check_in.minutes_early { drafted } else { none }
  }

  // A later connection from the same first bus wouldn't tempt anyone to leave too late.
  deadline = (next.arrives() - 1) / quarter_hour * quarter_hour
  if next.leaves() == leaves or deadline > deadlines.last { return none }
  Question.of(Errand { ..errand, deadline, purpose: to_check_in_by(deadline) }, drafted.tables)
}

fn to_check_in_by(deadline: Time) -> Purpose { :check_in(deadline + check_in.minutes_early) }

// A trip to an appointment is planned backward from its deadline.
fn draft_to_appointment(
  lesson: Lesson,
  wants_best: Bool,
  calendar: Calendar,
  edit rng: Rng,
  checks_in: Bool = false,
) -> Question? {
  Calendar { services, day } = calendar
  deadline = choose_time(deadlines, edit rng)
  arrival = deadline - rng.between(0, quarter_hour - 1)
  Journey { from, to, change, first_line, last_line } =
    try choose_journey(lesson, lesson.uses(:transfer), edit rng)
  purpose = if checks_in { to_check_in_by(deadline) } else { :appointment }
  errand = Errand { from, to, change, day, deadline, purpose, wants_best }

  // The last bus is planned first, since it has to fit the deadline.
  leg = errand.second_leg() else errand.first_leg()
  last = Order { line: last_line, leg, day, services, arrival }
  via = change else return Question.of(errand, printer.print(last, lesson, edit rng))
  first = Order {
    ..last,
    line: first_line,
    leg: errand.first_leg(),
    arrival: arrival - last_line.minutes_between(via.stop, to) - tempting_gap(via, edit rng),
  }

  Question.of(
    errand,
    printer.print(first, lesson, edit rng) + printer.print(last, lesson, edit rng),
  )
}

// A trip home is planned forward, and its deadline is chosen last.
fn draft_home(
  lesson: Lesson,
  wants_best: Bool,
  has_change: Bool,
  calendar: Calendar,
  edit rng: Rng,
) -> Question? {
  Calendar { services, day } = calendar
  homeward = Homeward { ends: choose_time(endings, edit rng), minutes: pick([5, 10, 15], edit rng) }
  Journey { from, to, change, first_line, last_line } =
    try choose_journey(lesson, has_change, edit rng)
  unhurried = Errand {
    from,
    to,
    change,
    day,
    deadline: clock.last_minute,
    purpose: :home(homeward),
    wants_best,
  }

  leg = unhurried.first_leg()
  arrival = tempting_start(homeward, edit rng) + first_line.minutes_between(from, leg.to)
  first = Order { line: first_line, leg, day, services, arrival }
  var tables = printer.print(first, lesson, edit rng)
  if change is some(via) {
    to_the_change = try Question.of(Errand { ..unhurried, to: via.stop, change: none }, tables)
    leaves = to_the_change.best.arrives() + tempting_gap(via, edit rng)
    if leaves > last_connection { return none }
    last = Order {
      ..first,
      line: last_line,
      leg: Leg { from: via.stop, to },
      arrival: leaves + last_line.minutes_between(via.stop, to),
    }

    tables.append(printer.print(last, lesson, edit rng))
  }

  // "Home by" is on the quarter hour, and usually leaves time for a later bus too.
  trips = question.workable_trips(unhurried, timetable.cells(tables))
  var arrivals = Set.of(trips.map(it => it.arrives())).keys().sorted()
  arrivals.truncate(pick([1, 2, 2, 2, 3, 3], edit rng))
  deadline: Time = quarter_hour * (try arrivals.last()).ceil_div(quarter_hour)
  Question.of(Errand { ..unhurried, deadline }, tables)
}

fn choose_journey(lesson: Lesson, has_change: Bool, edit rng: Rng) -> Journey? {
  last_line = choose_line(edit rng)
  if not has_change {
    from = pick(last_line.stops(), edit rng)
    to = try stop_after(from, last_line, lesson, edit rng)
    return Journey { from, to, change: none, first_line: last_line, last_line }
  }

  first_line = choose_line(edit rng)
  change = Change {
    stop: try town.crossing(first_line.route, last_line.route),
    minutes: pick([5, 8, 10], edit rng),
  }

  from = try stop_after(change.stop, first_line.opposite(), lesson, edit rng)
  to = try stop_after(change.stop, last_line, lesson, edit rng)
  Journey { from, to, change, first_line, last_line }
}

fn choose_services(lesson: Lesson, edit rng: Rng) -> List<Service> {
  if not lesson.uses(:day) { return [:every_day] }
  if rng.chance(0.7) { [:weekdays, :weekends] } else { [:except_sundays, :sundays] }
}

fn choose_calendar(lesson: Lesson, edit rng: Rng) -> Calendar {
  services = choose_services(lesson, edit rng)
  service = pick(services, edit rng)
  Calendar { services, day: pick(Day.all.filter(it => service.covers(it)), edit rng) }
}

fn choose_time(times: Times, edit rng: Rng) -> Time {
  times.step * rng.between(times.first / times.step, times.last / times.step)
}

fn choose_line(edit rng: Rng) -> Line {
  Line { route: pick(Route.all, edit rng), is_outward: rng.chance(0.5) }
}

// A later stop on the line, near enough to share a table with `stop`, or none at the line's end.
fn stop_after(stop: Stop, line: Line, lesson: Lesson, edit rng: Rng) -> Stop? {
  var later = line.stops().filter(other => line.leads(stop, other))
  if lesson.size == :small { later.truncate(printer.small_table_stops - 1) }
  rng.choice(later)
}

// The connection that looks best is usually too tight. Sometimes it's just enough, so that the
// minutes have to be counted.
fn tempting_gap(change: Change, edit rng: Rng) -> Int {
  if rng.chance(0.75) { rng.between(1, change.minutes - 1) } else { change.minutes + rng.below(2) }
}

// When the first bus after the appointment leaves. Half the time that's too soon, and otherwise
// it's only just late enough, so that the sum has to be done.
fn tempting_start(homeward: Homeward, edit rng: Rng) -> Int {
  if rng.chance(0.5) {
    homeward.ends + rng.between(1, homeward.minutes - 1)
  } else {
    homeward.ready() + rng.between(0, 4)
  }
}
