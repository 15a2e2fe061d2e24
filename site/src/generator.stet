// Makes up questions. This only proposes: `Question.of` refuses a draft that has no workable trip.
import random { Rng }
import ./clock { Day, Time }
import ./lesson { Lesson }
import ./printer { Order, pick }
import ./question { Question }
import ./timetable { Service }
import ./town { Line, Route, Stop }
import ./trip { Change, Errand, Leg }

// The same seed always gives the same question.
pub fn question_for(lesson: Lesson, wants_best: Bool, seed: Int) -> Question {
  claim result.errand.wants_best == wants_best

  var rng = random.new(seed)
  loop {
    if draft(lesson, wants_best, edit rng) is some(question) { return question }
  }
}

fn draft(lesson: Lesson, wants_best: Bool, edit rng: Rng) -> Question? {
  services = choose_services(lesson, edit rng)
  service = pick(services, edit rng)
  day = pick(Day.all.filter(it => service.covers(it)), edit rng)

  // Appointments are on the quarter hour, from 10:30 am to 4:30 pm.
  deadline: Time = 15 * rng.between(42, 66)
  arrival = deadline - rng.between(0, 14)

  // The last bus is planned first, since it has to fit the deadline.
  line = choose_line(Route.all, edit rng)
  if not lesson.uses(:transfer) {
    from = pick(line.stops(), edit rng)
    leg = Leg { from, to: try stop_after(from, line, lesson, edit rng) }
    tables = printer.print(Order { line, leg, day, services, arrival }, lesson, edit rng)
    return Question.of(Errand { from, to: leg.to, day, deadline, wants_best }, tables)
  }

  feeder = choose_line(Route.all, edit rng)
  change = Change {
    stop: try town.crossing(feeder.route, line.route),
    minutes: pick([5, 8, 10], edit rng),
  }

  from = try stop_after(change.stop, feeder.opposite(), lesson, edit rng)
  to = try stop_after(change.stop, line, lesson, edit rng)
  second = Order { line, leg: Leg { from: change.stop, to }, day, services, arrival }
  first = Order {
    ..second,
    line: feeder,
    leg: Leg { from, to: change.stop },
    arrival: arrival - line.minutes_between(change.stop, to) - tempting_gap(change, edit rng),
  }

  tables = printer.print(first, lesson, edit rng) + printer.print(second, lesson, edit rng)
  Question.of(Errand { from, to, change, day, deadline, wants_best }, tables)
}

fn choose_services(lesson: Lesson, edit rng: Rng) -> List<Service> {
  if not lesson.uses(:day) { return [:every_day] }
  if rng.chance(0.7) { [:weekdays, :weekends] } else { [:except_sundays, :sundays] }
}

fn choose_line(routes: [Route], edit rng: Rng) -> Line {
  Line { route: pick(routes, edit rng), is_outward: rng.chance(0.5) }
}

// A later stop on the line, near enough to share a table with `stop`, or none at the line's end.
fn stop_after(stop: Stop, line: Line, lesson: Lesson, edit rng: Rng) -> Stop? {
  var later = line.stops().filter(other => line.leads(stop, other))
  if lesson.size == :small { later.truncate(printer.small_table_stops - 1) }
  rng.choice(later)
}

// The connection that looks best is usually too tight. Sometimes it's just enough, so that the
// minutes have to be counted.
fn tempting_gap(change: Change, edit rng: Rng) -> Int {
  if rng.chance(0.75) { rng.between(1, change.minutes - 1) } else { change.minutes + rng.below(2) }
}
