// Prints one route's timetables, around a bus that's meant to catch the learner's eye.
import random { Rng }
import ./clock { Day, Time }
import ./lesson { Lesson }
import ./timetable { Bus, Exception, Footnote, Service, Table }
import ./town { Line, Stop }
import ./trip { Leg }

pub const small_table_stops = 3

// What a route's tables have to offer. The tempting bus reaches the leg's end at `arrival`.
pub data Order { line: Line, leg: Leg, day: Day, services: List<Service>, arrival: Time }

// The tables are in the order of a real leaflet, so their order doesn't give the answer away.
pub fn print(order: Order, lesson: Lesson, edit rng: Rng) -> List<Table> {
  stops = stops_shown(order, lesson, edit rng)
  needed = print_direction(order, stops, lesson, edit rng)
  if not lesson.uses(:direction) { return needed }

  way_back = Order {
    ..order,
    line: order.line.opposite(),
    leg: Leg { from: order.leg.to, to: order.leg.from },
    arrival: order.arrival + rng.between(-12, 12),
  }

  decoys = print_direction(way_back, stops.reversed(), lesson, edit rng)

  var tables = if order.line.is_outward { needed + decoys } else { decoys + needed }
  tables.sort_by(table => Int(table.service))
  tables
}

// A small table has a few stops in a row, which include both ends of the leg.
fn stops_shown(order: Order, lesson: Lesson, edit rng: Rng) -> List<Stop> {
  stops = order.line.stops()
  if lesson.size == :full { return stops }
  stretches = List.filled_by(stops.size - small_table_stops + 1, start => {
    copy stops[start..start + small_table_stops]
  })

  pick(stretches.filter(it => it.has(order.leg.from) and it.has(order.leg.to)), edit rng)
}

fn print_direction(order: Order, stops: [Stop], lesson: Lesson, edit rng: Rng) -> List<Table> {
  order.services.map(service => print_table(order, service, stops, lesson, edit rng))
}

fn print_table(
  order: Order,
  service: Service,
  stops: [Stop],
  lesson: Lesson,
  edit rng: Rng,
) -> Table {
  is_quiet = service is :weekends | :sundays
  count = if lesson.size == :small { 4 } else if is_quiet { 5 } else { 8 }
  spacing = 5 * if is_quiet { rng.between(9, 12) } else { rng.between(4, 8) }

  // A trip home is worked out down the table from the tempting bus, and any other trip up from it.
  tempting = if lesson.skill == :home {
    rng.between(0, count / 2)
  } else {
    rng.between(count / 4, count - 2)
  }

  // Buses are a multiple of five minutes apart, so this keeps another day's table from sharing a
  // time with the right one. A wrong day then always means a bus that doesn't come.
  shift = if service.covers(order.day) { 0 } else { pick([-8, -7, -3, -2, 2, 3], edit rng) }

  buses = List.filled_by(count, row => {
    arrival = order.arrival + shift + (row - tempting) * spacing
    Bus { times: stops.map(stop => arrival + order.line.minutes_between(order.leg.to, stop)) }
  })

  var table = Table { line: order.line, service, stops, buses }
  if lesson.uses(:footnote) {
    add_footnotes(edit table, order, tempting, lesson.skill == :footnote, edit rng)
  }

  table
}

// A footnote lesson has its letters on the tempting bus and the one above. With these odds, the
// answer is about as likely to be either of those as the unlettered bus above them, so only reading
// the notes finds it.
fn add_footnotes(
  edit table: Table,
  order: Order,
  tempting: Size,
  is_footnote_lesson: Bool,
  edit rng: Rng,
) {
  rows = if is_footnote_lesson {
    [tempting - 1, tempting]
  } else {
    two_rows(table.buses.size, edit rng)
  }

  (first_odds, second_odds) = if is_footnote_lesson { (0.6, 0.7) } else { (0.25, 0.5) }
  first = invent_exception(table, order, rng.chance(first_odds), none, edit rng)
  second = invent_exception(table, order, rng.chance(second_odds), first, edit rng)
  table.buses[rows[0]].footnote = Footnote { letter: "A", exception: first }
  table.buses[rows[1]].footnote = Footnote { letter: "B", exception: second }
}

fn two_rows(count: Size, edit rng: Rng) -> [Int; 2] {
  upper = rng.below(count - 1)
  [upper, rng.between(upper + 1, count - 1)]
}

// An exception that makes sense in this table, and that rules the leg out or doesn't, as asked.
fn invent_exception(
  table: Table,
  order: Order,
  rules_out: Bool,
  used: Exception?,
  edit rng: Rng,
) -> Exception {
  days = Day.all.filter(day => table.service.covers(day))
  var kinds: List<List<Exception>> = [
    table.stops[..table.stops.size - 1].map(stop => Exception.no_pickup(stop)),
    table.stops[1..].map(stop => Exception.no_dropoff(stop)),
  ]
  if days.size > 2 {
    kinds.push(days.map(day => Exception.only_on(day)))
    kinds.push(days.map(day => Exception.not_on(day)))
  }

  for edit kind in kinds {
    kind.retain(
      it => it != used and it.rules_out(order.day, order.leg.from, order.leg.to) == rules_out
    )
  }

  pick(pick(kinds.filter(kind => not kind.is_empty()), edit rng), edit rng)
}

pub fn pick<T: Copy>(choices: [T], edit rng: Rng) -> T {
  rng.choice(choices) else panic("there's nothing to choose from")
}
