// Questions for the tests to share, and ways to try a trip on one. Most of their timetables are
// written out by hand, so that the tests' answers can be checked by eye.
import random { Rng }
import ./advice
import ./clock { Day, Time }
import ./drill { Drill, Setting }
import ./generator
import ./lesson { Lesson, Skill }
import ./question { Question }
import ./timetable { Bus, Cell, Exception, Footnote, Table }
import ./town { Line }
import ./trip { Change, Errand, Homeward, Ride, Trip }
import ./verdict { Verdict }

// Reads 1005 as 10:05.
pub fn at(hours_and_minutes: Int) -> Time { hours_and_minutes / 100 * 60 + hours_and_minutes % 100 }

pub fn bus(times: [Int], letter: Str = "", exception: Exception? = none) -> Bus {
  Bus {
    times: times.map(time => at(time)),
    footnote: exception.map(it => Footnote { letter, exception: it }),
  }
}

pub fn ask(errand: Errand, printed_tables: List<Table> = tables()) -> Question {
  Question.of(errand, printed_tables) else panic("the sample has no answer")
}

const eastbound = Line { route: :crosstown, is_outward: true }
const southbound = Line { route: :hillside, is_outward: true }

// No time is printed twice, so a time is enough to name a table, a line and a stop.
pub fn tables() -> List<Table> {
  [
    Table {
      line: eastbound,
      service: :weekdays,
      stops: [:library, :city_hall, :union_depot],
      buses: [
        bus([800, 806, 814]),
        bus([830, 836, 844], "A", :not_on(:tuesday)),
        bus([900, 906, 914], "B", :only_on(:friday)),
        bus([930, 936, 944]),
        bus([1000, 1006, 1014], "C", :no_pickup(:library)),
        bus([1030, 1036, 1044], "D", :no_dropoff(:union_depot)),
      ],
    },
    Table {
      line: eastbound.opposite(),
      service: :weekdays,
      stops: [:union_depot, :city_hall, :library],
      buses: [bus([810, 818, 824]), bus([910, 918, 924], "A", :only_on(:friday))],
    },
    Table {
      line: eastbound,
      service: :weekends,
      stops: [:library, :city_hall, :union_depot],
      buses: [bus([812, 817, 826]), bus([912, 917, 926])],
    },
    Table {
      line: southbound,
      service: :every_day,
      stops: [:hospital, :union_depot, :vet_center],
      buses: [bus([811, 819, 828]), bus([840, 848, 857]), bus([940, 948, 957])],
    },
  ]
}

// From the library to the depot, on one bus.
pub fn direct(day: Day, deadline: Int, wants_best: Bool = false) -> Question {
  ask(Errand { from: :library, to: :union_depot, day, deadline: at(deadline), wants_best })
}

// From the library to the Vet Center, with five minutes to change at the depot.
pub fn with_change(day: Day, deadline: Int, wants_best: Bool = false) -> Question {
  change = Change { stop: :union_depot, minutes: 5 }
  ask(Errand { from: :library, to: :vet_center, change, day, deadline: at(deadline), wants_best })
}

// Everyone's first question, from Union Depot to the VA Clinic for an 11:15 am checkup.
pub fn checkup(wants_best: Bool = false) -> Question {
  generator.question_for(lesson.first, wants_best, 43)
}

// The latest bus to the checkup, if the 10:46 ran at these times instead.
pub fn checkup_with(times: [Int]) -> Question {
  var tables = checkup().tables
  tables[0].buses[1] = bus(times)
  ask(checkup(wants_best: true).errand, tables)
}

// The latest from City Hall to the Vet Center, for a 3:30 pm appointment.
pub fn counseling() -> Question {
  errand = Errand {
    from: :city_hall,
    to: :vet_center,
    change: Change { stop: :union_depot, minutes: 8 },
    day: :monday,
    deadline: at(1530),
    wants_best: true,
  }

  connections = [bus([1418, 1427]), bus([1438, 1447]), bus([1458, 1507]), bus([1518, 1527])]
  ask(errand, across_town(connections))
}

pub const small_way_home = Table {
  line: eastbound.opposite(),
  service: :every_day,
  stops: [:va_clinic, :union_depot, :city_hall],
  buses: [
    bus([1445, 1453, 1501]),
    bus([1505, 1513, 1521]),
    bus([1525, 1533, 1541]),
    bus([1545, 1553, 1601]),
  ],
}

pub const full_way_home: List<Table> = [
  Table {
    line: eastbound,
    service: :weekdays,
    stops: eastbound.stops(),
    buses: [bus([1406, 1413, 1419, 1427, 1435]), bus([1426, 1433, 1439, 1447, 1455])],
  },
  Table {
    line: eastbound.opposite(),
    service: :weekdays,
    stops: eastbound.opposite().stops(),
    buses: [
      bus([1445, 1453, 1501, 1507, 1514]),
      bus([1505, 1513, 1521, 1527, 1534], "A", :no_pickup(:va_clinic)),
      bus([1525, 1533, 1541, 1547, 1554]),
      bus([1545, 1553, 1601, 1607, 1614]),
    ],
  },
  Table {
    line: eastbound.opposite(),
    service: :weekends,
    stops: eastbound.opposite().stops(),
    buses: [bus([1442, 1450, 1458, 1504, 1511])],
  },
]

// From the VA Clinic to City Hall, to be home by 3:45 pm.
pub fn from_clinic(
  tables: List<Table> = [small_way_home],
  ends: Int = 1440,
  minutes: Int = 10,
  wants_best: Bool = false,
) -> Question {
  errand = Errand {
    from: :va_clinic,
    to: :city_hall,
    day: :monday,
    deadline: at(1545),
    purpose: :home(Homeward { ends: at(ends), minutes }),
    wants_best,
  }

  ask(errand, tables)
}

// The earliest from City Hall to the Vet Center, for someone who's ready at 2:05 pm.
pub fn from_city_hall(minutes_to_change: Int) -> Question {
  errand = Errand {
    from: :city_hall,
    to: :vet_center,
    change: Change { stop: :union_depot, minutes: minutes_to_change },
    day: :monday,
    deadline: at(1600),
    purpose: :home(Homeward { ends: at(1400), minutes: 5 }),
    wants_best: true,
  }

  ask(errand, across_town([bus([1418, 1427]), bus([1458, 1507]), bus([1538, 1547])]))
}

// Buses from City Hall to Union Depot, and these connections from there to the Vet Center.
fn across_town(connections: [Bus]) -> List<Table> {
  [
    Table {
      line: eastbound,
      service: :every_day,
      stops: [:city_hall, :union_depot],
      buses: [bus([1402, 1410]), bus([1422, 1430]), bus([1442, 1450]), bus([1502, 1510])],
    },
    Table {
      line: southbound,
      service: :every_day,
      stops: [:union_depot, :vet_center],
      buses: connections,
    },
  ]
}

pub fn printed(asked: Question, time: Int) -> Cell {
  [cell] = asked.cells.filter(it => it.time == at(time)) else panic("that isn't printed just once")
  cell
}

// The times are those for getting on and off, and then the same for any second bus.
pub fn tapped(asked: Question, times: [Int]) -> Trip {
  cells = times.map(time => printed(asked, time))
  Trip {
    first: Ride { on: cells[0], off: cells[1] },
    second: cells.get(2).map(on => Ride { on, off: cells[3] }),
  }
}

pub fn judged(asked: Question, times: [Int]) -> Verdict {
  verdict.judge(asked, tapped(asked, times))
}

pub fn findings(asked: Question, times: [Int]) -> List<advice.Advice> {
  planned = tapped(asked, times)
  verdict.faults(asked.errand, planned).map(fault => advice.about(fault, asked, planned))
}

// The verdict in a word or two, or the titles of its findings.
pub fn result(asked: Question, times: [Int]) -> Text {
  match judged(asked, times) {
    :accepted => "accepted"
    :not_best => "not the best"
    :misread(_) => findings(asked, times).map(it => it.title).join(", ")
  }
}

// The best trip with some of its times swapped for others. Wholly random taps would seldom get
// past the first stop.
pub fn muddled_trip(asked: Question, edit rng: Rng) -> Trip {
  Trip {
    first: muddled_ride(asked, asked.best.first, edit rng),
    second: asked.best.second.map(second => muddled_ride(asked, second, edit rng)),
  }
}

fn muddled_ride(asked: Question, right: Ride, edit rng: Rng) -> Ride {
  starts = asked.cells.filter(it => it.stop == right.on.stop or rng.chance(0.1))
  on = if rng.chance(0.4) { right.on } else { starts[rng.below(starts.size)] }
  across = asked.cells.first_where(it => it.is_in_row_of(on) and it.stop == right.off.stop)
  ends = asked.cells.filter(it => it.stop == right.off.stop or rng.chance(0.2))
  stray = ends[rng.below(ends.size)]
  Ride { on, off: if rng.chance(0.7) { across else stray } else { stray } }
}

// A question for the latest trip, as it's asked of someone who had the switch on as it was begun.
pub fn begun_with_check_in(lesson: Lesson, seed: Int) -> Question {
  Setting {
    lesson,
    wants_best: true,
    seed,
    began_with_switch_on: true,
    checks_in_early: true,
  }.question()
}

// The drill of someone who has finished every earlier lesson with no mix-up. Its question asks for
// the best trip if they have some right answers in this one.
pub fn drill_at(
  wanted: Lesson,
  seed: Int,
  right_answers: Int = 0,
  checks_in_early: Bool = false,
) -> Drill {
  var drill = Drill(seed)
  drill.set_check_in(checks_in_early)
  while drill.in_hand().lesson != wanted or drill.progress.right_answers(wanted) < right_answers {
    _ = drill.record(:accepted)
    drill.advance(seed)
  }

  drill
}

// The count of slips in each skill, in the order that they're taught.
pub fn slips(drill: Drill) -> List<Int> {
  Skill.all.map(skill => drill.progress.track(skill).slips)
}
