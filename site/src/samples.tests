// Timetables that are written out by hand, so that the tests' answers can be checked by eye.
import random { Rng }
import ./advice
import ./clock { Day, Time }
import ./drill { Setting }
import ./lesson { Lesson }
import ./question { Question }
import ./timetable { Bus, Cell, Exception, Footnote, Place, Service, Table }
import ./town { Line }
import ./trip { Change, Errand, Ride, Trip }
import ./verdict { Verdict }

// Reads 1005 as 10:05.
pub fn at(hours_and_minutes: Int) -> Time { hours_and_minutes / 100 * 60 + hours_and_minutes % 100 }

pub fn bus(times: [Int], letter: Str = "", exception: Exception? = none) -> Bus {
  Bus {
    times: times.map(time => at(time)),
    footnote: exception.map(it => Footnote { letter, exception: it }),
  }
}

// No time is printed twice, so a time is enough to name a table, a line and a stop.
pub fn tables() -> List<Table> {
  eastbound = Line { route: :crosstown, is_outward: true }
  [
    Table {
      line: eastbound,
      service: :weekdays,
      stops: [:library, :city_hall, :union_depot],
      buses: [
        bus([800, 806, 814]),
        bus([830, 836, 844], "A", :not_on(:tuesday)),
        bus([900, 906, 914], "B", :only_on(:friday)),
        bus([930, 936, 944]),
        bus([1000, 1006, 1014], "C", :no_pickup(:library)),
        bus([1030, 1036, 1044], "D", :no_dropoff(:union_depot)),
      ],
    },
    Table {
      line: eastbound.opposite(),
      service: :weekdays,
      stops: [:union_depot, :city_hall, :library],
      buses: [bus([810, 818, 824]), bus([910, 918, 924], "A", :only_on(:friday))],
    },
    Table {
      line: eastbound,
      service: :weekends,
      stops: [:library, :city_hall, :union_depot],
      buses: [bus([812, 817, 826]), bus([912, 917, 926])],
    },
    Table {
      line: Line { route: :hillside, is_outward: true },
      service: :every_day,
      stops: [:hospital, :union_depot, :vet_center],
      buses: [bus([811, 819, 828]), bus([840, 848, 857]), bus([940, 948, 957])],
    },
  ]
}

// From the library to the depot, on one bus.
pub fn direct(day: Day, deadline: Int, wants_best: Bool = false) -> Question {
  ask(Errand { from: :library, to: :union_depot, day, deadline: at(deadline), wants_best })
}

// From the library to the Vet Center, with five minutes to change at the depot.
pub fn with_change(day: Day, deadline: Int, wants_best: Bool = false) -> Question {
  change = Change { stop: :union_depot, minutes: 5 }
  ask(Errand { from: :library, to: :vet_center, change, day, deadline: at(deadline), wants_best })
}

fn ask(errand: Errand) -> Question {
  Question.of(errand, tables()) else panic("the sample has no answer")
}

pub fn printed(asked: Question, time: Int) -> Cell {
  [cell] = asked.cells.filter(it => it.time == at(time)) else panic("that isn't printed just once")
  cell
}

// The times are those for getting on and off, and then the same for any second bus.
pub fn tapped(asked: Question, times: [Int]) -> Trip {
  cells = times.map(time => printed(asked, time))
  Trip {
    first: Ride { on: cells[0], off: cells[1] },
    second: cells.get(2).map(on => Ride { on, off: cells[3] }),
  }
}

pub fn judged(asked: Question, times: [Int]) -> Verdict {
  verdict.judge(asked, tapped(asked, times))
}

pub fn findings(asked: Question, times: [Int]) -> List<advice.Advice> {
  planned = tapped(asked, times)
  verdict.faults(asked.errand, planned).map(fault => advice.about(fault, asked, planned))
}

// The best trip with some of its times swapped for others. Wholly random taps would seldom get
// past the first stop.
pub fn muddled_trip(asked: Question, edit rng: Rng) -> Trip {
  Trip {
    first: muddled_ride(asked, asked.best.first, edit rng),
    second: asked.best.second.map(second => muddled_ride(asked, second, edit rng)),
  }
}

fn muddled_ride(asked: Question, right: Ride, edit rng: Rng) -> Ride {
  starts = asked.cells.filter(it => it.stop == right.on.stop or rng.chance(0.1))
  on = if rng.chance(0.4) { right.on } else { starts[rng.below(starts.size)] }
  across = asked.cells.first_where(it => it.is_in_row_of(on) and it.stop == right.off.stop)
  ends = asked.cells.filter(it => it.stop == right.off.stop or rng.chance(0.2))
  stray = ends[rng.below(ends.size)]
  Ride { on, off: if rng.chance(0.7) { across else stray } else { stray } }
}

// A question for the latest trip, as it's asked of someone who had the switch on as it was begun.
pub fn begun_with_check_in(lesson: Lesson, seed: Int) -> Question {
  Setting {
    lesson,
    wants_best: true,
    seed,
    began_with_switch_on: true,
    checks_in_early: true,
  }.question()
}
