// A question is an errand and some timetables. One can only be made if it has an answer.
import ./clock { Day }
import ./timetable { Cell, Table }
import ./trip { Errand, Leg, Ride, Trip }

pub type Question {
  pub readonly errand: Errand,
  pub readonly tables: List<Table>,
  pub readonly cells: List<Cell>,
  pub readonly best: Trip,
}
  claim @cells == timetable.cells(@tables)
  // Every question has a workable trip.
  claim @best.is_among(@cells) and @best.works(@errand)
  // No workable trip leaves later than that one or, on the way home, arrives sooner.
  claim every other: Trip {
    if other.is_among(@cells) and other.works(@errand) {
      if @errand.purpose is :home(_) {
        other.arrives() >= @best.arrives()
      } else {
        other.leaves() <= @best.leaves()
      }
    }
  }
  // The trip that's shown as the answer never leaves before the rider can reach the stop.
  claim if @errand.purpose is :home(homeward) {
    homeward.ends + homeward.minutes <= @best.first.on.time
  }

// Returns none if no trip works.
pub fn Question.of(errand: Errand, tables: List<Table>) -> Question? {
  claim if result is some(made) { made.errand == errand and made.tables == tables }
  claim if result is none {
    every other: Trip {
      not (other.is_among(timetable.cells(tables)) and other.works(errand))
    }
  }

  cells = timetable.cells(tables)
  trips = workable_trips(errand, cells)

  // A tie goes to the trip that the worked answer finds. Working back from the deadline, that's the
  // later connection, and working forward from the appointment, it's the earlier first bus.
  best = if errand.is_homeward() {
    try trips.min_by(it => (it.arrives(), it.leaves()))
  } else {
    try trips.max_by(it => (it.leaves(), it.arrives()))
  }

  Question { errand, tables, cells, best }
}

// The rest of a bus's line, from the stop after this one.
pub fn Question.stops_after(self, start: Cell) -> List<Cell> {
  @cells.filter(cell => cell.is_in_row_of(start) and cell.place.column > start.place.column)
}

pub fn workable_trips(errand: Errand, cells: [Cell]) -> List<Trip> {
  claim every it: Trip { result.has(it) == (it.is_among(cells) and it.works(errand)) }

  firsts = workable_rides(errand.first_leg(), errand.day, cells)
  var seconds: List<Ride?> = [none]
  if errand.second_leg() is some(leg) {
    seconds = workable_rides(leg, errand.day, cells).map(ride => some(ride))
  }

  var found = List<Trip>()
  for done, first in firsts {
    invariant every it: Trip {
      found.has(it) == (firsts[..done].has(it.first) and seconds.has(it.second))
    }

    found.append(seconds.map(second => Trip { first, second }))
  }

  found.filter(it => it.works(errand))
}

fn workable_rides(leg: Leg, day: Day, cells: [Cell]) -> List<Ride> {
  claim every ride: Ride {
    result.has(ride) == (ride.is_among(cells) and ride.works(leg, day))
  }

  starts = cells.filter(cell => cell.stop == leg.from)
  ends = cells.filter(cell => cell.stop == leg.to)
  var found = List<Ride>()
  for done, on in starts {
    invariant every ride: Ride {
      found.has(ride) == (starts[..done].has(ride.on) and ends.has(ride.off))
    }

    found.append(ends.map(off => Ride { on, off }))
  }

  found.filter(ride => ride.works(leg, day))
}
