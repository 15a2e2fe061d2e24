// What it takes for a trip to get someone to their appointment, or home from it.
import ./clock { Day, Time }
import ./rulebook
import ./timetable { Cell }
import ./town { Stop }

// Where to change buses, and the fewest minutes to allow for it.
pub data Change { stop: Stop, minutes: Int } where 0 < minutes < 60

// When the appointment ends, and the minutes to allow for reaching the stop.
pub data Homeward { ends: Time, minutes: Int } where 0 < minutes < 24 * 60 - ends

pub fn Homeward.ready(self) -> Time { @ends + @minutes }

// What an errand is for, and so what its deadline is: the start of an appointment, the time to
// check in for one that starts later, or the time to be home from one.
pub type Purpose = appointment | check_in(starts: Time) | home(Homeward)

// The best trip to an appointment leaves last, and the best trip home arrives first.
pub data Errand {
  from: Stop,
  to: Stop,
  change: Change? = none,
  day: Day,
  deadline: Time,
  purpose: Purpose = :appointment,
  wants_best: Bool = false,
}

pub fn Errand.is_homeward(self) -> Bool { @purpose is :home(_) }

// The part of an errand that one bus covers.
pub data Leg { from: Stop, to: Stop }

pub fn Errand.first_leg(self) -> Leg { Leg { from: @from, to: @change?.stop else @to } }

pub fn Errand.second_leg(self) -> Leg? { Leg { from: (try @change).stop, to: @to } }

// The times that were chosen for getting on and off. They may be any two, so this may be nonsense.
pub data Ride { on: Cell, off: Cell }

pub data Trip { first: Ride, second: Ride? = none }

pub fn Trip.leaves(self) -> Time { @first.on.time }

pub fn Trip.arrives(self) -> Time { (@second else @first).off.time }

pub fn Trip.is_bettered_by(self, other: Trip, errand: Errand) -> Bool {
  if errand.is_homeward() { other.arrives() < @arrives() } else { other.leaves() > @leaves() }
}

// A time under another stop says nothing about when the bus leaves the rider's own.
pub fn Trip.leaves_too_soon(self, errand: Errand) -> Bool {
  errand.purpose is :home(homeward)
    and @first.on.stop == errand.from
    and @leaves() < homeward.ready()
}

// Whether the two times belong to one bus, which goes from the leg's start to its end.
pub fn Ride.follows(self, leg: Leg) -> Bool {
  @on.stop == leg.from
    and @off.stop == leg.to
    and @on.is_in_row_of(@off)
    and @on.place.column < @off.place.column
}

// These two give the time that's under the wrong heading, or the getting-on one if both are.
pub fn Ride.time_on_wrong_day(self, day: Day) -> Cell? {
  [@on, @off].first_where(cell => not cell.service.covers(day))
}

pub fn Ride.time_in_wrong_direction(self, leg: Leg) -> Cell? {
  [@on, @off].first_where(cell => cell.line.leads(leg.to, leg.from))
}

// A footnote is read against the stops that are needed, since the tapped ones may be a slip.
pub fn Ride.is_ruled_out_by_footnote(self, leg: Leg, day: Day) -> Bool {
  @on.footnote is some(note) and note.exception.rules_out(day, leg.from, leg.to)
}

pub fn Ride.works(self, leg: Leg, day: Day) -> Bool {
  @follows(leg) and @on.service.covers(day) and not @is_ruled_out_by_footnote(leg, day)
}

pub fn Trip.works(self, errand: Errand) -> Bool {
  claim result == rulebook.gets_there(self, errand)

  if not @first.works(errand.first_leg(), errand.day) { return false }
  if @leaves_too_soon(errand) or @arrives() > errand.deadline { return false }
  match (errand.change, @second) {
    (none, none) => true
    (some(change), some(second)) => {
      second.works(Leg { from: change.stop, to: errand.to }, errand.day)
        and Int(second.on.time) - @first.off.time >= change.minutes
    }
    else => false
  }
}

// Whether all of the trip's times are among those that are printed.
pub fn Trip.is_among(self, cells: [Cell]) -> Bool {
  claim result == rulebook.is_printed(self, cells)

  @first.is_among(cells) and (@second is not some(second) or second.is_among(cells))
}

pub fn Ride.is_among(self, cells: [Cell]) -> Bool { cells.has(@on) and cells.has(@off) }

// Whether the trip has a second bus just when the errand has a change.
pub fn Trip.has_buses_for(self, errand: Errand) -> Bool {
  (@second is none) == (errand.change is none)
}
