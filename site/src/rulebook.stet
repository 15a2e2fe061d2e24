// The rules of the road, for the claims on `judge` and `faults` to be stated in. Nothing here is
// run. It reads the fields of a trip and the town's lists of stops, and calls none of the code that
// judges a trip, so that a slip there can't be repeated here. Keep it that way.
import ./clock { Day }
import ./timetable { Cell }
import ./town { Line, Stop }
import ./trip { Errand, Leg, Ride, Trip }
import ./verdict { Fault }

// Whether a rider who follows the trip gets to the appointment, or home from it.
pub spec fn gets_there(trip: Trip, errand: Errand) -> Bool {
  (first, day) = (trip.first, errand.day)
  is_ready_at(first.on.time, errand) and match (errand.change, trip.second) {
    (none, none) =>
      carries(first, errand.from, errand.to, day) and first.off.time <= errand.deadline
    (some(change), some(second)) => {
      carries(first, errand.from, change.stop, day)
        and first.off.time + change.minutes <= second.on.time
        and carries(second, change.stop, errand.to, day)
        and second.off.time <= errand.deadline
    }
    else => false
  }
}

// Whether the rider can be at the first stop by then.
spec fn is_ready_at(time: Int, errand: Errand) -> Bool {
  errand.purpose is not :home(homeward) or time - homeward.ends >= homeward.minutes
}

// Whether no trip that's printed in `cells` gets there and leaves later or, on the way home,
// arrives sooner.
pub spec fn is_best(trip: Trip, errand: Errand, cells: [Cell]) -> Bool {
  every other: Trip {
    if is_printed(other, cells) and gets_there(other, errand) {
      if errand.purpose is :home(_) {
        (other.second else other.first).off.time >= (trip.second else trip.first).off.time
      } else {
        other.first.on.time <= trip.first.on.time
      }
    }
  }
}

pub spec fn is_printed(trip: Trip, cells: [Cell]) -> Bool {
  last = trip.second else trip.first
  cells.has(trip.first.on)
    and cells.has(trip.first.off)
    and cells.has(last.on)
    and cells.has(last.off)
}

// Whether the trip has this mistake, on this ride and this leg.
pub spec fn was_made(fault: Fault, trip: Trip, errand: Errand) -> Bool {
  (ride, from, to) = (fault.ride, fault.leg.from, fault.leg.to)
  is_first =
    ride == trip.first and from == errand.from and to == (errand.change?.stop else errand.to)
  is_last = ride == (trip.second else trip.first)
    and from == (errand.change?.stop else errand.from)
    and to == errand.to

  match fault.mistake {
    :too_soon => is_first and ride.on.stop == errand.from and not is_ready_at(ride.on.time, errand)
    :tight_change => is_last and is_rushed(trip, errand)
    :late => is_last and ride.off.stop == errand.to and ride.off.time > errand.deadline
    else => (is_first or is_last) and is_misread(fault, errand.day)
  }
}

// Both times are read against their headings, but only the one for getting on against a footnote.
spec fn is_misread(fault: Fault, day: Day) -> Bool {
  (ride, from, to) = (fault.ride, fault.leg.from, fault.leg.to)
  strays = not is_read_across(ride, from, to)
  goes_back = goes(ride.on.line, to, from) or goes(ride.off.line, to, from)
  goes_there = goes(ride.on.line, from, to) and not goes_back
  is_right_day = heading_allows(ride.on, day) and heading_allows(ride.off, day)

  match fault.mistake {
    :wrong_direction => strays and goes_back
    :wrong_route => strays and not goes_there and not goes_back
    :wrong_start => goes_there and ride.on.stop != from
    :wrong_end => goes_there and ride.on.stop == from and ride.off.stop != to
    :slipped_line =>
      strays and goes_there and is_right_day and ride.on.stop == from and ride.off.stop == to
    :wrong_day => not is_right_day and not carries(ride, from, to, day)
    :skipped_footnote =>
      heading_allows(ride.on, day) and not footnote_allows(ride.on, from, to, day)
    :too_soon | :tight_change | :late => false
  }
}

// Whether the day or footnote of the bus that the rider gets on is blamed just when that bus would
// still be no use to someone who read the right two columns.
pub spec fn is_fair_to_the_bus(found: [Fault], ride: Ride, leg: Leg, day: Day) -> Bool {
  // A wrong day is about the other time if only that one is in another day's table.
  is_about_other_time = heading_allows(ride.on, day) and not heading_allows(ride.off, day)
  is_blamed = (found.has(Fault { mistake: :wrong_day, ride, leg }) and not is_about_other_time)
    or found.has(Fault { mistake: :skipped_footnote, ride, leg })
  every mended: Ride {
    is_same_bus = mended.on.service == ride.on.service and mended.on.footnote == ride.on.footnote
    if is_same_bus and is_read_across(mended, leg.from, leg.to) {
      is_blamed == not carries(mended, leg.from, leg.to, day)
    }
  }
}

// Whether the ride's day and direction are each blamed just when one of its times is under such a
// heading, and are never passed off as two different lines.
pub spec fn is_fair_to_the_headings(found: [Fault], ride: Ride, leg: Leg, day: Day) -> Bool {
  is_wrong_day = not heading_allows(ride.on, day) or not heading_allows(ride.off, day)
  is_way_back = goes(ride.on.line, leg.to, leg.from) or goes(ride.off.line, leg.to, leg.from)
  is_slipped_line = found.has(Fault { mistake: :slipped_line, ride, leg })
  not could_be_printed(ride)
    or (found.has(Fault { mistake: :wrong_day, ride, leg }) == is_wrong_day
      and found.has(Fault { mistake: :wrong_direction, ride, leg }) == is_way_back
      and not (is_slipped_line and (is_wrong_day or is_way_back)))
}

// Two times in one table have the same headings, and its buses go from left to right.
spec fn could_be_printed(ride: Ride) -> Bool {
  (on, off) = (ride.on, ride.off)
  on.place.table != off.place.table
    or ((on.line, on.service) == (off.line, off.service)
      and (on.place.column >= off.place.column or goes(on.line, on.stop, off.stop)))
}

spec fn is_rushed(trip: Trip, errand: Errand) -> Bool {
  (some(change), some(second)) = (errand.change, trip.second) else return false
  (trip.first.off.stop, second.on.stop) == (change.stop, change.stop)
    and second.on.time < trip.first.off.time + change.minutes
}

// Whether the line's buses reach `from` and later `to`.
pub spec fn goes(line: Line, from: Stop, to: Stop) -> Bool {
  stops = line.route.stops()
  (nearer, farther) = if line.is_outward { (from, to) } else { (to, from) }
  any later in 0..stops.size {
    any earlier in 0..later { stops[earlier] == nearer and stops[later] == farther }
  }
}

spec fn carries(ride: Ride, from: Stop, to: Stop, day: Day) -> Bool {
  is_read_across(ride, from, to)
    and heading_allows(ride.on, day)
    and footnote_allows(ride.on, from, to, day)
}

// Whether the two times are on one line of one table, left to right, and under these stops.
spec fn is_read_across(ride: Ride, from: Stop, to: Stop) -> Bool {
  (left, right) = (ride.on.place, ride.off.place)
  (ride.on.stop, ride.off.stop) == (from, to)
    and (left.table, left.row) == (right.table, right.row)
    and left.column < right.column
}

spec fn heading_allows(cell: Cell, day: Day) -> Bool {
  match cell.service {
    :every_day => true
    :weekdays => day is :monday | :tuesday | :wednesday | :thursday | :friday
    :weekends => day is :saturday | :sunday
    :except_sundays => day is not :sunday
    :sundays => day is :sunday
  }
}

spec fn footnote_allows(cell: Cell, from: Stop, to: Stop, day: Day) -> Bool {
  note = cell.footnote else return true
  match note.exception {
    :only_on(running) => day == running
    :not_on(resting) => day != resting
    :no_pickup(stop) => from != stop
    :no_dropoff(stop) => to != stop
  }
}
