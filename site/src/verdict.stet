// Judges a trip, and works out what was misread.
import ./clock { Day }
import ./question { Question }
import ./rulebook
import ./trip { Errand, Leg, Ride, Trip }

pub type Mistake =
  | too_soon
  | wrong_direction
  | wrong_route
  | wrong_start
  | wrong_end
  | slipped_line
  | wrong_day
  | skipped_footnote
  | tight_change
  | late

// A mistake, the ride that it was made on, and the leg which that ride had to cover.
pub data Fault { mistake: Mistake, ride: Ride, leg: Leg }

// `not_best` is for a trip that works, where the question asked for a later or an earlier one.
pub type Verdict = accepted | not_best | misread(List<Fault>)

pub fn judge(question: Question, trip: Trip) -> Verdict {
  require trip.has_buses_for(question.errand)

  // Any trip that works is accepted, unless the question asks for the latest or the earliest.
  spec errand = question.errand
  spec is_good_enough = not errand.wants_best or rulebook.is_best(trip, errand, question.cells)
  claim (result is :accepted) == (rulebook.gets_there(trip, errand) and is_good_enough)
  claim (result is :misread(_)) == not rulebook.gets_there(trip, errand)
  claim if result is :misread(found) { found == faults(errand, trip) }

  // This follows from those, and is here to check the rulebook itself.
  claim if result is :accepted { is_safe_to_rely_on(trip, errand) }

  found = faults(question.errand, trip)
  if not found.is_empty() { return :misread(found) }
  if question.errand.wants_best and trip.is_bettered_by(question.best, question.errand) {
    return :not_best
  }

  :accepted
}

// Every mistake in a trip, so that one doesn't hide another.
pub fn faults(errand: Errand, trip: Trip) -> List<Fault> {
  require trip.has_buses_for(errand)

  // It has each mistake that was made, and no other.
  claim every fault: Fault { result.has(fault) == rulebook.was_made(fault, trip, errand) }

  // These follow from that, and are here to check the rulebook itself. A trip has a mistake just
  // when it fails, nobody is misled about a bus, and a misread heading is blamed as one.
  claim result.is_empty() == rulebook.gets_there(trip, errand)
  claim every (ride, leg) in rides_with_legs(trip, errand) {
    rulebook.is_fair_to_the_bus(result, ride, leg, errand.day)
      and rulebook.is_fair_to_the_headings(result, ride, leg, errand.day)
  }

  var found = List<Fault>()
  if trip.leaves_too_soon(errand) {
    found.push(Fault { mistake: :too_soon, ride: trip.first, leg: errand.first_leg() })
  }

  found.append(ride_faults(trip.first, errand.first_leg(), errand.day))
  last_ride = trip.second else trip.first
  last_leg = errand.second_leg() else errand.first_leg()
  if is_change_too_tight(errand, trip) {
    found.push(Fault { mistake: :tight_change, ride: last_ride, leg: last_leg })
  }

  if trip.second is not none { found.append(ride_faults(last_ride, last_leg, errand.day)) }
  if last_ride.off.stop == errand.to and trip.arrives() > errand.deadline {
    found.push(Fault { mistake: :late, ride: last_ride, leg: last_leg })
  }

  found
}

// Two times only make a change if both were read from the stop where the routes meet.
fn is_change_too_tight(errand: Errand, trip: Trip) -> Bool {
  change = errand.change else return false
  second = trip.second else return false
  trip.first.off.stop == change.stop
    and second.on.stop == change.stop
    and second.on.time - trip.first.off.time < change.minutes
}

fn ride_faults(ride: Ride, leg: Leg, day: Day) -> List<Fault> {
  var found = List<Fault>()
  if ride.works(leg, day) { return found }

  is_wrong_day = ride.time_on_wrong_day(day) is not none
  if not ride.follows(leg) {
    mistake = how_it_strays(ride, leg)

    // No line of another day's table would have done, so the day is the thing to mend.
    if mistake != :slipped_line or not is_wrong_day { found.push(Fault { mistake, ride, leg }) }
  }

  if is_wrong_day { found.push(Fault { mistake: :wrong_day, ride, leg }) }

  // A footnote makes no difference in a table that's for another day.
  if ride.on.service.covers(day) and ride.is_ruled_out_by_footnote(leg, day) {
    found.push(Fault { mistake: :skipped_footnote, ride, leg })
  }

  found
}

// Reading the wrong table explains whatever else was tapped, so that's looked for first.
fn how_it_strays(ride: Ride, leg: Leg) -> Mistake {
  if ride.time_in_wrong_direction(leg) is not none { return :wrong_direction }
  if not ride.on.line.leads(leg.from, leg.to) { return :wrong_route }
  if ride.on.stop != leg.from { return :wrong_start }
  if ride.off.stop != leg.to { return :wrong_end }
  :slipped_line
}

// Nobody is told to rely on a trip that would make them late or leave them at a stop, or on a bus
// that has gone by the time they reach it. This is written apart from the rulebook.
spec fn is_safe_to_rely_on(trip: Trip, errand: Errand) -> Bool {
  (first, last) = (trip.first, trip.second else trip.first)
  can_start = first.on.stop == errand.from
    and first.on.service.covers(errand.day)
    and (errand.purpose is not :home(homeward) or homeward.ends + homeward.minutes <= first.on.time)
  can_change = (trip.second, errand.change) is not (some(second), some(change))
    or (second.on.stop == first.off.stop
      and second.on.service.covers(errand.day)
      and first.off.time + change.minutes <= second.on.time)
  can_start and can_change and last.off.stop == errand.to and last.off.time <= errand.deadline
}

spec fn rides_with_legs(trip: Trip, errand: Errand) -> [(Ride, Leg)] {
  first = (trip.first, errand.first_leg())
  (some(second), some(leg)) = (trip.second, errand.second_leg()) else return [first]
  [first, (second, leg)]
}
