// Judges a trip, and works out what was misread.
import ./clock { Day }
import ./question { Question }
import ./rulebook
import ./trip { Errand, Leg, Ride, Trip }

pub type Mistake =
  | too_soon
  | wrong_direction
  | wrong_route
  | wrong_start
  | wrong_end
  | slipped_line
  | wrong_day
  | skipped_footnote
  | tight_change
  | late

// A mistake, the ride that it was made on, and the leg which that ride had to cover.
pub data Fault { mistake: Mistake, ride: Ride, leg: Leg }

// `not_best` is for a trip that works, where the question asked for a later or an earlier one.
pub type Verdict = accepted | not_best | misread(List<Fault>)

pub fn judge(question: Question, trip: Trip) -> Verdict {
  require trip.has_buses_for(question.errand)

  spec errand = question.errand
  spec is_best = every other: Trip {
    if other.is_among(question.cells) and other.works(errand) {
      not trip.is_bettered_by(other, errand)
    }
  }

  // Any trip that works is accepted, unless the question asks for the latest or the earliest.
  claim (result is :accepted) == (trip.works(errand) and (is_best or not errand.wants_best))
  claim (result is :misread(_)) == not trip.works(errand)
  claim if result is :misread(found) { found == faults(errand, trip) }

  // The same, in the rulebook's terms, which share no code with `works`.
  spec is_good_enough = not errand.wants_best or rulebook.is_best(trip, errand, question.cells)
  claim (result is :accepted) == (rulebook.gets_there(trip, errand) and is_good_enough)
  claim (result is :misread(_)) == not rulebook.gets_there(trip, errand)

  // Nobody is told to rely on a trip that would make them late or leave them at a stop.
  claim if result is :accepted {
    trip.first.on.stop == errand.from
      and trip.first.on.service.covers(errand.day)
      and (trip.second else trip.first).off.stop == errand.to
      and (trip.second else trip.first).off.time <= errand.deadline
  }

  claim if result is :accepted and trip.second is some(second) and errand.change is some(change) {
    second.on.stop == trip.first.off.stop
      and second.on.service.covers(errand.day)
      and trip.first.off.time + change.minutes <= second.on.time
  }

  // Nor on a bus that has gone by the time they reach the stop.
  claim if result is :accepted and errand.purpose is :home(homeward) {
    homeward.ends + homeward.minutes <= trip.first.on.time
  }

  found = faults(question.errand, trip)
  if not found.is_empty() { return :misread(found) }
  if question.errand.wants_best and trip.is_bettered_by(question.best, question.errand) {
    return :not_best
  }

  :accepted
}

// Every mistake in a trip, so that one doesn't hide another.
pub fn faults(errand: Errand, trip: Trip) -> List<Fault> {
  require trip.has_buses_for(errand)

  claim result.is_empty() == trip.works(errand)

  // It has each mistake that was made, and no other.
  claim every fault: Fault { result.has(fault) == rulebook.was_made(fault, trip, errand) }

  // Each of the five tracked mistakes is blamed only when it was made.
  claim every fault in result {
    (fault.ride == trip.first or fault.ride == trip.second) and match fault.mistake {
      :wrong_direction => fault.ride.time_in_wrong_direction(fault.leg) is not none
      :wrong_day => fault.ride.time_on_wrong_day(errand.day) is not none
      :skipped_footnote => fault.ride.is_ruled_out_by_footnote(fault.leg, errand.day)
      :tight_change => is_change_too_tight(errand, trip)
      :too_soon => trip.leaves_too_soon(errand)
      else => true
    }
  }

  // And each is found whenever it was made where the rider gets on, whatever else went wrong.
  claim finds_misreadings(result, trip.first, errand.first_leg(), errand.day)
  claim if (trip.second, errand.second_leg()) is (some(second), some(leg)) {
    finds_misreadings(result, second, leg, errand.day)
  }

  claim if is_change_too_tight(errand, trip) { result.any(fault => fault.mistake == :tight_change) }
  claim if trip.leaves_too_soon(errand) { result.any(fault => fault.mistake == :too_soon) }

  // Nobody is sent away from a bus that they could take, or left to try again on one that they
  // can't, whichever columns they tapped.
  claim rulebook.is_fair_to_the_bus(result, trip.first, errand.first_leg(), errand.day)
  claim if (trip.second, errand.second_leg()) is (some(second), some(leg)) {
    rulebook.is_fair_to_the_bus(result, second, leg, errand.day)
  }

  // Nobody who misread a heading is sent to review something else, whichever time it was over.
  claim rulebook.is_fair_to_the_headings(result, trip.first, errand.first_leg(), errand.day)
  claim if (trip.second, errand.second_leg()) is (some(second), some(leg)) {
    rulebook.is_fair_to_the_headings(result, second, leg, errand.day)
  }

  var found = List<Fault>()
  if trip.leaves_too_soon(errand) {
    found.push(Fault { mistake: :too_soon, ride: trip.first, leg: errand.first_leg() })
  }

  found.append(ride_faults(trip.first, errand.first_leg(), errand.day))
  last_ride = trip.second else trip.first
  last_leg = errand.second_leg() else errand.first_leg()
  if is_change_too_tight(errand, trip) {
    found.push(Fault { mistake: :tight_change, ride: last_ride, leg: last_leg })
  }

  if trip.second is not none { found.append(ride_faults(last_ride, last_leg, errand.day)) }
  if last_ride.off.stop == errand.to and trip.arrives() > errand.deadline {
    found.push(Fault { mistake: :late, ride: last_ride, leg: last_leg })
  }

  found
}

spec fn finds_misreadings(found: [Fault], ride: Ride, leg: Leg, day: Day) -> Bool {
  is_backward = ride.on.line.leads(leg.to, leg.from) and not ride.follows(leg)
  is_running = ride.on.service.covers(day)
  is_footnote_skipped = is_running and ride.is_ruled_out_by_footnote(leg, day)
  (not is_backward or found.has(Fault { mistake: :wrong_direction, ride, leg }))
    and (is_running or found.has(Fault { mistake: :wrong_day, ride, leg }))
    and (not is_footnote_skipped or found.has(Fault { mistake: :skipped_footnote, ride, leg }))
}

// Two times only make a change if both were read from the stop where the routes meet.
pub fn is_change_too_tight(errand: Errand, trip: Trip) -> Bool {
  change = errand.change else return false
  second = trip.second else return false
  trip.first.off.stop == change.stop
    and second.on.stop == change.stop
    and second.on.time - trip.first.off.time < change.minutes
}

fn ride_faults(ride: Ride, leg: Leg, day: Day) -> List<Fault> {
  var found = List<Fault>()
  if ride.works(leg, day) { return found }

  is_wrong_day = ride.time_on_wrong_day(day) is not none
  if not ride.follows(leg) {
    mistake = how_it_strays(ride, leg)

    // No line of another day's table would have done, so the day is the thing to mend.
    if mistake != :slipped_line or not is_wrong_day { found.push(Fault { mistake, ride, leg }) }
  }

  if is_wrong_day { found.push(Fault { mistake: :wrong_day, ride, leg }) }

  // A footnote makes no difference in a table that's for another day.
  if ride.on.service.covers(day) and ride.is_ruled_out_by_footnote(leg, day) {
    found.push(Fault { mistake: :skipped_footnote, ride, leg })
  }

  found
}

// Reading the wrong table explains whatever else was tapped, so that's looked for first.
fn how_it_strays(ride: Ride, leg: Leg) -> Mistake {
  if ride.time_in_wrong_direction(leg) is not none { return :wrong_direction }
  if not ride.on.line.leads(leg.from, leg.to) { return :wrong_route }
  if ride.on.stop != leg.from { return :wrong_start }
  if ride.off.stop != leg.to { return :wrong_end }
  :slipped_line
}
