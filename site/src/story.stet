// Plays a trip out in plain words, as far as the rider would really get.
import ./clock { Time }
import ./question { Question }
import ./timetable { Cell }
import ./town { Stop }
import ./trip { Change, Errand, Homeward, Leg, Purpose, Ride, Trip }

pub data Beat { time: Time, text: Text }

// `path` has every stop that the rider passes, for the map.
pub data Story { beats: List<Beat>, path: List<Stop>, ends_well: Bool }

pub fn tell(question: Question, trip: Trip) -> Story {
  var story = Story { beats: [], path: [question.errand.from], ends_well: false }
  story.ends_well = story.travel(question, trip)
  story
}

fn Story.set_out(edit self, homeward: Homeward, stop: Stop) {
  @add(homeward.ends, "Your appointment ends, and you start for home.")
  @add(
    homeward.ready(),
    "You reach the stop at {stop.label}, {clock.span(homeward.minutes)} later.",
  )
}

// This and the steps below return whether the trip is still going to plan.
fn Story.travel(edit self, question: Question, trip: Trip) -> Bool {
  errand = question.errand
  if errand.purpose is :home(homeward) { @set_out(homeward, errand.from) }
  if not @wait(question, trip.first, errand.first_leg()) { return false }
  if errand.purpose is :home(homeward) and not @catch_first_bus(homeward.ready(), trip.first.on) {
    return false
  }

  if not @board(question, trip.first) { return false }
  if not @ride(question, trip.first, errand.first_leg()) { return false }

  if (trip.second, errand.change, errand.second_leg()) is (some(second), some(change), some(leg)) {
    if not @wait(question, second, leg) { return false }
    if not @change_buses(trip.first.off.time, second.on, change) { return false }
    if not @board(question, second) { return false }
    if not @ride(question, second, leg) { return false }
  }

  @arrive(trip.arrives(), errand)
}

fn Story.wait(edit self, question: Question, ride: Ride, leg: Leg) -> Bool {
  (on, day) = (ride.on, question.errand.day)

  // The bus may be due before the rider is at the stop.
  now = max(on.time, @beats.last()?.time else on.time)
  if on.stop != leg.from {
    return @give_up(
      now,
      "You're at {leg.from.label}, but the time you picked is for {on.stop.label}.",
    )
  }

  is_day_off = on.footnote is some(note) and note.exception.is_day_off(day)
  if is_day_off or not on.service.covers(day) {
    return @give_up(
      now,
      "You wait at {on.stop.label}. It's {day.label}, and your bus doesn't come.",
    )
  }

  true
}

fn Story.catch_first_bus(edit self, ready: Time, on: Cell) -> Bool {
  if on.time >= ready { return true }
  @give_up(ready, "You've missed the {clock.text(on.time)} bus by {clock.span(ready - on.time)}.")
}

fn Story.change_buses(edit self, arrived: Time, next: Cell, change: Change) -> Bool {
  (gap, route) = (next.time - arrived, next.line.route.label())
  if gap < 0 {
    return @give_up(arrived, "Your {route} bus left {clock.span(-gap)} ago.")
  }

  if gap < change.minutes {
    had = "You had {clock.span(gap)} to change, and you needed {change.minutes}."
    return @give_up(next.time, "{route} pulls away without you. {had}")
  }

  @add(arrived, "You have {clock.span(gap)} to change, which is enough.")
  true
}

fn Story.board(edit self, question: Question, ride: Ride) -> Bool {
  on = ride.on
  route = on.line.route.label()
  if on.footnote?.exception == :no_pickup(on.stop) {
    return @give_up(on.time, "{route} comes, but it doesn't pick anyone up at {on.stop.label}.")
  }

  if question.stops_after(on).is_empty() {
    return @give_up(
      on.time,
      "{route} pulls in at {on.stop.label} and everyone gets off. This is its last stop.",
    )
  }

  @add(on.time, "You get on {route} at {on.stop.label}, going {on.line.heading().lower_ascii()}.")
  true
}

fn Story.ride(edit self, question: Question, ride: Ride, leg: Leg) -> Bool {
  ahead = question.stops_after(ride.on)
  if ride.on.line.leads(leg.to, leg.from) {
    return @ride_to_the_end(ahead, "Every stop takes you farther from {leg.to.label}.")
  }

  exit = ahead.find_where(cell => cell.stop == ride.off.stop)
    else return @ride_to_the_end(ahead, "You watch for {ride.off.stop.label}, but it never comes.")
  @path.append(ahead[..exit + 1].map(cell => cell.stop))
  @get_off(ahead[exit], ride.off, leg)
}

fn Story.ride_to_the_end(edit self, ahead: [Cell], what_happens: Str) -> Bool {
  @path.append(ahead.map(cell => cell.stop))
  end = ahead[ahead.size - 1]
  @give_up(end.time, "{what_happens} You end up at {end.stop.label}.")
}

fn Story.get_off(edit self, reached: Cell, planned: Cell, leg: Leg) -> Bool {
  (time, stop) = (reached.time, reached.stop.label)
  if reached.footnote?.exception == :no_dropoff(reached.stop) {
    return @give_up(time, "You ring the bell, but this bus doesn't let anyone off at {stop}.")
  }

  if reached.stop != leg.to {
    return @give_up(time, "You get off at {stop}, but you needed {leg.to.label}.")
  }

  if reached != planned {
    return @give_up(
      time,
      "You reach {stop}. Your plan said {clock.text(planned.time)}, but that time is another bus's.",
    )
  }

  @add(time, "You get off at {stop}.")
  true
}

fn Story.arrive(edit self, time: Time, errand: Errand) -> Bool {
  deadline = errand.deadline
  if time > deadline {
    return @give_up(time, lateness(errand.purpose, time - deadline))
  }

  spare = if time == deadline {
    "on the dot"
  } else {
    "with {clock.span(deadline - time)} to spare"
  }

  match errand.purpose {
    :appointment => @add(deadline, "Your appointment starts. You made it {spare}.")
    :check_in(_) => @add(deadline, "It's your check-in time. You made it {spare}.")
    :home(_) => @add(time, "You're home {spare}.")
  }

  true
}

fn lateness(purpose: Purpose, minutes: Int) -> Text {
  match purpose {
    :appointment => "You're {clock.span(minutes)} late."
    :check_in(_) => "You're {clock.span(minutes)} late for check-in."
    :home(_) => "You're home {clock.span(minutes)} late."
  }
}

fn Story.add(edit self, time: Time, text: Str) { @beats.push(Beat { time, text }) }

fn Story.give_up(edit self, time: Time, text: Str) -> Bool {
  @add(time, text)
  false
}
