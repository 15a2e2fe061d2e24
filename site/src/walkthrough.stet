// A worked answer. It goes backward from the deadline, as someone who's good at timetables would,
// but a trip home goes forward from the end of the appointment.
import ./advice
import ./clock { Time }
import ./question { Question }
import ./timetable { Cell }
import ./trip { Homeward, Ride }

pub fn steps(question: Question) -> List<Text> {
  match question.errand.purpose {
    :appointment => work_back(question)
    :check_in(starts) => [find_check_in(question.errand.deadline, starts)] + work_back(question)
    :home(homeward) => work_forward(question, homeward)
  }
}

fn find_check_in(check_in: Time, starts: Time) -> Text {
  "Start from your check-in time, {clock.text(check_in)}. That's {clock.span(starts - check_in)} before your {clock.text(starts)} appointment."
}

fn work_back(question: Question) -> List<Text> {
  (errand, answer) = (question.errand, question.best)
  second = answer.second else return find_ride(question, answer.first, errand.deadline)
  change = errand.change else panic("a trip with two buses has a change")
  needed_by = second.on.time - change.minutes
  count_back = "Count back {clock.span(change.minutes)} for the change. You need to reach {change.stop.label} by {clock.text(needed_by)}."
  find_ride(question, second, errand.deadline)
    + [count_back]
    + find_ride(question, answer.first, needed_by)
}

fn find_ride(question: Question, ride: Ride, limit: Time) -> List<Text> {
  (on, off) = (ride.on, ride.off)
  in_time = question.cells.filter(cell => {
    cell.place.table == off.place.table and cell.stop == off.stop and off.time <= cell.time <= limit
  })

  var found: List<Text> = [
    find_table(question, ride),
    "Go down the {off.stop.label} column. The last time that isn't after {clock.text(limit)} is {clock.text(in_time[in_time.size - 1].time)}.",
  ]
  found.append(read_footnotes(in_time.reversed(), off, "up"))
  found.push(
    "Follow the {clock.text(off.time)} line left to {on.stop.label}. You get on at {clock.text(on.time)}."
  )
  found
}

fn work_forward(question: Question, homeward: Homeward) -> List<Text> {
  (errand, answer) = (question.errand, question.best)
  var found = [advice.ready_sum(homeward)] + catch_ride(question, answer.first, homeward.ready())
  if (answer.second, errand.change) is (some(second), some(change)) {
    ready = answer.first.off.time + change.minutes
    found.push(
      "Add {clock.span(change.minutes)} for the change. You're ready to leave {change.stop.label} at {clock.text(ready)}."
    )
    found.append(catch_ride(question, second, ready))
  }

  found.push(
    "You need to be home by {clock.text(errand.deadline)}, and you're at {errand.to.label} at {clock.text(answer.arrives())}."
  )
  found
}

fn catch_ride(question: Question, ride: Ride, ready: Time) -> List<Text> {
  (on, off) = (ride.on, ride.off)
  in_reach = question.cells.filter(cell => {
    cell.place.table == on.place.table and cell.stop == on.stop and ready <= cell.time <= on.time
  })

  var found: List<Text> = [
    find_table(question, ride),
    "Go down the {on.stop.label} column. The first time that isn't before {clock.text(ready)} is {clock.text(in_reach[0].time)}.",
  ]
  found.append(read_footnotes(in_reach, on, "down"))
  found.push(
    "Follow the {clock.text(on.time)} line right to {off.stop.label}. You get off at {clock.text(off.time)}."
  )
  found
}

fn find_table(question: Question, ride: Ride) -> Text {
  (on, off) = (ride.on, ride.off)
  "Find the {on.line.route.label()} table headed “{on.service.label}” and “{question.tables[on.place.table].heading()}”. It has {on.stop.label} to the left of {off.stop.label}."
}

// `passed` has the times that are looked at, going up or down a column as far as `taken`.
fn read_footnotes(passed: [Cell], taken: Cell, way: Str) -> List<Text> {
  passed.filter_map(cell => {
    note = try cell.footnote
    outcome = if cell == taken {
      "That doesn't affect you."
    } else {
      "That rules it out, so move {way} a line."
    }

    "The {clock.text(cell.time)} line is marked {note.letter}: “{note.exception.text()}” {outcome}"
  })
}
