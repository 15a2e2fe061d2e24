// A worked answer. It goes backward from the deadline, as someone who's good at timetables would.
import ./clock { Time }
import ./question { Question }
import ./trip { Ride }

pub fn steps(question: Question) -> List<Text> {
  (errand, answer) = (question.errand, question.best)
  second = answer.second else return find_ride(question, answer.first, errand.deadline)
  change = errand.change else panic("a trip with two buses has a change")
  needed_by = second.on.time - change.minutes
  count_back = "Count back {clock.span(change.minutes)} for the change. You need to reach {change.stop.label} by {clock.text(needed_by)}."
  find_ride(question, second, errand.deadline)
    + [count_back]
    + find_ride(question, answer.first, needed_by)
}

fn find_ride(question: Question, ride: Ride, limit: Time) -> List<Text> {
  (on, off) = (ride.on, ride.off)
  in_time = question.cells.filter(cell => {
    cell.place.table == off.place.table and cell.stop == off.stop and off.time <= cell.time <= limit
  })

  var found: List<Text> = [
    "Find the {on.line.route.label()} table headed “{on.service.label}” and “{question.tables[on.place.table].heading()}”. It has {on.stop.label} to the left of {off.stop.label}.",
    "Go down the {off.stop.label} column. The last time that isn't after {clock.text(limit)} is {clock.text(in_time[in_time.size - 1].time)}.",
  ]
  for cell in in_time.reversed() {
    note = cell.footnote else continue
    outcome = if cell == off {
      "That doesn't affect you."
    } else {
      "That rules it out, so move up a line."
    }

    found.push(
      "The {clock.text(cell.time)} line is marked {note.letter}: “{note.exception.text()}” {outcome}"
    )
  }

  found.push(
    "Follow the {clock.text(off.time)} line left to {on.stop.label}. You get on at {clock.text(on.time)}."
  )
  found
}
