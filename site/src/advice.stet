// Says what was misread, and how to read it next time.
import ./clock { Day }
import ./lesson { Skill, skill_behind }
import ./question { Question }
import ./timetable { Cell }
import ./trip { Errand, Homeward, Trip }
import ./verdict { Fault, Mistake }

// `evidence` has the tapped times whose lines are shown again beside the words.
pub data Advice { skill: Skill, title: Text, text: Text, evidence: List<Cell> }

pub fn about(fault: Fault, question: Question, trip: Trip) -> Advice {
  Advice {
    skill: skill_behind(fault.mistake),
    title: title(fault.mistake),
    text: explain(fault, question, trip),
    evidence: match fault.mistake {
      :tight_change => [trip.first.off, fault.ride.on]
      :slipped_line => [fault.ride.on, fault.ride.off]
      else => [time_at_fault(fault, question.errand.day)]
    },
  }
}

fn time_at_fault(fault: Fault, day: Day) -> Cell {
  ride = fault.ride
  match fault.mistake {
    :wrong_direction =>
      ride.time_in_wrong_direction(fault.leg) else panic("neither table goes the other way")
    :wrong_day => ride.time_on_wrong_day(day) else panic("neither table is for another day")
    :wrong_end | :late => ride.off
    else => ride.on
  }
}

table title(mistake: Mistake) -> Str {
  :too_soon                  => "Left too soon"
  :wrong_direction           => "Wrong direction"
  :wrong_route               => "Wrong route"
  :wrong_start or :wrong_end => "Wrong stop"
  :slipped_line              => "Two different lines"
  :wrong_day                 => "Wrong day"
  :skipped_footnote          => "A skipped footnote"
  :tight_change              => "Too tight a change"
  :late                      => "Too late"
}

fn explain(fault: Fault, question: Question, trip: Trip) -> Text {
  (on, off, errand) = (fault.ride.on, fault.ride.off, question.errand)
  (from, to) = (fault.leg.from.label, fault.leg.to.label)
  blamed = time_at_fault(fault, errand.day)
  match fault.mistake {
    :too_soon => explain_start(on, errand)
    :wrong_direction => "In this table {to} comes before {from}, so its buses go the other way. Use the {blamed.line.opposite().heading()} table, where {from} is to the left of {to}."
    :wrong_route => "{on.line.route.label()} doesn't go from {from} to {to}. Use the route that lists both of those stops."
    :wrong_start => "{clock.text(on.time)} is under {on.stop.label}. You get on at {from}, so use the {from} column."
    :wrong_end => "{clock.text(off.time)} is under {off.stop.label}. You get off at {to}, so use the {to} column."
    :slipped_line => "{clock.text(on.time)} and {clock.text(off.time)} are on different lines, so they're two different buses. Follow one line straight across."
    :wrong_day => "This table is headed “{blamed.service.label}”, and your appointment is on {errand.day.label}. Read the black heading first."
    :skipped_footnote => explain_footnote(on, errand.day)
    :tight_change => explain_change(trip.first.off, on, errand)
    :late => "This bus reaches {to} at {clock.text(off.time)}, and {deadline_clause(errand)}. Look higher up the column."
  }
}

fn deadline_clause(errand: Errand) -> Text {
  deadline = clock.text(errand.deadline)
  match errand.purpose {
    :appointment => "you need to be there by {deadline}"
    :check_in(_) => "your check-in time is {deadline}"
    :home(_) => "you need to be home by {deadline}"
  }
}

fn explain_start(on: Cell, errand: Errand) -> Text {
  :home(homeward) =
    errand.purpose else panic("a trip to an appointment was blamed for leaving too soon")
  "{ready_sum(homeward)} This bus leaves at {clock.text(on.time)}, before you can get there."
}

pub fn ready_sum(homeward: Homeward) -> Text {
  "Your appointment ends at {clock.text(homeward.ends)}. Add {clock.span(homeward.minutes)} to reach the stop, and you're ready at {clock.text(homeward.ready())}."
}

fn explain_footnote(on: Cell, day: Day) -> Text {
  note = on.footnote else panic("a bus with no footnote was blamed for one")
  why = match note.exception {
    :only_on(_) | :not_on(_) => "Your appointment is on {day.label}"
    :no_pickup(_) => "That's where you get on"
    :no_dropoff(_) => "That's where you get off"
  }

  "This line is marked {note.letter}: “{note.exception.text()}” {why}, so you need another bus."
}

fn explain_change(arrival: Cell, departure: Cell, errand: Errand) -> Text {
  change = errand.change else panic("an errand with no change was blamed for one")
  ready = clock.text(arrival.time + change.minutes)
  "You get off at {clock.text(arrival.time)} and need {clock.span(change.minutes)}, so you're ready at {ready}. This bus leaves at {clock.text(departure.time)}."
}
