// What the check-in switch does to a question that's already been made. The timetables and the
// appointment's time stay as they are.
import ./question { Question }
import ./rulebook
import ./trip { Errand, Trip }

// The claims write this number out, so that they don't rest on it.
pub const minutes_early = 15

// Every question must have a workable trip, so if none would make check-in, it stays as it is.
pub fn add_to(asked: Question) -> Question {
  require asked.errand.deadline >= minutes_early

  spec starts = asked.errand.deadline
  spec can_check_in = asked.errand.purpose is :appointment and any trip: Trip {
    rulebook.is_printed(trip, asked.cells)
      and rulebook.gets_there(trip, asked.errand)
      and (trip.second else trip.first).off.time <= starts - 15
  }

  claim if can_check_in {
    result.errand.purpose == :check_in(starts) and result.errand.deadline == starts - 15
  } else {
    result == asked
  }

  // Nothing else about the question changes.
  claim result.tables == asked.tables
  claim asked.errand == Errand { ..result.errand, deadline: starts, purpose: asked.errand.purpose }

  errand = asked.errand
  if errand.purpose is not :appointment { return asked }
  early = Errand {
    ..errand,
    deadline: errand.deadline - minutes_early,
    purpose: :check_in(errand.deadline),
  }

  Question.of(early, asked.tables) else asked
}

// Makes the appointment the deadline.
pub fn remove_from(take asked: Question) -> Question {
  proved require asked.errand.purpose is not :check_in(starts) or asked.errand.deadline <= starts

  claim if asked.errand.purpose is :check_in(starts) {
    result.errand == Errand { ..asked.errand, deadline: starts, purpose: :appointment }
  } else {
    result == asked
  }

  // The trip that was the answer still works, though a later one may too.
  claim result.tables == asked.tables
  claim rulebook.is_printed(asked.best, result.cells)
    and rulebook.gets_there(asked.best, result.errand)

  :check_in(starts) = asked.errand.purpose else return asked
  Question.of(Errand { ..asked.errand, deadline: starts, purpose: :appointment }, asked.tables)
    else panic("a later deadline ruled out a trip")
}
