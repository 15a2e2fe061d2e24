// Has a question go by the time for checking in, over the same timetables.
import ./question { Question }
import ./rulebook
import ./trip { Errand, Trip }

pub const minutes_early = 15

// Every question must have a workable trip, so if none would make check-in, it stays as it is.
pub fn add_to(plain: Question) -> Question {
  require plain.errand.deadline >= minutes_early

  // The ticket's number is written out, so that these claims don't rest on `minutes_early`.
  spec starts = plain.errand.deadline
  spec can_check_in = plain.errand.purpose is not :home(_) and any trip: Trip {
    rulebook.is_printed(trip, plain.cells)
      and rulebook.gets_there(trip, plain.errand)
      and (trip.second else trip.first).off.time <= starts - 15
  }

  claim if can_check_in {
    result.errand.purpose == :check_in(starts) and result.errand.deadline == starts - 15
  } else {
    result == plain
  }

  // Nothing else about the question changes.
  claim result.tables == plain.tables
  claim plain.errand == Errand { ..result.errand, deadline: starts, purpose: plain.errand.purpose }

  errand = plain.errand
  if errand.is_homeward() { return plain }
  early = Errand {
    ..errand,
    deadline: errand.deadline - minutes_early,
    purpose: :check_in(errand.deadline),
  }

  Question.of(early, plain.tables) else plain
}

// Starts the appointment later, so that check-in falls on the deadline that the tables were planned
// for. Its answer is then the planned one, and each footnote and change matters just as much.
pub fn make_room_in(planned: Question) -> Question {
  proved require planned.errand.purpose is :appointment

  claim result.tables == planned.tables
  claim result.errand.deadline == planned.errand.deadline + 15
    and planned.errand == Errand { ..result.errand, deadline: planned.errand.deadline }
    and rulebook.is_printed(planned.best, result.cells)
    and rulebook.gets_there(planned.best, result.errand)

  errand = planned.errand
  later = Errand { ..errand, deadline: errand.deadline + minutes_early }
  Question.of(later, planned.tables) else panic("a later deadline ruled out a trip")
}
