// This tab's try at the question in hand: the taps, and then the result. None of it is saved.
import ./drill { Drill }
import ./picks { Effect, Picks }
import ./saving
import ./session
import ./story
import ./timetable { Cell }
import ./trip { Trip }
import ./verdict { Verdict }

pub data Answer { trip: Trip, verdict: Verdict, is_counted: Bool }

pub type Stage = choosing | checked(Answer) | shown

pub var stage = Stage.choosing

pub live told = match @stage {
  :choosing => none
  :checked(answer) => some(story.tell(session.asked, answer.trip))
  :shown => some(story.tell(session.asked, session.asked.best))
}

var tapped: Picks? = none
pub live chosen = @tapped else Picks(session.asked.errand)

pub var last_tap: Effect? = none

// A copy of the save as it was at the last tap or result, to tell what another tab changes.
var save_last_seen: Drill? = none

pub fn tap(cell: Cell) {
  var changed = @chosen
  @last_tap = changed.tap(cell, session.asked.errand)
  @tapped = changed
  @save_last_seen = saving.current
}

pub fn take_back(slot: Size) {
  if @chosen.slots[slot] is some(cell) { tap(cell) }
}

pub fn end_with(answer: Answer) {
  @stage = :checked(answer)
  @save_last_seen = saving.current
}

pub fn end_with_worked_answer() {
  @tapped = Picks.of(session.asked.best)
  @stage = :shown
  @save_last_seen = saving.current
}

pub fn clear() { (@stage, @tapped, @last_tap) = (:choosing, none, none) }

// Another tab may have moved on to a new question, which the taps here wouldn't fit. They're kept
// if it has only used the switch.
pub fn follow_other_tab() {
  var switched = copy (@save_last_seen else return)
  switched.set_check_in(session.checks_in_early)
  if switched != saving.current { clear() }
}
