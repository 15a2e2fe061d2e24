// The question in hand, and what each of the learner's buttons does.
import ./attempt { Answer }
import ./lesson { Lesson }
import ./saving
import ./screens
import ./verdict

pub live progress = saving.current.progress
pub live checks_in_early = saving.current.checks_in_early
pub live setting = saving.current.in_hand()
pub live asked = @setting.question()
pub live can_count = not saving.current.is_counted

pub fn check_trip() {
  planned = attempt.chosen.trip() else return
  (judged, answered) = (verdict.judge(@asked, planned), @setting)

  // Another tab may have moved on a moment ago, and this answer mustn't count for its question.
  is_counted = saving.change(it => it.in_hand() == answered and it.record(judged))
  if @setting != answered { return }
  attempt.end_with(Answer { trip: planned, verdict: judged, is_counted })
  screens.face_outcome()
}

pub fn show_answer() {
  wanted = @setting

  // If another tab has moved on, its question mustn't be given away before it's been seen.
  saving.change(it => if it.in_hand() == wanted { it.give_away() })
  if @setting != wanted { return }
  attempt.end_with_worked_answer()
  screens.face_outcome()
}

pub fn try_question() {
  attempt.clear()
  screens.face_question()
}

pub fn next_question() {
  seed = new_seed()
  saving.change(it => it.advance(seed))
  try_question()
}

pub fn practice(lesson: Lesson) {
  seed = new_seed()
  saving.change(it => it.begin(lesson, seed))
  try_question()
}

pub fn set_check_in(is_on: Bool) { saving.change(it => it.set_check_in(is_on)) }

pub fn start_over() {
  saving.start_afresh()
  try_question()
}

fn new_seed() -> Int { Random.below(1_000_000_000) }
