// The page's state. The drill is saved in the browser, and the taps last until the page is closed.
import storage
import ./drill { Drill }
import ./lesson { Lesson }
import ./picks { Effect, Picks }
import ./story
import ./timetable { Cell }
import ./trip { Trip }
import ./verdict { Verdict }

// Everyone's first question is the same one, about a checkup at the VA Clinic.
const first_seed = 43

pub data Answer { trip: Trip, verdict: Verdict, is_counted: Bool }

pub type Stage = choosing | checked(Answer) | shown

pub table Screen | title: Str {
  practice       | "Practice"
  record         | "Progress"
}

live saved = storage.slot("drill", Drill(first_seed), on.outside_change: notice_outside_change())

pub live progress = @saved.value.progress
pub live checks_in_early = @saved.value.checks_in_early
pub live setting = @saved.value.in_hand()
pub live asked = @setting.question()
pub live can_count = not @saved.value.is_counted

// The save was removed while this tab was open, as when the browser's data is cleared.
var has_save_vanished = false

// A tab that has already read the course keeps it, even if the save is damaged afterward.
pub live is_course_lost = @has_save_vanished or (@saved.is_unreadable and @saved.found is none)

pub var screen = Screen.practice
pub var stage = Stage.choosing

pub live told = match @stage {
  :choosing => none
  :checked(answer) => some(story.tell(@asked, answer.trip))
  :shown => some(story.tell(@asked, @asked.best))
}

var tapped: Picks? = none
pub live chosen = @tapped else Picks(@asked.errand)

pub var last_tap: Effect? = none

// What was saved when the taps or the result here last changed.
var answering: Drill? = none

pub fn switch_to(screen: Screen) { @screen = screen }

pub fn tap(cell: Cell) {
  var changed = @chosen
  @last_tap = changed.tap(cell, @asked.errand)
  @tapped = changed
  @answering = @saved.value
}

pub fn take_back(slot: Size) {
  if @chosen.slots[slot] is some(cell) { tap(cell) }
}

pub fn check_trip() {
  planned = @chosen.trip() else return
  (judged, answered) = (verdict.judge(@asked, planned), @setting)

  // Another tab may have moved on a moment ago, and this answer mustn't count for its question.
  is_counted = change_saved(it => it.in_hand() == answered and it.record(judged))
  if @setting != answered { return }
  @stage = :checked(Answer { trip: planned, verdict: judged, is_counted })
  face_outcome()
}

pub fn show_answer() {
  wanted = @setting

  // If another tab has moved on, its question mustn't be given away before it's been seen.
  change_saved(it => if it.in_hand() == wanted { it.give_away() })
  if @setting != wanted { return }
  @tapped = Picks.of(@asked.best)
  @stage = :shown
  face_outcome()
}

pub fn face_question() {
  clear_answer()
  @screen = :practice
  Window.focus("question")
  Window.scroll_to("top")
}

pub fn next_question() {
  seed = new_seed()
  change_saved(it => it.advance(seed))
  face_question()
}

pub fn practice(lesson: Lesson) {
  seed = new_seed()
  change_saved(it => it.begin(lesson, seed))
  face_question()
}

pub fn set_check_in(is_on: Bool) { change_saved(it => it.set_check_in(is_on)) }

pub fn start_over() {
  // Only a changed value puts a refused save aside, and the course in hand may be fresh already.
  if @saved.is_unreadable { @saved.set(Drill(first_seed + 1)) }
  @saved.set(Drill(first_seed))
  @has_save_vanished = false
  face_question()
}

// A tab that has fallen behind looks at the save first, or it would write over a missing one
// unawares.
fn change_saved<R: Owned>(make_change: pure fn(edit Drill) -> R) -> R {
  had_save = @saved.found is not none
  @saved.read_again()
  @has_save_vanished = had_save and @saved.found is none
  @saved.change(make_change)
}

fn notice_outside_change() {
  if @saved.found is none { @has_save_vanished = true }
  follow_other_tab()
}

// Another tab may have moved on to a new question, which the taps here wouldn't fit. They're kept
// if it has only used the switch.
fn follow_other_tab() {
  var switched = copy (@answering else return)
  switched.set_check_in(@checks_in_early)
  if switched != @saved.value { clear_answer() }
}

fn clear_answer() { (@stage, @tapped, @last_tap) = (:choosing, none, none) }

fn new_seed() -> Int { Random.below(1_000_000_000) }

fn face_outcome() {
  @answering = @saved.value
  Window.focus("outcome")
  Window.scroll_to("outcome")
}
