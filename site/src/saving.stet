// Keeps the drill in the browser, where every tab shares it, and notices if it's lost.
import storage
import ./attempt
import ./drill { Drill }

// Everyone's first question is the same one, about a checkup at the VA Clinic.
pub const first_seed = 43

live slot = storage.slot("drill", Drill(first_seed), on.outside_change: notice_outside_change())

pub live current = @slot.value

// The save was removed while this tab was open, as when the browser's data is cleared.
var has_save_vanished = false

// A tab that has already read the course keeps it, even if the save is damaged afterward.
pub live is_course_lost = @has_save_vanished or (@slot.is_unreadable and @slot.found is none)

// Changes the newest save. A tab that has fallen behind catches up first, or it would write over a
// missing save unawares.
pub fn change<R: Owned>(make_change: pure fn(edit Drill) -> R) -> R {
  had_save = @slot.found is not none
  @slot.read_again()
  track_loss(:catching_up(had_save))
  @slot.change(make_change)
}

pub fn start_afresh() {
  if @slot.is_unreadable { put_refused_save_aside() }
  @slot.set(Drill(first_seed))
  track_loss(:starting_afresh)
}

// The slot copies a refused save to "drill.unread" as it writes over it, and tells the learner if
// it can't. But it skips writing the value that it already holds, which may be the fresh course,
// and it has no other way to be asked. So this has it write one that differs.
fn put_refused_save_aside() { @slot.set(Drill(first_seed + 1)) }

// This runs when the browser tells of a change, and also from within `read_again`.
fn notice_outside_change() {
  track_loss(:outside_change)
  attempt.follow_other_tab()
}

type Occasion = outside_change | catching_up(had_save: Bool) | starting_afresh

// A loss is owned up to until this tab next saves, not counting a save that's the first to find it.
fn track_loss(occasion: Occasion) {
  is_missing = @slot.found is none
  @has_save_vanished = match occasion {
    :outside_change => @has_save_vanished or is_missing
    :catching_up(had_save) => had_save and is_missing
    :starting_afresh => false
  }
}
