// The page's state. The drill is saved in the browser, and the taps last until the page is closed.
import storage
import ./drill { Drill }
import ./generator
import ./picks { Picks }
import ./timetable { Cell }

// Everyone's first question is the same one, about a checkup at the VA Clinic.
const first_seed = 43

live saved = storage.slot("drill", Drill(first_seed))

pub live progress = @saved.value.progress
pub live setting = @saved.value.setting
pub live asked = generator.question_for(@setting.lesson, @setting.wants_latest, @setting.seed)

var tapped: Picks? = none
pub live chosen = @tapped else Picks(@asked.errand)

// Whether the last tap was turned away because the trip had all its times.
pub var is_overfull = false

pub fn tap(cell: Cell) {
  var changed = @chosen
  @is_overfull = not changed.tap(cell)
  @tapped = changed
}

pub fn take_back(slot: Size) {
  if @chosen.slots[slot] is some(cell) { tap(cell) }
}
