// What a learner does on the page, for the page tests to share.
import json
import test_tabs { BrowserTab, css, open_blank_tab }
import ./drill { Drill }
import ./lesson { Lesson, Skill, TableSize }
import ./picks { Picks }
import ./samples

// The first question is on Monday, from Union Depot to the VA Clinic by 11:15 am. These are two
// ways to answer it.
pub const on_time: [Str] = ["11:06 am", "11:14 am"]
pub const too_late: [Str] = ["11:26 am", "11:34 am"]

// Opens the page on the drill that `drill_at` gives.
pub fn open_lesson(
  skill: Skill,
  size: TableSize,
  seed: Int,
  right_answers: Int = 0,
  checks_in_early: Bool = false,
) -> BrowserTab {
  drill = samples.drill_at(
    Lesson { skill, size },
    seed,
    right_answers: right_answers,
    checks_in_early: checks_in_early,
  )
  open_save(json.encode(drill))
}

pub fn open_save(save: Str) -> BrowserTab {
  tab = open_blank_tab()
  tab.store(:local, "drill", save)
  tab.visit("/")
  tab
}

// Each time is given by the start of its label, such as "9:15 am at Library".
pub fn tap(tab: BrowserTab, times: [Str]) {
  for time in times { tab.click(css("button[aria-label^='{time}']")) }
}

pub fn answer(tab: BrowserTab, times: [Str]) {
  tap(tab, times)
  tab.click("Check my trip")
}

pub const check_in_switch = "Check in 15 minutes early"

// Turns the switch on or off, and comes back to the question.
pub fn flip_check_in(tab: BrowserTab) {
  for control in ["Progress", check_in_switch, "Practice"] { tab.click(control) }
}

pub fn saved_drill(tab: BrowserTab) -> Drill {
  json.try_decode<Drill>(tab.stored(:local, "drill") else "") else panic("nothing is saved")
}

// Whether all of the target is in a window of this height, and clear of the bars along its edges.
pub fn is_in_sight(tab: BrowserTab, target: Str, height: Int) -> Bool {
  box = tab.bounding_box(target)
  bars = tab.bounding_boxes(css(".route-bar, .slip, .slip .buttons"))
  0.0 <= box.y and box.y + box.height <= F64(height) and not bars.any(bar => bar.overlaps(box))
}

// Another tab begins a question in the first lesson, and this one doesn't hear of it, as happens
// while a tab is frozen. Returns what the other tab saved.
pub fn move_on_unheard(tab: BrowserTab) -> Drill {
  var drill = saved_drill(tab)
  drill.begin(lesson.first, 77)
  tab.store(:local, "drill", json.encode(drill), is_heard: false)
  drill
}

pub fn tap_best_trip(tab: BrowserTab) {
  asked = saved_drill(tab).in_hand().question()
  for cell in Picks.of(asked.best).slots.filter_map(slot => slot) { tab.click(cell.label()) }
}

// Gives the best trip, which suits any question.
pub fn answer_rightly(tab: BrowserTab) {
  tap_best_trip(tab)
  tab.click("Check my trip")
}

pub fn start_over(tab: BrowserTab) {
  for button in ["Progress", "Start over", "Erase my progress"] { tab.click(button) }
}
