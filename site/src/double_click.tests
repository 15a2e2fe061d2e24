// The slip's buttons and the result's take each other's place, so the second half of a double click
// can land on one that wasn't there for the first.
import test_tabs { BoundingBox, BrowserTab, css, open_tab }
import ./learner { answer, answer_rightly, on_time, open_lesson, saved_drill, tap, too_late }
import ./practice_notice

with test_tabs

test "a double click picks a time once" {
  tab = open_tab("/")
  tab.double_click("10:46 am at Union Depot, Route 4 Eastbound, Every day")
  expect tab.texts(css(".slip b")) == ["10:46 am"]
}

// Stet itself drops a second click that comes within half a second, which would hide the page's own
// guard against a slower one. So this sends the second half alone. A click's detail is its count.
fn expect_second_click_ignored(tab: BrowserTab, button: Str) {
  (shown, saved) = (tab.screen(), saved_drill(tab))
  tab.fire_event(button, "click", detail: "2")
  expect tab.screen() == shown and saved_drill(tab) == saved
}

fn expect_guarded_buttons(tab: BrowserTab, buttons: List<Text>) {
  expect tab.texts(css(".outcome footer button")) == buttons
  for button in buttons { expect_second_click_ignored(tab, button) }
}

test "each of the result's buttons ignores the second half of a double click" {
  mistaken = open_tab("/", browser: "another")
  answer(mistaken, too_late)
  expect_guarded_buttons(mistaken, ["Try this one again", "Show me how", "Next question"])

  // The same event does press a button if it's a first click.
  mistaken.fire_event("Show me how", "click", detail: "1")
  expect_guarded_buttons(mistaken, ["Try it myself", "Next question"])

  right = open_lesson(:reading, :small, 5, right_answers: 2)
  answer_rightly(right)
  expect_guarded_buttons(right, ["Next question", "Another like this"])
}

test "the second half of a double click on Next question doesn't give the next answer away" {
  tab = open_tab("/")
  answer(tab, on_time)
  tab.click("Next question")
  expect_second_click_ignored(tab, "Show me how")
  answer_rightly(tab)
  expect tab.texts(css(".tally")) == ["That's 2 of 3 for this lesson."]
}

test "the second half of a double click on Try this one again doesn't leave the question" {
  tab = open_tab("/")
  answer(tab, too_late)
  tab.click("Try this one again")
  tab.fire_event("Next question", "click", detail: "2")
  expect practice_notice.has_notice(tab)
}

test "the buttons that ignore a double click still work from the keyboard" {
  tab = open_tab("/")
  tab.press_in("Show me how", "enter")
  expect tab.texts(css("#outcome")) == ["Work back from the appointment"]
  tab.press_in("Try it myself", "enter")
  expect tab.texts(css(".prompt")) == ["Tap the time you get on at Union Depot."]
}

// The rest make real double clicks, in Chromium. They use a trip with a change, since a shorter
// result would need a window so short that the slip no longer sticks to its bottom.
const good_change: [Str] = ["3:46 pm", "3:54 pm", "4:18 pm", "4:27 pm"]
const tight_change: [Str] = ["4:06 pm", "4:14 pm", "4:18 pm", "4:27 pm"]

// In this window the result is too long to fit, so its buttons are in one row along the bottom,
// level with the slip's.
fn open_lined_up(times: [Str]) -> BrowserTab {
  tab = open_lesson(:transfer, :small, 5)
  tab.resize(600, 450)
  tap(tab, times)
  tab
}

// Fails unless `second` ends up under the pointer and is still there, so a new layout can't leave
// these tests with nothing to try. `across` is how far along `first` the pointer is.
fn double_click_onto(tab: BrowserTab, first: Str, second: Str, across: F64 = 0.5) {
  pressed = tab.bounding_box(first)
  (x, y) = (pressed.x + pressed.width * across, pressed.y + pressed.height / 2.0)
  tab.point_at(first, x - pressed.x, y - pressed.y)
  tab.double_click(first)
  expect tab.bounding_box(second).overlaps(BoundingBox { x, y, width: 1.0, height: 1.0 })
}

test "a double click on Check my trip leaves a right answer on the screen" {
  set_time_limit(120s)
  tab = open_lined_up(good_change)
  double_click_onto(tab, "Check my trip", "Next question", across: 0.05)
  expect tab.texts(css("#outcome")) == ["You made it."]
}

test "a double click on Check my trip leaves a mistake's explanation on the screen" {
  set_time_limit(120s)
  (underneath, across) = each(("Show me how", 0.1), ("Next question", 0.6))
  tab = open_lined_up(tight_change)
  double_click_onto(tab, "Check my trip", underneath, across: across)
  expect tab.texts(css("#outcome")) == ["Not this time."]
}

test "a double click on Show me how leaves the worked answer on the screen" {
  set_time_limit(120s)
  tab = open_lined_up([])
  double_click_onto(tab, "Show me how", "Try it myself", across: 0.25)
  expect tab.texts(css("#outcome")) == ["Work back from the appointment"]
}

test "a double click on Try this one again doesn't show the answer" {
  set_time_limit(120s)
  tab = open_lined_up(tight_change)
  tab.click("Check my trip")
  double_click_onto(tab, "Try this one again", "Show me how")
  expect tab.texts(css(".prompt")) == ["Tap the time you get on at Food Bank."]
}
