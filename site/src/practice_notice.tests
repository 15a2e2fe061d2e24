// The notice that the question in hand can no longer count. The first question is for an 11:15 am
// checkup.
import test_tabs { BrowserTab, css, open_tab, wait }
import ./learner {
  answer, answer_rightly, is_in_sight, on_time, open_lesson, saved_drill, too_late,
}
import ./samples { slips }
import ./trip { Ride }

with test_tabs

// The notice comes with the only Next question button that there is before a result.
pub fn has_notice(tab: BrowserTab) -> Bool {
  is_said = tab.count(css("[role=status]"), showing: "This question is now for practice.") == 1
  expect tab.count(css(".outcome")) == 1 or is_said == tab.is_visible("Next question")
  is_said
}

fn punches(tab: BrowserTab) -> Text { tab.texts(css(".punches"))[0] }

test "an answered question says that it's for practice after a reload, and can still be worked" {
  tab = open_tab("/")
  tab.reload()
  expect not has_notice(tab)
  answer(tab, on_time)
  expect not has_notice(tab)
  tab.reload()
  expect has_notice(tab) and punches(tab) == "1 of 3"
  expect tab.count(css("[role=status] ~ .leaflets")) == 1

  answer(tab, on_time)
  expect tab.is_visible("You made it.") and not has_notice(tab)
  tab.reload()
  expect has_notice(tab) and punches(tab) == "1 of 3"
}

test "the notice's Next question brings one that counts" {
  tab = open_tab("/")
  answer(tab, on_time)
  tab.reload()
  tab.click("Next question")
  expect not has_notice(tab)
  answer_rightly(tab)
  expect tab.texts(css(".tally")) == ["That's 2 of 3 for this lesson."]
}

test "the notice shows on a second try, in another tab, and after the answer was shown" {
  (tab, other) = (open_tab("/"), open_tab("/"))
  answer(tab, too_late)
  tab.click("Try this one again")
  wait(1s)
  expect has_notice(tab) and has_notice(other)
  tab.click("Show me how")
  tab.reload()
  expect has_notice(tab)
    and punches(tab) == "0 of 3"
    and slips(saved_drill(tab)) == [1, 0, 0, 0, 0, 0]

  shown = open_tab("/", browser: "another")
  shown.click("Show me how")
  shown.reload()
  expect has_notice(shown)
    and punches(shown) == "0 of 3"
    and slips(saved_drill(shown)) == [0, 0, 0, 0, 0, 0]
}

test "on a phone, the notice is in sight as the question comes up, even zoomed in" {
  set_time_limit(120s)
  (width, height) = each((390, 740), (260, 493))
  tab = open_lesson(:home, :full, 11)
  tab.resize(width, height)
  tab.click("Show me how")
  tab.click("Try it myself")
  expect is_in_sight(tab, css(".practice-notice"), height)
}

type Step = answer_it | show | try_again | next | reload | use_switch
type Steps = List<(Bool, Step)> where it.size <= 8

// Gets off on another line, which keeps the learner in the first lesson.
fn answer_wrongly(tab: BrowserTab) {
  Ride { on, off } = saved_drill(tab).in_hand().question().best.first
  tab.click(on.label())
  tab.click(css("#time-0-{(off.place.row + 1) % 4}-{off.place.column}"))
  tab.click("Check my trip")
}

// Returns false if the step isn't on offer in this tab.
fn take_step(tab: BrowserTab, step: Step) -> Bool {
  buttons: List<Text> = match step {
    :answer_it => ["Check my trip"]
    :show => ["Show me how"]
    :try_again => ["Try this one again", "Try it myself"]
    :next => ["Next question"]
    :reload | :use_switch => ["Progress"]
  }

  button = buttons.first_where(it => tab.is_visible(it)) else return false
  match step {
    :answer_it => answer_wrongly(tab)
    :reload => tab.reload()
    :use_switch => learner.flip_check_in(tab)
    else => tab.click(button)
  }

  true
}

test "whatever is done in two tabs, each gives notice just when it has no result and can't count" (
  steps: Steps,
) {
  set_time_limit(120s)
  tabs = [open_lesson(:reading, :small, 43), open_tab("/")]
  var is_spent = false
  for (is_first, step) in steps {
    if not take_step(tabs[if is_first { 0 } else { 1 }], step) { continue }
    is_spent = step is :answer_it | :show or (is_spent and step != :next)
    wait(1s)
    for tab in tabs {
      expect has_notice(tab) == (is_spent and tab.count(css(".outcome")) == 0)
    }
  }
}
