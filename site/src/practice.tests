// The notice that the question in hand can no longer count. The first question is for an 11:15 am
// checkup.
import test_tabs { BrowserTab, css, open_tab, wait }
import ./learner { answer, answer_rightly, slips }

with test_tabs

const on_time: [Str] = ["11:06 am", "11:14 am"]
const too_late: [Str] = ["11:26 am", "11:34 am"]

// The notice comes with the only Next question button that there is before a result.
fn has_notice(tab: BrowserTab) -> Bool {
  is_said = tab.count(css("[role=status]"), showing: "This question is now for practice.") == 1
  expect tab.count(css(".outcome")) == 1 or is_said == tab.is_visible("Next question")
  is_said
}

fn punches(tab: BrowserTab) -> Text { tab.texts(css(".punches"))[0] }

test "an answered question says that it's for practice after a reload, and can still be worked" {
  tab = open_tab("/")
  tab.reload()
  expect not has_notice(tab)
  answer(tab, on_time)
  expect not has_notice(tab)
  tab.reload()
  expect has_notice(tab) and punches(tab) == "1 of 3"
  expect tab.count(css("[role=status] ~ .leaflets")) == 1

  answer(tab, on_time)
  expect tab.is_visible("You made it.") and not has_notice(tab)
  tab.reload()
  expect has_notice(tab) and punches(tab) == "1 of 3"
}

test "the notice's Next question brings one that counts" {
  tab = open_tab("/")
  answer(tab, on_time)
  tab.reload()
  tab.click("Next question")
  expect not has_notice(tab)
  answer_rightly(tab)
  expect tab.texts(css(".tally")) == ["That's 2 of 3 for this lesson."]
}

test "the notice shows on a second try, in another tab, and after the answer was shown" {
  (tab, other) = (open_tab("/"), open_tab("/"))
  answer(tab, too_late)
  tab.click("Try this one again")
  wait(1s)
  expect has_notice(tab) and has_notice(other)
  tab.click("Show me how")
  tab.reload()
  expect has_notice(tab) and punches(tab) == "0 of 3" and slips(tab) == [1, 0, 0, 0, 0, 0]

  shown = open_tab("/", browser: "another")
  shown.click("Show me how")
  shown.reload()
  expect has_notice(shown) and punches(shown) == "0 of 3" and slips(shown) == [0, 0, 0, 0, 0, 0]
}
