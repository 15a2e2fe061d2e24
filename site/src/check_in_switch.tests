// The check-in switch on the page. The first question is for an 11:15 am checkup.
import test_tabs { BrowserTab, css, open_tab }
import ./learner { answer, check_in_switch, flip_check_in, open_lesson, saved_drill, tap }
import ./samples { slips }

with test_tabs

pub const plain_times: List<Text> = ["Arrive by 11:15 am"]
const check_in_times: List<Text> = ["Appointment 11:15 am", "Check in by 11:00 am"]

// What the card gives between the day and the two stops.
pub fn times(tab: BrowserTab) -> List<Text> {
  details = tab.texts(css(".appointment dl > div"))
  details[1..details.size - 2]
}

fn tables(tab: BrowserTab) -> List<Text> { tab.texts(css(".leaflet")) }

// Whether the switch is on, and whether the page says that the question in hand doesn't follow it.
pub fn look_at_switch(tab: BrowserTab) -> Text {
  tab.click("Progress")
  state = if tab.is_checked(check_in_switch) { "on" } else { "off" }
  is_put_off = tab.has_text(css(".check-in"), "The change starts with the next one.")
  tab.click("Practice")
  if is_put_off { "{state} from the next question" } else { state }
}

test "the switch gives the card a check-in time over the same lines, and either early bus makes it" {
  tab = open_tab("/")
  printed = tables(tab)
  expect look_at_switch(tab) == "off" and times(tab) == plain_times
  flip_check_in(tab)
  expect look_at_switch(tab) == "on" and times(tab) == check_in_times and tables(tab) == printed
  tab.resize(390, 740)
  expect tab.texts(css(".reminder"))
    == ["Any trip to VA Clinic for check-in by 11:00 am on Monday."]

  (on, off, spare) = each(("10:26 am", "10:34 am", 26), ("10:46 am", "10:54 am", 6))
  answer(tab, [on, off])
  expect tab.texts(css("#outcome, .timeline li:last-child, .tally")) == [
    "You made it.",
    "11:00 am It's your check-in time. You made it with {spare} minutes to spare.",
    "That's 1 of 3 for this lesson.",
  ]
}

test "the taps are kept, and a trip that misses check-in is too late" {
  tab = open_tab("/")
  tap(tab, ["11:06 am", "11:14 am"])
  flip_check_in(tab)
  expect tab.texts(css(".time[aria-pressed=true]")) == ["11:06 am", "11:14 am"]
  tab.click("Check my trip")
  expect tab.texts(css(".timeline li:last-child, .finding :is(h3, p), .ringed")) == [
    "11:14 am You're 14 minutes late for check-in.",
    "Too late",
    "This bus reaches VA Clinic at 11:14 am, and your check-in time is 11:00 am. Look higher up the column.",
    "11:14 am",
  ]
  expect slips(saved_drill(tab)) == [1, 0, 0, 0, 0, 0]
}

test "the same taps are accepted if the switch is turned off again first" {
  tab = open_tab("/")
  tap(tab, ["11:06 am", "11:14 am"])
  flip_check_in(tab)
  flip_check_in(tab)
  tab.click("Check my trip")
  expect tab.texts(css("#outcome, .tally")) == ["You made it.", "That's 1 of 3 for this lesson."]
}

test "the latest bus, and the one that's shown, is the latest that makes check-in" {
  tab = open_lesson(:reading, :small, 43, right_answers: 1)
  flip_check_in(tab)
  answer(tab, ["10:26 am", "10:34 am"])
  expect tab.texts(css("#outcome")) == ["That works, but you could leave later."]
  tab.click("Show me how")
  expect tab.texts(css("#outcome")) == ["Work back from the check-in time"]
  expect tab.has_text(css(".working"), "The last time that isn't after 11:00 am is 10:54 am.")
  expect tab.texts(css(".time[aria-pressed=true]")) == ["10:46 am", "10:54 am"]
  tab.click("Try it myself")
  answer(tab, ["10:46 am", "10:54 am"])
  expect tab.texts(css("#outcome")) == ["You made it."]
}

test "an answered question stays as it was asked, and the next one has a check-in time" {
  tab = open_tab("/")
  answer(tab, ["11:06 am", "11:14 am"])
  flip_check_in(tab)
  expect look_at_switch(tab) == "on from the next question" and times(tab) == plain_times
  expect tab.texts(css("#outcome, .tally")) == ["You made it.", "That's 1 of 3 for this lesson."]
  tab.click("Next question")
  expect look_at_switch(tab) == "on" and tab.is_visible("Check in by")

  (appointment, printed) = (times(tab)[0], tables(tab))
  flip_check_in(tab)
  expect times(tab) == [appointment.replace("Appointment", "Arrive by")] and tables(tab) == printed
}

test "a shown question keeps its check-in time once the switch is off, and still doesn't count" {
  tab = open_tab("/")
  flip_check_in(tab)
  tab.click("Show me how")
  flip_check_in(tab)
  tab.reload()
  expect look_at_switch(tab) == "off from the next question" and times(tab) == check_in_times
  answer(tab, ["11:06 am", "11:14 am"])
  expect tab.texts(css(".finding h3")) == ["Too late"]
    and slips(saved_drill(tab)) == [0, 0, 0, 0, 0, 0]
  tab.click("Try this one again")
  answer(tab, ["10:46 am", "10:54 am"])
  expect tab.texts(css(".tally")) == ["That one was for practice. The next one counts."]
}

test "the switch outlasts a reload, and starting over turns it off" {
  tab = open_tab("/")
  flip_check_in(tab)
  tab.reload()
  expect look_at_switch(tab) == "on" and times(tab) == check_in_times
  learner.start_over(tab)
  expect look_at_switch(tab) == "off" and times(tab) == plain_times
}

test "a question with no trip that makes check-in stays as it was asked, and the page says so" {
  // A footnote rules out the only bus before the 3:30 pm.
  tab = open_lesson(:footnote, :small, 6)
  tap(tab, ["3:30 pm", "3:43 pm"])
  before = tab.screen()
  flip_check_in(tab)
  expect look_at_switch(tab) == "on from the next question"
  expect times(tab) == ["Arrive by 3:45 pm"] and tab.screen() == before
  tab.click("Check my trip")
  expect tab.texts(css("#outcome, .tally")) == ["You made it.", "That's 1 of 3 for this lesson."]
  tab.click("Next question")
  expect tab.is_visible("Check in by")
}

test "a trip home has the same card, tables and answer either way" {
  tab = open_lesson(:home, :small, 2)
  before = tab.screen()
  flip_check_in(tab)
  expect look_at_switch(tab) == "on" and tab.screen() == before
  answer(tab, ["11:23 am", "11:31 am"])
  expect tab.texts(css("#outcome, .timeline li:last-child"))
    == ["You made it.", "11:31 am You're home with 14 minutes to spare."]
}

test "the course can be finished with the switch on, and only its trips home have no check-in" {
  set_time_limit(120s)
  tab = open_tab("/")
  flip_check_in(tab)
  for done in 0..36 {
    if done > 0 { tab.click("Next question") }
    expect tab.is_visible("Check in by") == (done < 30)
    learner.answer_rightly(tab)
  }

  expect tab.is_visible("Ready to ride")
}

// Tuesday, from Union Depot to the Library, for someone who had the switch on from the start.
fn open_computer_class() -> BrowserTab {
  open_lesson(:reading, :small, 2, right_answers: 1, checks_in_early: true)
}

fn expect_ending(tab: BrowserTab, times: [Str], ending: List<Text>) {
  answer(tab, times)
  expect tab.texts(css("#outcome, .timeline li:last-child, .finding h3")) == ending
}

test "a question that's begun with the switch on goes by its check-in time" {
  tab = open_computer_class()
  expect tab.texts(css(".appointment :is(dl > div, .ask)")) == [
    "Day Tuesday",
    "Appointment 3:30 pm",
    "Check in by 3:15 pm",
    "From Union Depot",
    "To Library",
    "Find the latest bus that gets you there on time.",
  ]
  expect_ending(
    tab,
    ["3:11 pm", "3:25 pm"],
    ["Not this time.", "3:25 pm You're 10 minutes late for check-in.", "Too late"],
  )
  tab.click("Try this one again")
  expect_ending(
    tab,
    ["2:36 pm", "2:50 pm"],
    ["You made it.", "3:15 pm It's your check-in time. You made it with 25 minutes to spare."],
  )
}

test "that question goes by its appointment, over the same table, once the switch is off" {
  tab = open_computer_class()
  printed = tables(tab)
  flip_check_in(tab)
  expect times(tab) == ["Arrive by 3:30 pm"] and tables(tab) == printed
  (on, off, headline, spare) = each(
    ("3:11 pm", "3:25 pm", "You made it.", 5),
    ("2:36 pm", "2:50 pm", "That works, but you could leave later.", 40),
  )
  expect_ending(
    tab,
    [on, off],
    [headline, "3:30 pm Your appointment starts. You made it with {spare} minutes to spare."],
  )
}
