// What the page says when the course starts afresh without being asked to.
import test_tabs { BrowserTab, css, open_tab, role }
import ./learner { answer, open_lesson }

with test_tabs

const message = "Your saved progress couldn't be read, so the course has started again."
const first_lesson: List<Text> = ["New Lines and times, small table"]

fn says_so(tab: BrowserTab) -> Bool { tab.count(role(:alert), showing: message) == 1 }

fn save_in(tab: BrowserTab) -> Text { tab.stored(:local, "drill") else panic("nothing is saved") }

test "a save that's cut short or skips ahead is owned up to, and put aside at the next answer" {
  tab = open_lesson(:transfer, :full, 5)
  whole = save_in(tab)
  refused: Text = each(Text(whole[..whole.size - 20]), whole.replace(":3", ":0"))
  tab.store(:local, "drill", refused, is_heard: false)
  tab.reload()
  expect says_so(tab) and tab.texts(css(".lesson h2")) == first_lesson
  tab.reload()
  tab.click("Progress")
  expect says_so(tab)

  tab.click("Practice")
  answer(tab, ["11:06 am", "11:14 am"])
  tab.reload()
  expect not says_so(tab) and tab.texts(css(".punches")) == ["1 of 3"]
  expect tab.stored(:local, "drill.unread") == refused
}

test "a first visit and Start over don't say that anything was lost" {
  tab = open_tab("/")
  expect not says_so(tab)
  tab.store(:local, "drill", "\{", is_heard: false)
  tab.reload()
  expect says_so(tab)
  for button in ["Progress", "Start over", "Erase my progress"] { tab.click(button) }
  expect not says_so(tab)
  tab.reload()
  expect not says_so(tab)
}
