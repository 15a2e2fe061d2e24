// What the page says when the course starts afresh without being asked to.
import test_tabs { BrowserTab, css, open_tab, role, wait }
import ./learner { answer, flip_check_in, open_lesson }

with test_tabs

const message = "Your saved progress couldn't be read, so the course has started again."
const first_lesson: List<Text> = ["New Lines and times, small table"]

fn says_so(tab: BrowserTab) -> Bool { tab.count(role(:alert), showing: message) == 1 }

fn save_in(tab: BrowserTab) -> Text { tab.stored(:local, "drill") else panic("nothing is saved") }

test "a save that can't be read starts the course afresh" {
  tab = open_tab("/")
  tab.store(:local, "drill", `{"progress": {"tracks": []}}`)
  tab.reload()
  expect tab.texts(css("#question")) == ["Checkup"]
}

test "a save that's cut short or skips ahead is owned up to, and put aside at the next answer" {
  tab = open_lesson(:transfer, :full, 5)
  whole = save_in(tab)
  refused: Text = each(Text(whole[..whole.size - 20]), whole.replace(":3", ":0"))
  tab.store(:local, "drill", refused, is_heard: false)
  tab.reload()
  expect says_so(tab) and tab.texts(css(".lesson h2")) == first_lesson
  tab.reload()
  tab.click("Progress")
  expect says_so(tab)

  tab.click("Practice")
  answer(tab, ["11:06 am", "11:14 am"])
  tab.reload()
  expect not says_so(tab) and tab.texts(css(".punches")) == ["1 of 3"]
  expect tab.stored(:local, "drill.unread") == refused
}

test "a first visit and Start over don't say that anything was lost" {
  tab = open_tab("/")
  expect not says_so(tab)
  tab.store(:local, "drill", "\{", is_heard: false)
  tab.reload()
  expect says_so(tab)
  learner.start_over(tab)
  expect not says_so(tab)
  tab.reload()
  expect not says_so(tab) and tab.texts(css("#question")) == ["Checkup"]
  expect tab.stored(:local, "drill.unread") == "\{"
}

test "if Start over can't replace a refused save, the page says that it can't save, and keeps it" {
  tab = learner.open_save("\{")
  tab.set_storage_full(true)
  learner.start_over(tab)
  expect not says_so(tab) and tab.has_text(role(:alert), "Your changes couldn't be saved")
  expect save_in(tab) == "\{" and tab.stored(:local, "drill.unread") is none
}

type Damage = cut(Size) | overwritten(Text) | removed
type Discovery = reload | heard | check | show | next | practice | use_switch

fn damaged(save: Str, damage: Damage) -> Text? {
  match damage {
    :cut(size) => save[..size % save.size]
    :overwritten(text) => text
    :removed => none
  }
}

// A tab that doesn't hear of the damage comes across it at its next save. After a reload, a save
// that was removed can't be told from a first visit.
fn expect_no_silent_loss(damage: Damage, discovery: Discovery) {
  tab = open_lesson(:reading, :full, 5)
  if discovery == :next { tab.click("Show me how") } else { learner.tap_best_trip(tab) }
  tab.store(:local, "drill", damaged(save_in(tab), damage), is_heard: discovery == :heard)
  match discovery {
    :reload => tab.reload()
    :heard => wait(1s)
    :check => tab.click("Check my trip")
    :show => tab.click("Show me how")
    :next => tab.click("Next question")
    :practice => for button in ["Progress", "Practice Lines and times, small table"] {
      tab.click(button)
    }
    :use_switch => flip_check_in(tab)
  }

  tab.click("Progress")
  has_gone = tab.count(css(".punched")) == 0
  expect says_so(tab) == (has_gone and (damage, discovery) != (:removed, :reload))
  tab.click(learner.check_in_switch)
  expect not says_so(tab)
}

test "however a save is damaged and found out, the page says so just when the course has gone" (
  damage: Damage,
  discovery: Discovery,
) {
  expect_no_silent_loss(damage, discovery)
}

test "a save that's removed from under an open tab is owned up to" {
  expect_no_silent_loss(:removed, Discovery.all[each(0..Discovery.all.size)])
}

test "the next save ends the message, even if the refused save has been removed meanwhile" {
  tab = learner.open_save("\{")
  expect says_so(tab)
  tab.store(:local, "drill", none, is_heard: false)
  flip_check_in(tab)
  expect not says_so(tab)
}

test "another tab's Start over, and storage that was empty all along, lose nothing" {
  (tab, other) = (open_lesson(:day, :small, 5), open_tab("/"))
  learner.start_over(other)
  wait(1s)
  expect tab.texts(css(".lesson h2")) == first_lesson and not says_so(tab)

  newcomer = open_tab("/", browser: "another")
  newcomer.store(:local, "drill", none)
  wait(1s)
  expect not says_so(newcomer)
}

test "practice goes on when nothing can be saved" {
  tab = open_tab("/")
  tab.set_storage_full(true)
  answer(tab, ["10:26 am", "10:34 am"])
  expect tab.texts(css(".tally")) == ["That's 1 of 3 for this lesson."]
  tab.click("Next question")
  expect tab.texts(css(".ask")) == ["Find the latest bus that gets you there on time."]
}

test "progress that can't be saved isn't taken for a save that has gone" {
  tab = open_tab("/")
  tab.set_storage_full(true)
  answer(tab, ["11:06 am", "11:14 am"])
  tab.click("Next question")
  flip_check_in(tab)
  expect tab.texts(css(".punches")) == ["1 of 3"] and not says_so(tab)
}

test "the message comes into sight, wherever the page was scrolled to" {
  set_time_limit(120s)
  tab = open_lesson(:home, :full, 11)
  tab.resize(390, 740)
  tab.scroll_by(css(".route-bar"), 0.0, 10_000.0)
  tab.store(:local, "drill", none)
  wait(1s)
  expect learner.is_in_sight(tab, css(".alert"), 740)
}
