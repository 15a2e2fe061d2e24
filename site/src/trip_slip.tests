import random
import test_tabs { BrowserTab, css, open_tab }
import ./generator
import ./learner { answer, open_lesson, tap }
import ./lesson { Lesson, Skill }
import ./printer

with test_tabs

test "a trip can't be checked until it's whole" {
  tab = open_tab("/")
  tap(tab, ["10:46 am"])
  expect tab.is_disabled("Check my trip")
  tap(tab, ["10:54 am"])
  expect not tab.is_disabled("Check my trip")
}

test "a trip can be tapped backward, as the lessons teach" {
  tab = open_lesson(:transfer, :small, 5, right_answers: 1)
  answer(tab, ["4:27 pm", "4:18 pm", "3:54 pm", "3:46 pm"])
  expect ["1", "2", "3", "4"].flat_map(step => tab.texts(css(".time[data-step='{step}']")))
    == ["3:46 pm", "3:54 pm", "4:18 pm", "4:27 pm"]
  expect tab.texts(css("#outcome")) == ["You made it."]
}

test "a time can be taken back, and an extra tap changes nothing" {
  tab = open_tab("/")
  tap(tab, ["10:26 am", "10:54 am", "10:38 am"])
  expect tab.is_visible("Your trip is full. To change a time, first tap it again.")
  expect tab.texts(css(".time[aria-pressed=true]")) == ["10:26 am", "10:54 am"]

  tap(tab, ["10:26 am", "10:46 am"])
  expect tab.texts(css(".slip b")) == ["10:46 am", "10:54 am"]
  tab.click("Take back step 2")
  expect tab.texts(css(".time[aria-pressed=true]")) == ["10:46 am"]
  expect tab.texts(css(".prompt")) == ["Tap the time you get off at VA Clinic."]
}

test "an arrival from the wrong column moves over, and is explained as a wrong stop" {
  tab = open_tab("/")
  tap(tab, ["10:58 am", "11:06 am"])
  expect tab.texts(css(".step-words"))
    == ["Get on 11:06 am at Union Depot", "Get off 10:58 am at VA Clinic"]
  expect tab.texts(css(".slip [role=status]"))
    == ["10:58 am moved to step 2, “Get off”. That's the whole trip. Ready to check?"]
  tab.click("Check my trip")
  expect tab.texts(css(".finding h3")) == ["Wrong stop"]
  tab.click("Try this one again")
  expect tab.texts(css(".prompt")) == ["Tap the time you get on at Union Depot."]
}

test "a time with nowhere to move is dropped, and the page says so" {
  tab = open_tab("/")
  tap(tab, ["10:58 am", "11:06 am", "11:14 am"])
  expect tab.texts(css(".slip [role=status]"))
    == ["10:58 am was dropped to make room. That's the whole trip. Ready to check?"]
  tab.click("Check my trip")
  expect tab.texts(css("#outcome")) == ["You made it."]
}

test "a time that belonged to its step is replaced, and the page says so until the next tap" {
  tab = open_tab("/")
  tap(tab, ["10:46 am", "11:06 am"])
  expect tab.texts(css(".step-words")) == ["Get on 11:06 am at Union Depot", "Get off at VA Clinic"]
  expect tab.texts(css(".slip [role=status]"))
    == ["10:46 am was replaced by 11:06 am. Tap the time you get off at VA Clinic."]
  tap(tab, ["11:14 am"])
  expect tab.texts(css(".slip [role=status]")) == ["That's the whole trip. Ready to check?"]
}

// The label of the time that's marked with each step's number, if there is one.
fn marked_times(tab: BrowserTab) -> List<Text?> {
  List.filled_by(tab.count(css(".slip li")), slot => {
    marked = css(".time[data-step='{slot + 1}']")
    if tab.count(marked) == 0 { none } else { tab.attribute(marked, "aria-label") }
  })
}

// Taps at random, and returns what became of the times that those taps pushed out of their steps.
fn tap_at_random(skill: Skill, seed: Int) -> List<Text> {
  tab = open_lesson(skill, :small, seed)
  asked = generator.question_for(Lesson { skill, size: :small }, false, seed)
  needed = picks.steps(asked.errand).map(step => step.stop)
  var rng = random.new(seed), fates = List<Text>()
  for _ in 0..12 {
    before = marked_times(tab)
    tapped = printer.pick(asked.cells, edit rng)
    tab.click(tapped.label())
    status = tab.texts(css(".slip [role=status]"))[0]
    after = marked_times(tab)

    pushed = asked.cells.filter(it => {
      it != tapped and after.find(it.label()) != before.find(it.label())
    })

    if pushed.is_empty() { expect not status[0].is_digit() }
    for cell in pushed {
      (fate, slot) = match before.find(none) {
        _ if needed.has(cell.stop) => ("was replaced", none)
        some(empty) => ("moved to step {empty + 1}", some(empty))
        none => ("was dropped", none)
      }

      expect after.find(cell.label()) == slot
      expect status.starts_with("{clock.text(cell.time)} {fate}")
      fates.push(fate)
    }
  }

  tab.close()
  fates
}

test "whenever a tap pushes out another time, the page says which and what became of it" {
  set_time_limit(120s)
  skill = each(Skill.direction, Skill.transfer)
  fates = List.filled_by(15, seed => tap_at_random(skill, seed)).flat_map(it => it)
  for kind in ["moved", "dropped", "replaced"] { expect fates.any(it => it.contains(kind)) }
}
