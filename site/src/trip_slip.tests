import random
import test_tabs { BrowserTab, css }
import ./generator
import ./learner { open_lesson }
import ./lesson { Lesson, Skill }
import ./printer

with test_tabs

// The label of the time that's marked with each step's number, if there is one.
fn marked_times(tab: BrowserTab) -> List<Text?> {
  List.filled_by(tab.count(css(".slip li")), slot => {
    marked = css(".time[data-step='{slot + 1}']")
    if tab.count(marked) == 0 { none } else { tab.attribute(marked, "aria-label") }
  })
}

// Taps at random, and returns what became of the times that those taps pushed out of their steps.
fn tap_at_random(skill: Skill, seed: Int) -> List<Text> {
  tab = open_lesson(skill, :small, seed)
  asked = generator.question_for(Lesson { skill, size: :small }, false, seed)
  needed = picks.steps(asked.errand).map(step => step.stop)
  var rng = random.new(seed), fates = List<Text>()
  for _ in 0..12 {
    before = marked_times(tab)
    tapped = printer.pick(asked.cells, edit rng)
    tab.click(tapped.label())
    status = tab.texts(css(".slip [role=status]"))[0]
    after = marked_times(tab)

    pushed = asked.cells.filter(it => {
      it != tapped and after.find(it.label()) != before.find(it.label())
    })

    if pushed.is_empty() { expect not status[0].is_digit() }
    for cell in pushed {
      (fate, slot) = match before.find(none) {
        _ if needed.has(cell.stop) => ("was replaced", none)
        some(empty) => ("moved to step {empty + 1}", some(empty))
        none => ("was dropped", none)
      }

      expect after.find(cell.label()) == slot
      expect status.starts_with("{clock.text(cell.time)} {fate}")
      fates.push(fate)
    }
  }

  tab.close()
  fates
}

test "whenever a tap pushes out another time, the page says which and what became of it" {
  set_time_limit(120s)
  skill = each(Skill.direction, Skill.transfer)
  fates = List.filled_by(15, seed => tap_at_random(skill, seed)).flat_map(it => it)
  for kind in ["moved", "dropped", "replaced"] { expect fates.any(it => it.contains(kind)) }
}
