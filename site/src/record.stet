// The learner's record: each skill's lessons and slips, and a way into any lesson that's open.
import fields
import extra/data_table
import widgets/dialog
import ./check_in
import ./clock
import ./lesson { Lesson, Skill }
import ./lesson_card { Punches }
import ./rider_pass { RiderPass }
import ./session

data Row { skill: Skill }

Row is fields.Fields

pub view Record() {
  live rows = Skill.all.map(skill => Row { skill })
  live columns = [
    data_table.column("skill", "Skill", sortable: false),
    data_table.column("small", "Small table", sortable: false, has_data: false),
    data_table.column("full", "Full table", sortable: false, has_data: false),
    data_table.column("slips", "Mix-ups", sortable: false, has_data: false),
  ]
  live table = data_table.table(@rows, row => row.skill.name, @columns)

  <div class="record">
    if session.progress.has_finished_all() { <RiderPass/> }
    <section>
      <h2>"Your progress"</h2>
      <p>
        "Three right answers finish a lesson. A mix-up never takes one away. It only brings back the small table for a quick review."
      </p>
      <data_table.Table table={@table} label="Progress in each skill">
        view cell(row, field) {
          match field {
            "small" => <LessonCell lesson={Lesson { skill: row.skill, size: :small }}/>
            "full" => <LessonCell lesson={Lesson { skill: row.skill, size: :full }}/>
            "slips" => <Slips skill={row.skill}/>
            else => <b>{row.skill.title}</b>
          }
        }
      </data_table.Table>
    </section>
    <CheckInSwitch/>
    <footer>
      <p>
        "This is kept only in this browser. If someone else is going to practice here, they can start over."
      </p>
      <button on.click={ask_to_start_over()}>"Start over"</button>
    </footer>
    <dialog.ConfirmDialog/>
  </div>
}

view CheckInSwitch() {
  live is_put_off = match session.asked.errand.purpose {
    :appointment => session.checks_in_early
    :check_in(_) => not session.checks_in_early
    :home(_) => false
  }

  <section class="check-in">
    <label>
      <input
        type="checkbox"
        role="switch"
        aria-describedby="about-check-in"
        checked={session.checks_in_early}
        on.change={session.set_check_in(checked)}
      />
      "Check in {clock.span(check_in.minutes_early)} early"
    </label>
    <p id="about-check-in">
      "Clinics ask you to arrive before your appointment starts. With this on, the card gives a check-in time, and you need to be there by then. "
      <b role="status">
        if @is_put_off {
          "The question you're on stays as it was asked. The change starts with the next one."
        }
      </b>
    </p>
  </section>
}

view LessonCell(lesson: Lesson) {
  <div class="lesson-cell">
    <Punches count={session.progress.right_answers(lesson)}/>
    if session.progress.is_open(lesson) {
      <button aria-label="Practice {lesson.title()}" on.click={session.practice(lesson)}>
        "Practice"
      </button>
    } else {
      <small>
        if session.progress.has_reached(lesson) { "After a review" } else { "Comes later" }
      </small>
    }
  </div>
}

view Slips(skill: Skill) {
  <span class="slips">"{skill.slip}: " <b>"{session.progress.track(skill).slips}"</b></span>
}

action ask_to_start_over() {
  skip if running

  detail = "This erases every right answer and mix-up, and goes back to the first lesson."
  if await dialog.confirm(
    "Start over?",
    detail: detail,
    accept: "Erase my progress",
    is_destructive: true,
  ) {
    session.start_over()
  }
}
