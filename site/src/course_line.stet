// The skills as stops along a bus line, which is colored in as they're learned.
import ./lesson { Lesson, Skill }
import ./progress { Progress }

pub view CourseLine(progress: Progress, current: Skill) {
  <ol class="course" aria-label="Skills">
    for skill in Skill.all {
      <li
        class.familiar={progress.is_familiar(skill)}
        class.learned={progress.has_finished(Lesson { skill, size: :full })}
        aria-current={if skill == current { "step" } else { none }}
      >
        {skill.title}
      </li>
    }
  </ol>
}
