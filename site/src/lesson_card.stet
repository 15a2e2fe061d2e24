// Says which lesson this is, and teaches its one new thing.
import ./lesson { Lesson, Skill }
import ./progress { Progress }

pub view LessonCard(lesson: Lesson, progress: Progress, wants_best: Bool) {
  <section class="lesson" aria-label="Lesson">
    <header>
      <h2>
        if occasion(lesson, progress) is some(word) { <span class="occasion">{word}</span> " " }
        {lesson.title()}
      </h2>
      <Punches count={progress.right_answers(lesson)}/>
    </header>
    <p>{tip(lesson, wants_best)}</p>
  </section>
}

// A lesson's right answers, as holes punched in a ticket.
pub view Punches(count: Int) {
  live punched = min(count, progress.goal)

  <span class="punches">
    for hole in 0..progress.goal { <i class.punched={hole < @punched}></i> }
    "{@punched} of {progress.goal}"
  </span>
}

fn occasion(lesson: Lesson, progress: Progress) -> Str? {
  if not progress.is_familiar(lesson.skill) { return "New" }
  if lesson.size == :small and progress.track(lesson.skill).needs_review { "Review" } else { none }
}

fn tip(lesson: Lesson, wants_best: Bool) -> Str {
  if lesson.skill == :reading and wants_best {
    return "For the latest bus, work backward. Go down the column where you get off, to the last time that isn't too late. Then follow that line left."
  }

  if lesson.size == :small { introduction(lesson.skill) } else { checklist(lesson.skill) }
}

table introduction(skill: Skill) -> Str {
  :reading   => "Each column is a stop, and each line across is one bus. Tap the time you get on, and then the time you get off, on the same line. Take as long as you like."
  :direction => "A route has one table for each direction, and buses always go from left to right. Use the table where your starting stop is to the left of where you're going."
  :day       => "Buses keep different times on different days. Before you look at any times, find the table whose black heading includes your day."
  :footnote  => "A letter beside a line means that bus is different. Read its note under the table. Some notes rule the bus out for you, and some don't matter."
  :transfer  => "This trip takes two buses. Find the second one first. Then count back the minutes for the change, and find a first bus that's in by then."
  :home      => "Going home, you work forward. Take the time your appointment ends, and add the minutes to reach the stop. You can catch a bus that leaves then or later."
}

table checklist(skill: Skill) -> Str {
  :reading   => "More stops and more buses, but it reads the same way. Find your two columns, and stay on one line."
  :direction => "Find the table that goes your way, and then your two columns."
  :day       => "Check two headings before any times: the day, and then the direction."
  :footnote  => "Check the day and the direction. Once you've found a bus, look for a letter beside it."
  :transfer  => "For each bus, check the day, the direction and any letter. Then count the minutes between the two."
  :home      => "First work out when you can be at the stop. Then check the day, the direction and any letter. If there's a change, count its minutes too."
}
