// What happens on a trip once it's been checked, and what to do next.
import icons { Icon }
import ./advice { Advice }
import ./clock
import ./leaflet { Clippings }
import ./progress
import ./rider_pass { RiderPass }
import ./session { Answer }
import ./story { Beat }
import ./walkthrough

pub view Outcome() {
  match session.stage {
    :choosing => {}
    :checked(answer) => <Checked answer={answer}/>
    :shown => <WorkedAnswer/>
  }
}

view Checked(answer: Answer) {
  live is_accepted = answer.verdict is :accepted
  live lesson = session.setting.lesson

  if ends_the_course(answer) { <RiderPass/> }
  <section
    class="outcome"
    class.good={@is_accepted}
    class.amiss={answer.verdict is :misread(_)}
    aria-label="Result"
  >
    <h2 id="outcome" tabindex="-1">
      <Icon name={if @is_accepted { icons.circle_check } else { icons.signpost }}/>
      {headline(answer)}
    </h2>
    <div class="account">
      if session.told is some(told) { <Timeline beats={told.beats}/> }
      if answer.verdict is :misread(faults) {
        <div class="findings">
          for index, fault in faults key index {
            <Finding given={advice.about(fault, session.asked, answer.trip)}/>
          }
        </div>
      } else if answer.verdict is :not_latest {
        <p class="finding">
          "Nothing was misread. This question asks for the latest trip, so look below your {clock.text(answer.trip.leaves())} bus for one that still works."
        </p>
      }
    </div>
    <footer>
      if not @is_accepted {
        <Way is_main on.choose={session.face_question()}>"Try this one again"</Way>
        <Way on.choose={session.show_answer()}>"Show me how"</Way>
      }
      <Way is_main={@is_accepted} on.choose={session.next_question()}>"Next question"</Way>
      if @is_accepted
          and session.progress.has_finished(@lesson)
          and session.progress.is_open(@lesson) {
        <Way on.choose={session.practice(@lesson)}>"Another like this"</Way>
      }
      if @is_accepted { <p class="tally">{tally(answer)}</p> }
    </footer>
  </section>
}

view WorkedAnswer() {
  <section class="outcome" aria-label="Worked answer">
    <h2 id="outcome" tabindex="-1">
      <Icon name={icons.lightbulb}/>"Work back from the appointment"
    </h2>
    <ol class="working">
      for index, step in walkthrough.steps(session.asked) key index { <li>{step}</li> }
    </ol>
    <footer>
      <Way is_main on.choose={session.face_question()}>"Try it myself"</Way>
      <Way on.choose={session.next_question()}>"Next question"</Way>
      <p class="tally">"The trip is marked in yellow below."</p>
    </footer>
  </section>
}

view Timeline(beats: List<Beat>) {
  <ol class="timeline" aria-label="How the trip goes">
    for index, beat in beats key index {
      <li style.animation-delay="{index * 450}ms">
        <b>{clock.text(beat.time)}</b>" {beat.text}"
      </li>
    }
  </ol>
}

view Finding(given: Advice) {
  <div class="finding">
    <h3>{given.title}</h3>
    <p>{given.text}</p>
    <Clippings question={session.asked} ringed={given.evidence} skill={given.skill}/>
  </div>
}

// These appear under the pointer, so the second half of a double click mustn't press one.
view Way(is_main: Bool = false, children: view(), on.choose) {
  <button class.primary={is_main} on.click={if event.click_count < 2 { on.choose() }}>
    children()
  </button>
}

fn headline(answer: Answer) -> Str {
  match answer.verdict {
    :accepted => "You made it."
    :not_latest => "That works, but you could leave later."
    :misread(_) => "Not this time. Here's what happens."
  }
}

fn ends_the_course(answer: Answer) -> Bool {
  answer.verdict is :accepted
    and answer.is_counted
    and session.progress.right_answers(session.setting.lesson) == progress.goal
    and session.progress.has_finished_all()
}

fn tally(answer: Answer) -> Text {
  if not answer.is_counted { return "That one was for practice. The next one counts." }
  lesson = session.setting.lesson
  right = session.progress.right_answers(lesson)
  if right < progress.goal { return "That's {right} of {progress.goal} for this lesson." }
  done = if right == progress.goal { "Lesson finished. " } else { "" }
  "{done}Next: {session.progress.next_lesson(lesson).title()}."
}
