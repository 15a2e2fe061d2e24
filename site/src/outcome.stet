// What happens on a trip once it's been checked, and what to do next.
import icons { Icon }
import ./advice { Advice }
import ./attempt { Answer }
import ./clock
import ./double_click { SteadyButton }
import ./leaflet { Clippings }
import ./progress
import ./rider_pass { RiderPass }
import ./session
import ./story { Beat }
import ./voice { ReadAloud }
import ./walkthrough

live is_homeward = session.asked.errand.is_homeward()

live how_to_do_better = if @is_homeward {
  "Nothing was misread. This question asks for the earliest trip home, so look further up for a bus that you can still catch."
} else {
  "Nothing was misread. This question asks for the latest trip, so look further down for a bus that still works."
}

pub view Outcome() {
  // This is there before its words are, so that a screen reader hears of another tab's answer.
  <div class="notices" role="status">
    if attempt.stage is :choosing and not session.can_count { <PracticeNotice/> }
  </div>
  match attempt.stage {
    :choosing => {}
    :checked(answer) => <Checked answer={answer}/>
    :shown => <WorkedAnswer/>
  }
}

view PracticeNotice() {
  <div class="practice-notice">
    <p>
      <b>"This question is now for practice."</b>" It's been answered or shown, so it won't count."
    </p>
    <SteadyButton class="primary" on.press={session.next_question()}>"Next question"</SteadyButton>
  </div>
}

view Checked(answer: Answer) {
  live is_accepted = answer.verdict is :accepted
  live beats = attempt.told?.beats else []
  live findings = match answer.verdict {
    :misread(faults) => faults.map(fault => advice.about(fault, session.asked, answer.trip))
    else => List<Advice>()
  }

  <section
    class="outcome"
    class.good={@is_accepted}
    class.amiss={not @findings.is_empty()}
    aria-label="Result"
  >
    <Heading
      icon={if @is_accepted { icons.circle_check } else { icons.signpost }}
      title={headline(answer)}
      spoken={spoken(answer, @beats, @findings)}
    />
    <div class="account">
      <Timeline beats={@beats}/>
      if answer.verdict is :not_best { <p class="finding">{@how_to_do_better}</p> }
      if not @findings.is_empty() {
        <div class="findings">
          for index, given in @findings key index { <Finding given={given}/> }
        </div>
      }
    </div>
    if ends_the_course(answer) { <RiderPass/> }
    if @is_accepted { <WaysOn answer={answer}/> } else { <WaysToRetry/> }
  </section>
}

view WorkedAnswer() {
  live steps = walkthrough.steps(session.asked)
  live title = match session.asked.errand.purpose {
    :appointment => "Work back from the appointment"
    :check_in(_) => "Work back from the check-in time"
    :home(_) => "Work forward to get home"
  }

  <section class="outcome" aria-label="Worked answer">
    <Heading icon={icons.lightbulb} title={@title} spoken={@steps.join(" ")}/>
    <ol class="working">
      for index, step in @steps key index { <li>{step}</li> }
    </ol>
    <footer>
      <SteadyButton class="primary" on.press={session.try_question()}>"Try it myself"</SteadyButton>
      <SteadyButton on.press={session.next_question()}>"Next question"</SteadyButton>
      <p class="tally">"The trip is marked in yellow below."</p>
    </footer>
  </section>
}

view Heading(icon: icons.Drawing, title: Str, spoken: Text) {
  <header>
    <h2 id="outcome" tabindex="-1"><Icon name={icon}/>{title}</h2>
    <ReadAloud what="the explanation" text={spoken}/>
  </header>
}

view WaysOn(answer: Answer) {
  live lesson = session.setting.lesson

  <footer>
    <SteadyButton class="primary" on.press={session.next_question()}>"Next question"</SteadyButton>
    if session.progress.has_finished(@lesson) and session.progress.is_open(@lesson) {
      <SteadyButton on.press={session.practice(@lesson)}>"Another like this"</SteadyButton>
    }
    <p class="tally">{tally(answer)}</p>
  </footer>
}

view WaysToRetry() {
  <footer>
    <SteadyButton class="primary" on.press={session.try_question()}>
      "Try this one again"
    </SteadyButton>
    <SteadyButton on.press={session.show_answer()}>"Show me how"</SteadyButton>
    <SteadyButton on.press={session.next_question()}>"Next question"</SteadyButton>
  </footer>
}

view Timeline(beats: List<Beat>) {
  <ol class="timeline" aria-label="How the trip goes">
    for index, beat in beats key index {
      <li style.animation-delay="{index * 450}ms">
        <b>{clock.text(beat.time)}</b>" {beat.text}"
      </li>
    }
  </ol>
}

view Finding(given: Advice) {
  <div class="finding">
    <h3>{given.title}</h3>
    <p>{given.text}</p>
    <Clippings question={session.asked} ringed={given.evidence} skill={given.skill}/>
  </div>
}

fn headline(answer: Answer) -> Str {
  match answer.verdict {
    :accepted => "You made it."
    :not_best if @is_homeward => "That works, but you could be home sooner."
    :not_best => "That works, but you could leave later."
    :misread(_) => "Not this time."
  }
}

fn spoken(answer: Answer, beats: [Beat], findings: [Advice]) -> Text {
  var parts: List<Text> = [headline(answer)]
  parts.append(beats.map(beat => "{clock.text(beat.time)}. {beat.text}"))
  parts.append(findings.map(given => "{given.title}. {given.text}"))
  if answer.verdict is :not_best { parts.push(@how_to_do_better) }
  parts.join(" ")
}

fn ends_the_course(answer: Answer) -> Bool {
  answer.verdict is :accepted
    and answer.is_counted
    and session.progress.right_answers(session.setting.lesson) == progress.goal
    and session.progress.has_finished_all()
}

fn tally(answer: Answer) -> Text {
  if not answer.is_counted { return "That one was for practice. The next one counts." }
  lesson = session.setting.lesson
  right = session.progress.right_answers(lesson)
  if right < progress.goal { return "That's {right} of {progress.goal} for this lesson." }
  done = if right == progress.goal { "Lesson finished. " } else { "" }
  "{done}Next: {session.progress.next_lesson(lesson).title()}."
}
