// The question, drawn as the reminder card that a clinic hands out.
import ./clock
import ./trip { Errand }
import ./voice { ReadAloud }

pub view AppointmentCard(errand: Errand) {
  live title = if errand.is_homeward() { "Going home" } else { "Your appointment" }

  <section class="appointment" aria-label={@title}>
    <header>
      <p class="eyebrow">{@title}</p>
      <ReadAloud what="the question" text={spoken(errand)}/>
    </header>
    <h2 id="question" tabindex="-1">{occasion(errand)}</h2>
    <dl>
      for (name, detail) in details(errand) key name {
        <div><dt>{name}</dt><dd>{detail}</dd></div>
      }
    </dl>
    if errand.change is some(change) {
      <p class="change">
        "Change buses at "
        <b>{change.stop.label}</b>
        ". Allow at least "
        <b>{clock.span(change.minutes)}</b> "."
      </p>
    }
    <p class="ask" class.best={errand.wants_best}>{request(errand)}</p>
  </section>
}

fn occasion(errand: Errand) -> Str {
  place = if errand.is_homeward() { errand.from } else { errand.to }
  place.appointment(errand.day)
}

// The time that the rider is ready is left for the learner to work out.
fn details(errand: Errand) -> List<(Text, Text)> {
  (day, from, to) = (errand.day.label, errand.from.label, errand.to.label)
  deadline = clock.text(errand.deadline)
  match errand.purpose {
    :appointment => [("Day", day), ("Arrive by", deadline), ("From", from), ("To", to)]
    :check_in(starts) => [
      ("Day", day),
      ("Appointment", clock.text(starts)),
      ("Check in by", deadline),
      ("From", from),
      ("To", to),
    ]
    :home(homeward) => [
      ("Appointment ends", clock.text(homeward.ends)),
      ("To reach the stop", clock.span(homeward.minutes)),
      ("Day", day),
      ("Home by", deadline),
      ("From", from),
      ("Home stop", to),
    ]
  }
}

fn spoken(errand: Errand) -> Text {
  change = errand.change.map(
    it => "Change buses at {it.stop.label}, and allow at least {clock.span(it.minutes)}. "
  )
  goal = "{errand.to.label} by {clock.text(errand.deadline)}"
  plan = match errand.purpose {
    :appointment => "You need to be at {goal}."
    :check_in(starts) =>
      "Your appointment is at {clock.text(starts)}. You need to check in at {goal}."
    :home(homeward) => "Your appointment ends at {clock.text(homeward.ends)}, and you need {clock.span(homeward.minutes)} to reach the stop. You need to be home at {goal}."
  }

  "It's {errand.day.label}, and you're at {errand.from.label}. {plan} {change else ""}{request(errand)}"
}

fn request(errand: Errand) -> Str {
  match (errand.purpose, errand.wants_best, errand.change) {
    (:home(_), false, none) => "Find any bus you can catch that gets you home on time."
    (:home(_), false, some(_)) => "Find any two buses you can catch that get you home on time."
    (:home(_), true, none) => "Find the earliest bus you can catch to get home."
    (:home(_), true, some(_)) => "Find the earliest you can get home."
    (_, false, none) => "Find any bus that gets you there on time."
    (_, false, some(_)) => "Find any two buses that get you there on time."
    (_, true, none) => "Find the latest bus that gets you there on time."
    (_, true, some(_)) => "Find the latest you can leave and still be on time."
  }
}
