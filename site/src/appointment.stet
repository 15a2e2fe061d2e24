// The question, drawn as the reminder card that a clinic hands out.
import ./clock
import ./trip { Errand }
import ./voice { ReadAloud }

pub view AppointmentCard(errand: Errand) {
  live title = if errand.homeward is none { "Your appointment" } else { "Going home" }

  <section class="appointment" aria-label={@title}>
    <header>
      <p class="eyebrow">{@title}</p>
      <ReadAloud what="the question" text={spoken(errand)}/>
    </header>
    <h2 id="question" tabindex="-1">{occasion(errand)}</h2>
    <dl>
      for (name, detail) in details(errand) key name {
        <div><dt>{name}</dt><dd>{detail}</dd></div>
      }
    </dl>
    if errand.change is some(change) {
      <p class="change">
        "Change buses at "
        <b>{change.stop.label}</b>
        ". Allow at least "
        <b>{clock.span(change.minutes)}</b> "."
      </p>
    }
    <p class="ask" class.best={errand.wants_best}>{request(errand)}</p>
  </section>
}

fn occasion(errand: Errand) -> Str {
  place = if errand.homeward is none { errand.to } else { errand.from }
  place.appointment(errand.day)
}

// The time that the rider is ready is left for the learner to work out.
fn details(errand: Errand) -> List<(Text, Text)> {
  if errand.appointment is some(starts) {
    return [
      ("Day", errand.day.label),
      ("Appointment", clock.text(starts)),
      ("Check in by", clock.text(errand.deadline)),
      ("From", errand.from.label),
      ("To", errand.to.label),
    ]
  }

  homeward = errand.homeward else return [
    ("Day", errand.day.label),
    ("Arrive by", clock.text(errand.deadline)),
    ("From", errand.from.label),
    ("To", errand.to.label),
  ]

  [
    ("Appointment ends", clock.text(homeward.ends)),
    ("To reach the stop", clock.span(homeward.minutes)),
    ("Day", errand.day.label),
    ("Home by", clock.text(errand.deadline)),
    ("From", errand.from.label),
    ("Home stop", errand.to.label),
  ]
}

fn spoken(errand: Errand) -> Text {
  change = errand.change.map(
    it => "Change buses at {it.stop.label}, and allow at least {clock.span(it.minutes)}. "
  )
  plan = match errand.homeward {
    none if errand.appointment is some(starts) =>
      "Your appointment is at {clock.text(starts)}. You need to check in at"
    none => "You need to be at"
    some(homeward) => "Your appointment ends at {clock.text(homeward.ends)}, and you need {clock.span(homeward.minutes)} to reach the stop. You need to be home at"
  }

  "It's {errand.day.label}, and you're at {errand.from.label}. "
    + "{plan} {errand.to.label} by {clock.text(errand.deadline)}. "
    + "{change else ""}{request(errand)}"
}

fn request(errand: Errand) -> Str {
  match (errand.homeward, errand.wants_best, errand.change) {
    (none, false, none) => "Find any bus that gets you there on time."
    (none, false, some(_)) => "Find any two buses that get you there on time."
    (none, true, none) => "Find the latest bus that gets you there on time."
    (none, true, some(_)) => "Find the latest you can leave and still be on time."
    (some(_), false, none) => "Find any bus you can catch that gets you home on time."
    (some(_), false, some(_)) => "Find any two buses you can catch that get you home on time."
    (some(_), true, none) => "Find the earliest bus you can catch to get home."
    (some(_), true, some(_)) => "Find the earliest you can get home."
  }
}
