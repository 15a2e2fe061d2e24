// The question, drawn as the reminder card that a clinic hands out.
import ./clock
import ./trip { Errand }
import ./voice { ReadAloud }

pub view AppointmentCard(errand: Errand) {
  <section class="appointment" aria-label="Your appointment">
    <header>
      <p class="eyebrow">"Your appointment"</p>
      <ReadAloud what="the question" text={spoken(errand)}/>
    </header>
    <h2 id="question" tabindex="-1">{errand.to.appointment(errand.day)}</h2>
    <dl>
      <div><dt>"Day"</dt><dd>{errand.day.label}</dd></div>
      <div><dt>"Arrive by"</dt><dd>{clock.text(errand.deadline)}</dd></div>
      <div><dt>"From"</dt><dd>{errand.from.label}</dd></div>
      <div><dt>"To"</dt><dd>{errand.to.label}</dd></div>
    </dl>
    if errand.change is some(change) {
      <p class="change">
        "Change buses at "
        <b>{change.stop.label}</b>
        ". Allow at least "
        <b>{clock.span(change.minutes)}</b> "."
      </p>
    }
    <p class="ask" class.best={errand.wants_best}>{request(errand)}</p>
  </section>
}

fn spoken(errand: Errand) -> Text {
  change = errand.change.map(
    it => "Change buses at {it.stop.label}, and allow at least {clock.span(it.minutes)}. "
  )
  "It's {errand.day.label}, and you're at {errand.from.label}. "
    + "You need to be at {errand.to.label} by {clock.text(errand.deadline)}. "
    + "{change else ""}{request(errand)}"
}

fn request(errand: Errand) -> Str {
  match (errand.wants_best, errand.change) {
    (false, none) => "Find any bus that gets you there on time."
    (false, some(_)) => "Find any two buses that get you there on time."
    (true, none) => "Find the latest bus that gets you there on time."
    (true, some(_)) => "Find the latest you can leave and still be on time."
  }
}
