// The times that have been tapped, and what to tap next.
import icons { Icon }
import ./attempt
import ./clock
import ./double_click { SteadyButton }
import ./picks { Step }
import ./session
import ./timetable { Cell }
import ./trip { Errand }

pub view TripSlip() {
  live steps = picks.steps(session.asked.errand)
  live is_homeward = session.asked.errand.is_homeward()
  live trip_name = if @is_homeward { "trip home" } else { "trip" }

  <section
    class="slip"
    class.homeward={@is_homeward}
    class.two-buses={session.asked.errand.change is not none}
    aria-label="Your {@trip_name}"
    tabindex="-1"
  >
    <p class="reminder" aria-hidden="true">{reminder(session.asked.errand)}</p>
    <p class="prompt" role="status">
      // Two tables can print the same time, and the key has the same news read out again.
      if news(@steps) is some(said) { <mark key={attempt.last_tap}>{said}</mark> " " }
      {prompt(@steps, @trip_name)}
    </p>
    <ol>
      for slot, step in @steps key slot {
        <StepRow slot={slot} step={step} cell={attempt.chosen.slots[slot]}/>
      }
    </ol>
    <div class="buttons">
      <SteadyButton on.press={session.show_answer()}>"Show me how"</SteadyButton>
      <button
        class="primary"
        disabled={attempt.chosen.trip() is none}
        on.click={session.check_trip()}
      >
        "Check my trip"
      </button>
    </div>
  </section>
}

// A row names the stop that's wanted, and not the one that was tapped, so a slip isn't given away.
view StepRow(slot: Size, step: Step, cell: Cell?) {
  <li class.current={attempt.chosen.next_empty() == slot} class.filled={cell is not none}>
    <span class="step-number">"{slot + 1}"</span>
    <span class="step-words">
      <span class="verb">"{step.verb} "</span>
      if cell is some(tapped) { <b>"{clock.text(tapped.time)} "</b> }
      <small>"at {stop_name(step)}"</small>
    </span>
    if cell is not none {
      <button
        class="ghost icon"
        aria-label="Take back step {slot + 1}"
        on.click={attempt.take_back(slot)}
      >
        <Icon name={icons.x}/>
      </button>
    }
  </li>
}

// What became of the time that the last tap pushed out of its step.
fn news(steps: [Step]) -> Text? {
  match try attempt.last_tap {
    :moved(held, to) => "{clock.text(held.time)} moved to step {to + 1}, “{steps[to].verb}”."
    :dropped(held) => "{clock.text(held.time)} was dropped to make room."
    :replaced(held, successor) =>
      "{clock.text(held.time)} was replaced by {clock.text(successor.time)}."
    :placed | :taken_back | :no_room => none
  }
}

fn stop_name(step: Step) -> Text {
  errand = session.asked.errand
  is_home = errand.is_homeward() and step.stop == errand.to
  if is_home { "{step.stop.label} (home)" } else { step.stop.label }
}

fn prompt(steps: [Step], trip_name: Str) -> Text {
  if attempt.chosen.next_empty() is some(slot) {
    return "Tap the time you {steps[slot].verb.lower_ascii()} at {stop_name(steps[slot])}."
  }

  if attempt.last_tap == :no_room {
    return "Your trip is full. To change a time, first tap it again."
  }

  "That's the whole {trip_name}. Ready to check?"
}

// On a phone the appointment card scrolls away, so the slip repeats what's easy to forget.
fn reminder(errand: Errand) -> Text {
  best = if errand.is_homeward() { "Earliest" } else { "Latest" }
  (which, stop) = (if errand.wants_best { best } else { "Any" }, errand.to.label)
  deadline = "by {clock.text(errand.deadline)} on {errand.day.label}"
  change = errand.change.map(it => " Allow {it.minutes} minutes to change.") else ""
  match errand.purpose {
    :appointment => "{which} trip to {stop} {deadline}.{change}"
    :check_in(_) => "{which} trip to {stop} for check-in {deadline}.{change}"
    :home(homeward) => {
      and_change = errand.change.map(it => ", and {it.minutes} to change") else ""
      "{which} trip home to {stop} {deadline}. Appointment ends {clock.text(homeward.ends)}. Allow {homeward.minutes} minutes to reach the stop{and_change}."
    }
  }
}
