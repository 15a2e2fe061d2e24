import random
import ./check_in
import ./generator
import ./lesson { Lesson }
import ./picks { Picks }
import ./samples { checkup, direct, findings, from_clinic, muddled_trip, printed, with_change }

fn advice_on(question: Question, times: [Int]) -> Advice {
  [given] = findings(question, times) else panic("expected just one mistake")
  given
}

test "advice on a heading says which one to look for" {
  question = direct(:monday, 1100)
  expect advice_on(question, [824, 810]).text
    == "In this table Union Depot comes before Library, so its buses go the other way. Use the Eastbound table, where Library is to the left of Union Depot."
  expect advice_on(question, [812, 826]).text
    == "This table is headed “Saturday and Sunday”, and your appointment is on Monday. Read the black heading first."
  expect advice_on(question, [811, 819]).text
    == "Route 21 doesn't go from Library to Union Depot. Use the route that lists both of those stops."
}

test "advice on a footnote quotes it, and says why it matters" {
  question = direct(:monday, 1100)
  expect advice_on(question, [900, 914]).text
    == "This line is marked B: “Runs on Fridays only.” Your appointment is on Monday, so you need another bus."
  expect advice_on(question, [1000, 1014]).text.contains("That's where you get on,")
  expect advice_on(question, [1030, 1044]).text.contains("That's where you get off,")
}

test "advice on a change does the sum, and points at both of its times" {
  question = with_change(:monday, 1000)
  given = advice_on(question, [830, 844, 848, 857])
  expect given.text
    == "You get off at 8:44 am and need 5 minutes, so you're ready at 8:49 am. This bus leaves at 8:48 am."
  expect given.evidence == [printed(question, 844), printed(question, 848)]
}

test "advice on a misread time points at that time" {
  question = direct(:monday, 940)
  expect advice_on(question, [806, 814]).text
    == "8:06 am is under City Hall. You get on at Library, so use the Library column."
  short = advice_on(question, [800, 806])
  expect short.text
    == "8:06 am is under City Hall. You get off at Union Depot, so use the Union Depot column."
  expect short.evidence == [printed(question, 806)]
  expect advice_on(question, [800, 844]).evidence
    == [printed(question, 800), printed(question, 844)]
  expect advice_on(question, [930, 944]).text
    == "This bus reaches Union Depot at 9:44 am, and you need to be there by 9:40 am. Look higher up the column."
}

test "leaving too soon rings that time, and shows the sum" {
  asked = from_clinic()
  given = advice_on(asked, [1445, 1501])
  expect given.evidence == [printed(asked, 1445)]
  expect given.text
    == "Your appointment ends at 2:40 pm. Add 10 minutes to reach the stop, and you're ready at 2:50 pm. This bus leaves at 2:45 pm, before you can get there."
}

test "a late trip's finding gives the check-in time" {
  expect findings(check_in.add_to(checkup()), [1106, 1114]).map(it => it.text) == [
    "This bus reaches VA Clinic at 11:14 am, and your check-in time is 11:00 am. Look higher up the column.",
  ]
}

test "a late trip home's finding gives the time to be home" {
  expect advice_on(from_clinic(), [1545, 1601]).text
    == "This bus reaches City Hall at 4:01 pm, and you need to be home by 3:45 pm. Look higher up the column."
}

test "every mistake gets advice that points at a time which was tapped" (
  lesson: Lesson,
  seed: Int,
) {
  question = generator.question_for(lesson, false, seed)
  var rng = random.new(seed)
  for _ in 0..30 {
    planned = muddled_trip(question, edit rng)
    tapped = Picks.of(planned).slots
    for fault in verdict.faults(question.errand, planned) {
      evidence = about(fault, question, planned).evidence
      expect not evidence.is_empty() and evidence.all(it => tapped.has(it))
    }
  }
}

test "advice on a heading rings the one at fault, or the getting-on one if both are" (seed: Int) {
  question = generator.question_for(Lesson { skill: :transfer, size: :full }, false, seed)
  var rng = random.new(seed)
  for _ in 0..50 {
    planned = muddled_trip(question, edit rng)
    for fault in verdict.faults(question.errand, planned) {
      if fault.mistake is not :wrong_day | :wrong_direction { continue }
      at_fault = [fault.ride.on, fault.ride.off].filter(it => {
        if fault.mistake == :wrong_day {
          not it.service.covers(question.errand.day)
        } else {
          it.line.opposite().leads(fault.leg.from, fault.leg.to)
        }
      })[0]

      given = about(fault, question, planned)
      expect given.evidence == [at_fault]
      expect given.text.contains(at_fault.service.label)
        or given.text.contains("Use the {at_fault.line.opposite().heading()} table")
    }
  }
}
