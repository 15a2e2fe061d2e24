import ./check_in
import ./drill { Setting }
import ./generator
import ./lesson { Lesson, TableSize }
import ./samples {
  checkup, counseling, direct, from_city_hall, from_clinic, full_way_home, with_change,
}

test "a worked answer steps up past each footnote that rules a bus out" {
  expect steps(direct(:monday, 920)) == [
    "Find the Route 4 table headed “Monday to Friday” and “Eastbound to Union Depot”. It has Library to the left of Union Depot.",
    "Go down the Union Depot column. The last time that isn't after 9:20 am is 9:14 am.",
    "The 9:14 am line is marked B: “Runs on Fridays only.” That rules it out, so move up a line.",
    "The 8:44 am line is marked A: “Does not run on Tuesdays.” That doesn't affect you.",
    "Follow the 8:44 am line left to Library. You get on at 8:30 am.",
  ]
}

test "with a change, it finds the last bus first and counts back" {
  expect steps(with_change(:monday, 900)) == [
    "Find the Route 21 table headed “Every day” and “Southbound to Vet Center”. It has Union Depot to the left of Vet Center.",
    "Go down the Vet Center column. The last time that isn't after 9:00 am is 8:57 am.",
    "Follow the 8:57 am line left to Union Depot. You get on at 8:48 am.",
    "Count back 5 minutes for the change. You need to reach Union Depot by 8:43 am.",
    "Find the Route 4 table headed “Monday to Friday” and “Eastbound to Union Depot”. It has Library to the left of Union Depot.",
    "Go down the Union Depot column. The last time that isn't after 8:43 am is 8:14 am.",
    "Follow the 8:14 am line left to Library. You get on at 8:00 am.",
  ]
}

test "a worked answer goes back from the check-in time" {
  expect steps(check_in.add_to(checkup())) == [
    "Start from your check-in time, 11:00 am. That's 15 minutes before your 11:15 am appointment.",
    "Find the Route 4 table headed “Every day” and “Eastbound to VA Clinic”. It has Union Depot to the left of VA Clinic.",
    "Go down the VA Clinic column. The last time that isn't after 11:00 am is 10:54 am.",
    "Follow the 10:54 am line left to Union Depot. You get on at 10:46 am.",
  ]
  expect steps(check_in.add_to(counseling()))[2]
    == "Go down the Vet Center column. The last time that isn't after 3:15 pm is 3:07 pm."
}

test "the worked answer does the sum, and steps down past a footnote" {
  expect steps(from_clinic(tables: full_way_home)) == [
    "Your appointment ends at 2:40 pm. Add 10 minutes to reach the stop, and you're ready at 2:50 pm.",
    "Find the Route 4 table headed “Monday to Friday” and “Westbound to Maple Court”. It has VA Clinic to the left of City Hall.",
    "Go down the VA Clinic column. The first time that isn't before 2:50 pm is 3:05 pm.",
    "The 3:05 pm line is marked A: “Does not pick up at VA Clinic.” That rules it out, so move down a line.",
    "Follow the 3:25 pm line right to City Hall. You get off at 3:41 pm.",
    "You need to be home by 3:45 pm, and you're at City Hall at 3:41 pm.",
  ]
}

test "with a change, the worked answer takes the first bus that can be caught, and counts on" {
  expect steps(from_city_hall(8)) == [
    "Your appointment ends at 2:00 pm. Add 5 minutes to reach the stop, and you're ready at 2:05 pm.",
    "Find the Route 4 table headed “Every day” and “Eastbound to Union Depot”. It has City Hall to the left of Union Depot.",
    "Go down the City Hall column. The first time that isn't before 2:05 pm is 2:22 pm.",
    "Follow the 2:22 pm line right to Union Depot. You get off at 2:30 pm.",
    "Add 8 minutes for the change. You're ready to leave Union Depot at 2:38 pm.",
    "Find the Route 21 table headed “Every day” and “Southbound to Vet Center”. It has Union Depot to the left of Vet Center.",
    "Go down the Union Depot column. The first time that isn't before 2:38 pm is 2:58 pm.",
    "Follow the 2:58 pm line right to Vet Center. You get off at 3:07 pm.",
    "You need to be home by 4:00 pm, and you're at Vet Center at 3:07 pm.",
  ]
}

fn expect_no_earlier_bus(question: Question, ride: Ride, ready: Int) {
  for bus in question.tables[ride.on.place.table].buses[..ride.on.place.row] {
    if bus.times[ride.on.place.column] < ready { continue }
    expect bus.footnote is some(note)
      and note.exception.rules_out(question.errand.day, ride.on.stop, ride.off.stop)
  }
}

test "it never passes over a bus without a footnote that rules it out" (setting: Setting) {
  question = setting.question()
  (errand, answer) = (question.errand, question.best)
  if errand.purpose is :home(homeward) {
    expect_no_earlier_bus(question, answer.first, homeward.ends + homeward.minutes)
    if (answer.second, errand.change) is (some(second), some(change)) {
      expect_no_earlier_bus(question, second, answer.first.off.time + change.minutes)
    }

    return
  }

  var limits: List<(Ride, Int)> = [(answer.second else answer.first, errand.deadline)]
  if (answer.second, errand.change) is (some(second), some(change)) {
    limits.push((answer.first, second.on.time - change.minutes))
  }

  for (ride, limit) in limits {
    for bus in question.tables[ride.off.place.table].buses[ride.off.place.row + 1..] {
      if bus.times[ride.off.place.column] > limit { continue }
      expect bus.footnote is some(note)
        and note.exception.rules_out(errand.day, ride.on.stop, ride.off.stop)
    }
  }
}

test "in a footnote lesson, it reads each note on the way up, and stops at the first bus that works" {
  lesson = Lesson { skill: :footnote, size: each(TableSize.small, TableSize.full) }
  var endings = Set<Text>()
  for seed in 0..100 {
    question = generator.question_for(lesson, true, seed)
    (errand, place) = (question.errand, question.best.first.off.place)
    on_time =
      question.tables[place.table].buses.filter(it => it.times[place.column] <= errand.deadline)
    last = clock.text(on_time[on_time.size - 1].times[place.column])
    var expected: List<Text> = [
      "Go down the {errand.to.label} column. The last time that isn't after {clock.text(errand.deadline)} is {last}.",
    ]
    for bus in on_time.reversed() {
      time = clock.text(bus.times[place.column])
      if bus.footnote is some(note) {
        quoted = "The {time} line is marked {note.letter}: “{note.exception.text()}”"
        if note.exception.rules_out(errand.day, errand.from, errand.to) {
          expected.push("{quoted} That rules it out, so move up a line.")
          continue
        }

        expected.push("{quoted} That doesn't affect you.")
      }

      leaves = clock.text(bus.times[question.best.first.on.place.column])
      expected.push("Follow the {time} line left to {errand.from.label}. You get on at {leaves}.")
      endings.add(bus.footnote?.letter else "no letter")
      break
    }

    expect steps(question)[1..] == expected
  }

  expect endings.keys().sorted() == ["A", "B", "no letter"]
}
