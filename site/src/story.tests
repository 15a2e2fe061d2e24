import random
import ./check_in
import ./generator
import ./lesson { Lesson }
import ./samples {
  checkup, checkup_with, direct, from_clinic, full_way_home, muddled_trip, tapped, with_change,
}

fn lines(story: Story) -> List<Text> {
  story.beats.map(beat => "{clock.text(beat.time)}: {beat.text}")
}

fn told(question: Question, times: [Int]) -> List<Text> {
  lines(tell(question, tapped(question, times)))
}

fn ending(question: Question, times: [Int]) -> Text? { told(question, times).last() }

fn path(question: Question, times: [Int]) -> List<Stop> {
  tell(question, tapped(question, times)).path
}

test "a trip that works is told from the first stop to the appointment" {
  (question, planned) = (with_change(:monday, 930), [800, 814, 819, 828])
  expect told(question, planned) == [
    "8:00 am: You get on Route 4 at Library, going eastbound.",
    "8:14 am: You get off at Union Depot.",
    "8:14 am: You have 5 minutes to change, which is enough.",
    "8:19 am: You get on Route 21 at Union Depot, going southbound.",
    "8:28 am: You get off at Vet Center.",
    "9:30 am: Your appointment starts. You made it with 1 hour 2 minutes to spare.",
  ]
  expect path(question, planned) == [:library, :city_hall, :union_depot, :vet_center]
}

test "the last minute is on time, and the next is late" {
  expect ending(direct(:monday, 944), [930, 944])
    == "9:44 am: Your appointment starts. You made it on the dot."
  expect ending(direct(:monday, 943), [930, 944]) == "9:44 am: You're 1 minute late."
}

test "a bus that isn't running leaves the rider at the stop" {
  question = direct(:tuesday, 1100)
  expect told(question, [812, 826])
    == ["8:12 am: You wait at Library. It's Tuesday, and your bus doesn't come."]
  expect told(question, [830, 844])
    == ["8:30 am: You wait at Library. It's Tuesday, and your bus doesn't come."]
  expect path(question, [900, 914]) == [:library]
}

test "a footnote about a stop is felt at that stop" {
  question = direct(:monday, 1100)
  expect told(question, [1000, 1014])
    == ["10:00 am: Route 4 comes, but it doesn't pick anyone up at Library."]
  expect ending(question, [1030, 1044])
    == "10:44 am: You ring the bell, but this bus doesn't let anyone off at Union Depot."
}

test "a bus in the wrong direction carries the rider away, or ends where they stand" {
  expect told(direct(:monday, 1100), [824, 810])
    == ["8:24 am: Route 4 pulls in at Library and everyone gets off. This is its last stop."]

  errand = trip.Errand { from: :city_hall, to: :union_depot, day: :monday, deadline: 600 }
  question = samples.ask(errand)
  expect ending(question, [818, 810])
    == "8:24 am: Every stop takes you farther from Union Depot. You end up at Library."
  expect path(question, [818, 810]) == [:city_hall, :library]
}

test "a misread line or column is told with the bus's real times" {
  question = direct(:monday, 1100)
  expect ending(question, [930, 844])
    == "9:44 am: You reach Union Depot. Your plan said 8:44 am, but that time is another bus's."
  expect ending(question, [800, 806])
    == "8:06 am: You get off at City Hall, but you needed Union Depot."
  expect ending(question, [806, 814])
    == "8:06 am: You're at Library, but the time you picked is for City Hall."
}

test "a missed change says by how much" {
  question = with_change(:monday, 1000)
  expect ending(question, [830, 844, 848, 857])
    == "8:48 am: Route 21 pulls away without you. You had 4 minutes to change, and you needed 5."
  expect ending(question, [830, 844, 819, 828]) == "8:44 am: Your Route 21 bus left 25 minutes ago."
}

test "a second bus from the wrong stop isn't missed before the first one is in" {
  expect ending(with_change(:monday, 1000), [830, 844, 811, 828])
    == "8:44 am: You're at Union Depot, but the time you picked is for Hospital."
}

test "the story counts the minutes to the check-in time" {
  asked = check_in.add_to(checkup())
  expect ending(asked, [1046, 1054])
    == "11:00 am: It's your check-in time. You made it with 6 minutes to spare."
  expect ending(check_in.add_to(checkup_with([1044, 1052, 1100])), [1052, 1100])
    == "11:00 am: It's your check-in time. You made it on the dot."
  expect ending(asked, [1106, 1114]) == "11:14 am: You're 14 minutes late for check-in."
  expect ending(asked, [1126, 1134]) == "11:34 am: You're 34 minutes late for check-in."
}

test "a trip home is told from the end of the appointment" {
  expect told(from_clinic(), [1505, 1521]) == [
    "2:40 pm: Your appointment ends, and you start for home.",
    "2:50 pm: You reach the stop at VA Clinic, 10 minutes later.",
    "3:05 pm: You get on Route 4 at VA Clinic, going westbound.",
    "3:21 pm: You get off at City Hall.",
    "3:21 pm: You're home with 24 minutes to spare.",
  ]
  expect ending(from_clinic(), [1545, 1601]) == "4:01 pm: You're home 16 minutes late."
  expect told(from_clinic(minutes: 5), [1445, 1501])[2].starts_with("2:45 pm: You get on")
}

test "the story never puts the rider on a bus that leaves too soon" {
  asked = from_clinic()
  expect told(asked, [1445, 1501])[2..] == ["2:50 pm: You've missed the 2:45 pm bus by 5 minutes."]
  expect path(asked, [1445, 1501]) == [:va_clinic]
  expect told(from_clinic(tables: full_way_home), [1442, 1458])[2..]
    == ["2:50 pm: You wait at VA Clinic. It's Monday, and your bus doesn't come."]
  expect told(from_clinic(ends: 1450), [1453, 1501])[2..]
    == ["3:00 pm: You're at VA Clinic, but the time you picked is for Union Depot."]
}

test "a story ends well just when its trip works, and its clock never runs back" (
  lesson: Lesson,
  seed: Int,
) {
  question = generator.question_for(lesson, false, seed)
  var rng = random.new(seed)
  for _ in 0..30 {
    planned = muddled_trip(question, edit rng)
    story = tell(question, planned)
    expect story.ends_well == planned.works(question.errand)
    if planned.leaves_too_soon(question.errand) {
      expect story.path.size == 1 and not story.beats.any(it => it.text.contains("You get on"))
    }

    times = story.beats.map(beat => beat.time)
    expect not times.is_empty() and times == times.sorted()
  }
}

test "a good bus comes and goes the right way, whichever table the arrival is in" (
  lesson: Lesson,
  seed: Int,
) {
  question = generator.question_for(lesson, false, seed)
  good = question.best.first
  for off in question.cells.filter(it => it.stop == good.off.stop and it != good.off) {
    whole = lines(tell(question, Trip { ..question.best, first: Ride { on: good.on, off } }))

    // A trip home begins with the end of the appointment, and the way to the stop.
    ridden = whole[if lesson.skill == :home { 2 } else { 0 }..]
    expect ridden.size == 2 and ridden[0].contains("You get on")
    expect ridden[1].starts_with("{clock.text(good.off.time)}: You reach {off.stop.label}.")
  }
}
