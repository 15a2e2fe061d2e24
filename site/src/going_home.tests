// Trips home on tables that are written out by hand. Every time is in the afternoon.
import ./advice
import ./clock
import ./drill { Drill }
import ./lesson { Lesson, Skill, TableSize }
import ./question { Question }
import ./samples { at, bus, findings, printed, tapped }
import ./story
import ./timetable { Cell, Table }
import ./town { Line }
import ./trip { Change, Errand, Homeward, Ride, Trip }
import ./verdict { judge }
import ./walkthrough

const eastbound = Line { route: :crosstown, is_outward: true }

const small_table = Table {
  line: eastbound.opposite(),
  service: :every_day,
  stops: [:va_clinic, :union_depot, :city_hall],
  buses: [
    bus([1445, 1453, 1501]),
    bus([1505, 1513, 1521]),
    bus([1525, 1533, 1541]),
    bus([1545, 1553, 1601]),
  ],
}

const full_tables: List<Table> = [
  Table {
    line: eastbound,
    service: :weekdays,
    stops: eastbound.stops(),
    buses: [bus([1406, 1413, 1419, 1427, 1435]), bus([1426, 1433, 1439, 1447, 1455])],
  },
  Table {
    line: eastbound.opposite(),
    service: :weekdays,
    stops: eastbound.opposite().stops(),
    buses: [
      bus([1445, 1453, 1501, 1507, 1514]),
      bus([1505, 1513, 1521, 1527, 1534], "A", :no_pickup(:va_clinic)),
      bus([1525, 1533, 1541, 1547, 1554]),
      bus([1545, 1553, 1601, 1607, 1614]),
    ],
  },
  Table {
    line: eastbound.opposite(),
    service: :weekends,
    stops: eastbound.opposite().stops(),
    buses: [bus([1442, 1450, 1458, 1504, 1511])],
  },
]

const two_routes: List<Table> = [
  Table {
    line: eastbound,
    service: :every_day,
    stops: [:city_hall, :union_depot],
    buses: [bus([1402, 1410]), bus([1422, 1430]), bus([1442, 1450]), bus([1502, 1510])],
  },
  Table {
    line: Line { route: :hillside, is_outward: true },
    service: :every_day,
    stops: [:union_depot, :vet_center],
    buses: [bus([1418, 1427]), bus([1458, 1507]), bus([1538, 1547])],
  },
]

// From the VA Clinic to City Hall, to be home by 3:45 pm.
fn from_clinic(
  tables: List<Table> = [small_table],
  ends: Int = 1440,
  minutes: Int = 10,
  wants_best: Bool = false,
) -> Question {
  errand = Errand {
    from: :va_clinic,
    to: :city_hall,
    day: :monday,
    deadline: at(1545),
    purpose: :home(Homeward { ends: at(ends), minutes }),
    wants_best,
  }

  Question.of(errand, tables) else panic("the sample has no answer")
}

// The earliest from City Hall to the Vet Center, for someone who's ready at 2:05 pm.
fn from_city_hall(minutes_to_change: Int) -> Question {
  errand = Errand {
    from: :city_hall,
    to: :vet_center,
    change: Change { stop: :union_depot, minutes: minutes_to_change },
    day: :monday,
    deadline: at(1600),
    purpose: :home(Homeward { ends: at(1400), minutes: 5 }),
    wants_best: true,
  }

  Question.of(errand, two_routes) else panic("the sample has no answer")
}

fn result(asked: Question, times: [Int]) -> Text {
  match judge(asked, tapped(asked, times)) {
    :accepted => "accepted"
    :not_best => "could be sooner"
    :misread(_) => findings(asked, times).map(it => it.title).join(", ")
  }
}

test "any bus home is accepted that leaves once the rider is ready, and is home in time" {
  asked = from_clinic()
  expect result(asked, [1445, 1501]) == "Left too soon"
  expect result(asked, [1505, 1521]) == "accepted" and result(asked, [1525, 1541]) == "accepted"
  expect result(asked, [1545, 1601]) == "Too late"
  expect findings(asked, [1545, 1601])[0].text
    == "This bus reaches City Hall at 4:01 pm, and you need to be home by 3:45 pm. Look higher up the column."
}

test "leaving too soon rings that time, and shows the sum" {
  asked = from_clinic()
  given = findings(asked, [1445, 1501])[0]
  expect given.evidence == [printed(asked, 1445)]
  expect given.text
    == "Your appointment ends at 2:40 pm. Add 10 minutes to reach the stop, and you're ready at 2:50 pm. This bus leaves at 2:45 pm, before you can get there."
}

test "the earliest bus may leave at the very minute that the rider is ready" {
  asked = from_clinic(wants_best: true)
  expect result(asked, [1505, 1521]) == "accepted"
  expect result(asked, [1525, 1541]) == "could be sooner"

  nearer = from_clinic(minutes: 5, wants_best: true)
  expect nearer.best == tapped(nearer, [1445, 1501]) and result(nearer, [1445, 1501]) == "accepted"
  expect result(from_clinic(ends: 1441, minutes: 5), [1445, 1501]) == "Left too soon"
}

test "a footnote or a heading is misread on the way home as on any trip" {
  asked = from_clinic(tables: full_tables, wants_best: true)
  expect result(asked, [1505, 1521]) == "A skipped footnote"
  expect asked.best == tapped(asked, [1525, 1541])
  expect result(asked, [1455, 1439]) == "Wrong direction"
}

test "leaving too soon is only read under the starting stop, whatever else went wrong" {
  later = from_clinic(ends: 1450)
  expect result(later, [1453, 1501]) == "Wrong stop"
  expect result(later, [1445, 1521]) == "Left too soon, Two different lines"

  full = from_clinic(tables: full_tables)
  expect result(full, [1435, 1419]) == "Left too soon, Wrong direction"
  expect result(full, [1442, 1458]) == "Left too soon, Wrong day"
}

test "every trip that gets home first is the earliest, whichever bus it starts on" {
  asked = from_city_hall(8)
  expect result(asked, [1422, 1430, 1458, 1507]) == "accepted"
  expect result(asked, [1442, 1450, 1458, 1507]) == "accepted"
  expect result(asked, [1422, 1430, 1538, 1547]) == "could be sooner"
  expect result(asked, [1402, 1410, 1418, 1427]) == "Left too soon"
  expect result(from_city_hall(10), [1402, 1410, 1418, 1427]) == "Left too soon, Too tight a change"
}

test "an errand whose only bus leaves too soon isn't a question" {
  errand = Errand { ..from_clinic().errand, deadline: at(1520) }
  expect Question.of(errand, [small_table]) is none
}

fn told(asked: Question, times: [Int]) -> List<Text> {
  story.tell(asked, tapped(asked, times)).beats.map(it => "{clock.text(it.time)}: {it.text}")
}

test "a trip home is told from the end of the appointment" {
  expect told(from_clinic(), [1505, 1521]) == [
    "2:40 pm: Your appointment ends, and you start for home.",
    "2:50 pm: You reach the stop at VA Clinic, 10 minutes later.",
    "3:05 pm: You get on Route 4 at VA Clinic, going westbound.",
    "3:21 pm: You get off at City Hall.",
    "3:21 pm: You're home with 24 minutes to spare.",
  ]
  expect told(from_clinic(), [1545, 1601]).last() == "4:01 pm: You're home 16 minutes late."
  expect told(from_clinic(minutes: 5), [1445, 1501])[2].starts_with("2:45 pm: You get on")
}

test "the story never puts the rider on a bus that leaves too soon" {
  asked = from_clinic()
  expect told(asked, [1445, 1501])[2..] == ["2:50 pm: You've missed the 2:45 pm bus by 5 minutes."]
  expect story.tell(asked, tapped(asked, [1445, 1501])).path == [:va_clinic]
  expect told(from_clinic(tables: full_tables), [1442, 1458])[2..]
    == ["2:50 pm: You wait at VA Clinic. It's Monday, and your bus doesn't come."]
  expect told(from_clinic(ends: 1450), [1453, 1501])[2..]
    == ["3:00 pm: You're at VA Clinic, but the time you picked is for Union Depot."]
}

test "the worked answer does the sum, and steps down past a footnote" {
  expect walkthrough.steps(from_clinic(tables: full_tables)) == [
    "Your appointment ends at 2:40 pm. Add 10 minutes to reach the stop, and you're ready at 2:50 pm.",
    "Find the Route 4 table headed “Monday to Friday” and “Westbound to Maple Court”. It has VA Clinic to the left of City Hall.",
    "Go down the VA Clinic column. The first time that isn't before 2:50 pm is 3:05 pm.",
    "The 3:05 pm line is marked A: “Does not pick up at VA Clinic.” That rules it out, so move down a line.",
    "Follow the 3:25 pm line right to City Hall. You get off at 3:41 pm.",
    "You need to be home by 3:45 pm, and you're at City Hall at 3:41 pm.",
  ]
}

test "with a change, the worked answer takes the first bus that can be caught, and counts on" {
  expect walkthrough.steps(from_city_hall(8)) == [
    "Your appointment ends at 2:00 pm. Add 5 minutes to reach the stop, and you're ready at 2:05 pm.",
    "Find the Route 4 table headed “Every day” and “Eastbound to Union Depot”. It has City Hall to the left of Union Depot.",
    "Go down the City Hall column. The first time that isn't before 2:05 pm is 2:22 pm.",
    "Follow the 2:22 pm line right to Union Depot. You get off at 2:30 pm.",
    "Add 8 minutes for the change. You're ready to leave Union Depot at 2:38 pm.",
    "Find the Route 21 table headed “Every day” and “Southbound to Vet Center”. It has Union Depot to the left of Vet Center.",
    "Go down the Union Depot column. The first time that isn't before 2:38 pm is 2:58 pm.",
    "Follow the 2:58 pm line right to Vet Center. You get off at 3:07 pm.",
    "You need to be home by 4:00 pm, and you're at Vet Center at 3:07 pm.",
  ]
}

// The drill of someone who has just come to this lesson, with no mix-up on the way.
fn drill_at(size: TableSize) -> Drill {
  var drill = Drill(1)
  while drill.in_hand().lesson != (Lesson { skill: :home, size }) {
    _ = drill.record(:accepted)
    drill.advance(1)
  }

  drill
}

fn record(edit drill: Drill, asked: Question, times: [Int]) {
  expect drill.record(judge(asked, tapped(asked, times)))
  drill.advance(1)
}

fn slips(drill: Drill) -> List<Int> { Skill.all.map(skill => drill.progress.track(skill).slips) }

fn in_hand(drill: Drill) -> (Text, Bool) {
  (drill.in_hand().lesson.title(), drill.in_hand().wants_best)
}

test "leaving too soon adds to its own count alone, and brings back the small table" {
  size = each(TableSize.small, TableSize.full)
  var drill = drill_at(size)
  record(edit drill, from_clinic(), [1445, 1501])
  expect slips(drill) == [0, 0, 0, 0, 0, 1]
  expect in_hand(drill) == ("Getting home, small table", size == :full)
}

test "a trip that could be home sooner changes no count, and clears no review" {
  var drill = drill_at(:full)
  record(edit drill, from_clinic(), [1445, 1501])
  waiting = drill.progress
  record(edit drill, from_clinic(wants_best: true), [1525, 1541])
  expect drill.progress == waiting and in_hand(drill) == ("Getting home, small table", true)
}

test "after leaving too soon for too tight a change, the full table waits for both reviews" {
  var drill = drill_at(:full)
  full = drill.in_hand().lesson
  record(edit drill, from_city_hall(10), [1402, 1410, 1418, 1427])
  expect slips(drill) == [0, 0, 0, 0, 1, 1]
  for review in ["Transfers, small table", "Getting home, small table"] {
    expect in_hand(drill) == (review, true) and not drill.progress.is_open(full)
    expect drill.record(:accepted)
    drill.advance(1)
  }

  expect drill.in_hand().lesson == full
}
