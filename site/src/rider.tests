// A plain model of a rider, which shares nothing with the rules. It reads the printed words and the
// order of the columns, where the rules and the rulebook read the data behind them.
import random
import ./clock { Day }
import ./drill { Setting }
import ./lesson { Lesson }
import ./question { Question }
import ./samples { muddled_trip }
import ./timetable { Bus, Table }
import ./town { Stop }
import ./trip { Ride, Trip }
import ./verdict { Mistake }

fn is_running(table: Table, day: Day) -> Bool {
  match table.service.label {
    "Every day" => true
    "Monday to Friday" => day.label != "Saturday" and day.label != "Sunday"
    "Saturday and Sunday" => day.label == "Saturday" or day.label == "Sunday"
    "Monday to Saturday" => day.label != "Sunday"
    "Sunday only" => day.label == "Sunday"
    else => panic("the rider doesn't know this heading")
  }
}

fn is_barred(bus: Bus, day: Day, on: Stop, off: Stop) -> Bool {
  note = bus.footnote.map(it => it.exception.text()) else ""
  note == "Does not run on {day.label}s."
    or (note.ends_with("only.") and not note.contains(day.label))
    or note == "Does not pick up at {on.label}."
    or note == "Does not drop off at {off.label}."
}

// Whether a bus leaves while the rider is still in their appointment, or on the way to the stop.
fn has_gone(time: Int, question: Question) -> Bool {
  question.errand.purpose is :home(homeward) and time - homeward.minutes < homeward.ends
}

// Whether the rider gets in with less than 15 minutes to check in, or else after the card's time.
fn is_late(time: Int, question: Question) -> Bool {
  match question.errand.purpose {
    :check_in(starts) => starts - time < 15
    :appointment | :home(_) => time > question.errand.deadline
  }
}

// Each pair of times between which a bus really carries people. The rider may get off anywhere.
fn real_rides(question: Question) -> List<Ride> {
  day = question.errand.day
  var rides = List<Ride>()
  for index, table in question.tables {
    if not is_running(table, day) { continue }

    for row, bus in table.buses {
      cells = question.cells.filter(it => it.place.table == index and it.place.row == row)
      for on in cells {
        for off in cells {
          if on.time < off.time and not is_barred(bus, day, on.stop, off.stop) {
            rides.push(Ride { on, off })
          }
        }
      }
    }
  }

  rides
}

fn real_trips(question: Question) -> List<Trip> {
  errand = question.errand
  rides = real_rides(question)
  firsts = rides.filter(it => it.on.stop == errand.from and not has_gone(it.on.time, question))
  lasts = rides.filter(it => it.off.stop == errand.to and not is_late(it.off.time, question))
  change = errand.change else return firsts.filter(it => lasts.has(it)).map(first => Trip { first })
  firsts.flat_map(first => {
    lasts
      .filter(it => it.on.stop == first.off.stop and it.on.time >= first.off.time + change.minutes)
      .map(second => Trip { first, second })
  })
}

fn arrival(trip: Trip) -> Int { trip.second?.off.time else trip.first.off.time }

test "the trips that are accepted are those that a rider could really make" (setting: Setting) {
  Setting { lesson, wants_best, .. } = setting
  asked = setting.question()
  real = real_trips(asked)
  expect real.has(asked.best)
  expect real.size == question.workable_trips(asked.errand, asked.cells).size
  for trip in real {
    is_latest = real.all(other => other.first.on.time <= trip.first.on.time)
    is_home_first = real.all(other => arrival(other) >= arrival(trip))
    is_best = if lesson.skill == :home { is_home_first } else { is_latest }
    expect verdict.judge(asked, trip)
      == if is_best or not wants_best { :accepted } else { :not_best }
  }
}

fn is_left_of(table: Table, left: Stop, right: Stop) -> Bool {
  (table.stops.find(left), table.stops.find(right)) is (some(a), some(b)) and a < b
}

// What went wrong on one bus, as someone looking over the rider's shoulder would put it.
fn real_slips(question: Question, ride: Ride, from: Stop, to: Stop) -> List<Mistake> {
  (on, off, day) = (ride.on, ride.off, question.errand.day)
  table = question.tables[on.place.table]
  both = [table, question.tables[off.place.table]]
  is_wrong_day = both.any(it => not is_running(it, day))
  is_one_line = on.place.table == off.place.table and on.place.row == off.place.row
  var slips = List<Mistake>()
  if both.any(it => is_left_of(it, to, from)) {
    slips.push(:wrong_direction)
  } else if not is_left_of(table, from, to) {
    slips.push(:wrong_route)
  } else if on.stop != from {
    slips.push(:wrong_start)
  } else if off.stop != to {
    slips.push(:wrong_end)
  } else if not is_one_line and not is_wrong_day {
    slips.push(:slipped_line)
  }

  if is_wrong_day { slips.push(:wrong_day) }
  if is_running(table, day) and is_barred(table.buses[on.place.row], day, from, to) {
    slips.push(:skipped_footnote)
  }

  slips
}

// Each mistake with its ride, in the order that the rider would run into them.
fn real_mistakes(question: Question, trip: Trip) -> List<(Mistake, Ride)> {
  (errand, first, last) = (question.errand, trip.first, trip.second else trip.first)
  via = errand.change?.stop else errand.to
  var found = real_slips(question, first, errand.from, via).map(it => (it, first))
  if first.on.stop == errand.from and has_gone(first.on.time, question) {
    found.insert(0, (:too_soon, first))
  }

  if errand.change is some(change) {
    is_at_change = first.off.stop == via and last.on.stop == via
    if is_at_change and first.off.time + change.minutes > last.on.time {
      found.push((:tight_change, last))
    }

    found.append(real_slips(question, last, via, errand.to).map(it => (it, last)))
  }

  if last.off.stop == errand.to and is_late(last.off.time, question) { found.push((:late, last)) }
  found
}

// Compares the judge with the model on some muddled trips, and returns the mistakes that came up.
fn compare_mistakes(setting: Setting) -> List<Mistake> {
  asked = setting.question()
  var rng = random.new(setting.seed), seen = List<Mistake>()
  for _ in 0..50 {
    planned = muddled_trip(asked, edit rng)
    given: List<(Mistake, Ride)> = match verdict.judge(asked, planned) {
      :misread(faults) => faults.map(it => (it.mistake, it.ride))
      else => []
    }

    expect given == real_mistakes(asked, planned)
    seen.append(given.map(it => it.0))
  }

  seen
}

test "a trip is given the mistakes that a rider really made" (setting: Setting) {
  _ = compare_mistakes(setting)
}

test "the muddled trips try every kind of mistake" {
  hardest = Lesson { skill: :home, size: :full }
  seen = [1, 2, 3, 4, 5, 6, 7, 8].flat_map(seed => {
    compare_mistakes(Setting { lesson: hardest, wants_best: false, seed })
  })

  expect Mistake.all.filter(it => not seen.has(it)) == []
}
