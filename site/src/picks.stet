// The times that have been tapped so far. They can be tapped in any order, since the lessons teach
// working back from the arrival.
import ./timetable { Cell }
import ./town { Stop }
import ./trip { Errand, Leg, Ride, Trip }

// One of the times that a trip needs.
pub data Step { verb: Text, stop: Stop, leg: Leg }

pub fn steps(errand: Errand) -> List<Step> {
  first = steps_of(errand.first_leg())
  if errand.second_leg() is some(leg) { first + steps_of(leg) } else { first }
}

fn steps_of(leg: Leg) -> List<Step> {
  [Step { verb: "Get on", stop: leg.from, leg }, Step { verb: "Get off", stop: leg.to, leg }]
}

// Both routes list the stop where they meet, so the route tells getting off from getting on again.
// The direction and the day aren't looked at, which leaves those for the learner to get right.
fn Step.suits(self, cell: Cell) -> Bool {
  stops = cell.line.stops()
  cell.stop == @stop and stops.has(@leg.from) and stops.has(@leg.to)
}

// There's a slot for each step.
pub type Picks { pub readonly slots: List<Cell?> } where slots.size == 2 or slots.size == 4

pub fn Picks.new(errand: Errand) -> Picks { Picks { slots: List.filled(steps(errand).size, none) } }

pub fn Picks.of(trip: Trip) -> Picks {
  second = trip.second else return Picks { slots: [trip.first.on, trip.first.off] }
  Picks { slots: [trip.first.on, trip.first.off, second.on, second.off] }
}

pub fn Picks.next_empty(self) -> Size? { @slots.find_where(slot => slot is none) }

pub fn Picks.slot_of(self, cell: Cell) -> Size? { @slots.find_where(slot => slot == cell) }

// A time goes to the step that it suits, in place of any that's there, or else to the first empty
// one. A second tap takes it back. Returns false if there's no room for it.
pub fn Picks.tap(edit self, cell: Cell, errand: Errand) -> Bool {
  if @slot_of(cell) is some(slot) {
    @slots[slot] = none
    return true
  }

  suited = steps(errand).find_where(step => step.suits(cell))
  slot = suited else (@next_empty() else return false)
  @slots[slot] = cell
  true
}

// Returns none until every time has been tapped.
pub fn Picks.trip(self) -> Trip? {
  first = Ride { on: try @slots[0], off: try @slots[1] }
  if @slots.size == 2 { return Trip { first } }
  Trip { first, second: Ride { on: try @slots[2], off: try @slots[3] } }
}
