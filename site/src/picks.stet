// The times that have been tapped so far, in the order on, off, on, off.
import ./timetable { Cell }
import ./town { Stop }
import ./trip { Errand, Ride, Trip }

// One of the times that a trip needs.
pub data Step { verb: Text, stop: Stop }

pub fn steps(errand: Errand) -> List<Step> {
  start = Step { verb: "Get on", stop: errand.from }
  end = Step { verb: "Get off", stop: errand.to }
  change = errand.change else return [start, end]
  [
    start,
    Step { verb: "Get off", stop: change.stop },
    Step { verb: "Get on", stop: change.stop },
    end,
  ]
}

pub type Picks { pub readonly slots: List<Cell?> } where slots.size == 2 or slots.size == 4

pub fn Picks.new(errand: Errand) -> Picks { Picks { slots: List.filled(steps(errand).size, none) } }

pub fn Picks.of(trip: Trip) -> Picks {
  second = trip.second else return Picks { slots: [trip.first.on, trip.first.off] }
  Picks { slots: [trip.first.on, trip.first.off, second.on, second.off] }
}

pub fn Picks.next_empty(self) -> Size? { @slots.find_where(slot => slot is none) }

pub fn Picks.slot_of(self, cell: Cell) -> Size? { @slots.find_where(slot => slot == cell) }

// A second tap takes a time back. Returns false if there's no room for another time.
pub fn Picks.tap(edit self, cell: Cell) -> Bool {
  if @slot_of(cell) is some(slot) {
    @clear(slot)
  } else {
    @slots[@next_empty() else return false] = cell
  }

  true
}

pub fn Picks.clear(edit self, slot: Size) { @slots[slot] = none }

// Returns none until every time has been tapped.
pub fn Picks.trip(self) -> Trip? {
  first = Ride { on: try @slots[0], off: try @slots[1] }
  if @slots.size == 2 { return Trip { first } }
  Trip { first, second: Ride { on: try @slots[2], off: try @slots[3] } }
}
