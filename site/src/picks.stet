// The times that have been tapped so far. They can be tapped in any order, since the lessons teach
// working back from the arrival.
import ./timetable { Cell }
import ./town { Stop }
import ./trip { Errand, Leg, Ride, Trip }

// One of the times that a trip needs.
pub data Step { verb: Text, stop: Stop, leg: Leg }

pub fn steps(errand: Errand) -> List<Step> {
  first = steps_of(errand.first_leg())
  if errand.second_leg() is some(leg) { first + steps_of(leg) } else { first }
}

fn steps_of(leg: Leg) -> List<Step> {
  [Step { verb: "Get on", stop: leg.from, leg }, Step { verb: "Get off", stop: leg.to, leg }]
}

// Both routes list the stop where they meet, so the route tells getting off from getting on again.
// The direction and the day aren't looked at, which leaves those for the learner to get right.
fn Step.suits(self, cell: Cell) -> Bool {
  stops = cell.line.stops()
  cell.stop == @stop and stops.has(@leg.from) and stops.has(@leg.to)
}

// There's a slot for each step.
pub type Picks { pub readonly slots: List<Cell?> } where slots.size == 2 or slots.size == 4

pub fn Picks.new(errand: Errand) -> Picks { Picks { slots: List.filled(steps(errand).size, none) } }

pub fn Picks.of(trip: Trip) -> Picks {
  second = trip.second else return Picks { slots: [trip.first.on, trip.first.off] }
  Picks { slots: [trip.first.on, trip.first.off, second.on, second.off] }
}

pub fn Picks.next_empty(self) -> Size? { @slots.find_where(slot => slot is none) }

pub fn Picks.slot_of(self, cell: Cell) -> Size? { @slots.find_where(slot => slot == cell) }

// What a tap did. The last three say what became of the time that its step held.
pub type Effect =
  | placed
  | taken_back
  | no_room
  | moved(held: Cell, to: Size)
  | dropped(held: Cell)
  | replaced(held: Cell, successor: Cell)

// A time goes to the step that it suits, or else to the first empty one, and a second tap takes it
// back. A time that's in its way, and doesn't suit that step, moves to the first empty one.
pub fn Picks.tap(edit self, cell: Cell, errand: Errand) -> Effect {
  // A tap never puts in a time that wasn't tapped, and only empties a slot that had this time.
  claim @slots.size == old @slots.size
  claim every slot in 0..@slots.size {
    (was, now) = ((old @slots)[slot], @slots[slot])
    now == was
      or now == if was == cell { none } else { some(cell) }
      or (result is :moved(held, to) and to == slot and now == held and old @slots.has(held))
  }

  claim (result is :no_room) == (@slots == old @slots)

  // A new time goes to the first step that it suits, and only a move changes another.
  claim if not old @slots.has(cell)
      and steps(errand).find_where(step => step.suits(cell)) is some(own) {
    every slot in 0..@slots.size {
      @slots[slot] == if slot == own { some(cell) } else { (old @slots)[slot] }
        or (result is :moved(_, to) and to == slot and slot != own)
    }
  }

  // While there's room, a time that fits no step is kept until the learner takes it back.
  claim every held: Cell {
    is_stray = old @slots.has(held) and not steps(errand).any(step => step.suits(held))
    if is_stray and held != cell and old @slots.has(none) { @slots.has(held) }
  }

  // Any other time that leaves its step is named, with what became of it.
  claim every slot in 0..@slots.size {
    if (old @slots)[slot] is some(held) and held != cell and @slots[slot] != held {
      if steps(errand)[slot].suits(held) {
        result == :replaced(held, cell)
      } else if (old self).next_empty() is some(empty) {
        result == :moved(held, empty) and @slots[empty] == held
      } else {
        result == :dropped(held)
      }
    }
  }

  // Nothing is moved into a step that's taken.
  claim if result is :moved(_, to) { (old self).next_empty() == to }

  if @slot_of(cell) is some(slot) {
    @slots[slot] = none
    return :taken_back
  }

  needed = steps(errand)
  slot = needed.find_where(step => step.suits(cell)) else (@next_empty() else return :no_room)
  held = replace(edit @slots[slot], cell) else return :placed
  if needed[slot].suits(held) { return :replaced(held, cell) }
  empty = @next_empty() else return :dropped(held)
  @slots[empty] = held
  :moved(held, empty)
}

// Returns none until every time has been tapped.
pub fn Picks.trip(self) -> Trip? {
  claim (result is none) == @slots.has(none)
  claim if result is some(made) {
    @slots.size == time_count(made)
      and every slot in 0..@slots.size { @slots[slot] == time_of(made, slot) }
  }

  first = Ride { on: try @slots[0], off: try @slots[1] }
  if @slots.size == 2 { return Trip { first } }
  Trip { first, second: Ride { on: try @slots[2], off: try @slots[3] } }
}

// Tapping each time of any trip that works, in any order, gives that very trip.
pub proof fn taps_give_the_trip(errand: Errand, planned: Trip, order: [Size]) {
  require planned.works(errand) and is_on_its_own_routes(planned)
  require has_no_repeats(order) and order.all(slot => slot < time_count(planned))
  require every slot in 0..time_count(planned) { order.has(slot) }

  claim after_tapping(errand, planned, order).trip() == planned

  taps_fill_their_slots(errand, planned, order)
}

proof fn taps_fill_their_slots(errand: Errand, planned: Trip, order: [Size]) {
  require planned.works(errand) and is_on_its_own_routes(planned)
  require has_no_repeats(order) and order.all(slot => slot < time_count(planned))

  spec slots = after_tapping(errand, planned, order).slots
  claim slots.size == time_count(planned)
  claim every slot in 0..slots.size {
    slots[slot] == if order.has(slot) { some(time_of(planned, slot)) } else { none }
  }

  if order.last() is some(last) {
    taps_fill_their_slots(errand, planned, order[..order.size - 1])
    finds_its_step(errand, planned, last)
  }
}

proof fn finds_its_step(errand: Errand, planned: Trip, slot: Size) {
  require planned.works(errand) and is_on_its_own_routes(planned) and slot < time_count(planned)

  claim steps(errand).find_where(step => step.suits(time_of(planned, slot))) == slot
  claim every other in 0..time_count(planned) {
    other == slot or time_of(planned, other) != time_of(planned, slot)
  }
}

// Each bus goes between two stops of its route, and the second route misses the trip's start. That
// depends on the tables, so it's tested of those that the generator prints.
fn is_on_its_own_routes(planned: Trip) -> Bool {
  is_on_its_route(planned.first)
    and (planned.second is not some(second)
      or (is_on_its_route(second) and not second.on.line.stops().has(planned.first.on.stop)))
}

fn is_on_its_route(ride: Ride) -> Bool {
  stops = ride.on.line.stops()
  ride.on.line == ride.off.line
    and ride.on.stop != ride.off.stop
    and stops.has(ride.on.stop)
    and stops.has(ride.off.stop)
}

spec fn after_tapping(errand: Errand, planned: Trip, order: [Size]) -> Picks {
  last = order.last() else return Picks(errand)
  with_tap(after_tapping(errand, planned, order[..order.size - 1]), time_of(planned, last), errand)
}

// `tap` may panic on another errand's slots, and a proof can only call what's sure to return.
fn with_tap(take picks: Picks, cell: Cell, errand: Errand) -> Picks {
  if picks.slots.size == steps(errand).size { _ = picks.tap(cell, errand) }
  picks
}

spec fn time_count(planned: Trip) -> Int {
  if planned.second is none { 2 } else { 4 }
}

spec fn time_of(planned: Trip, slot: Int) -> Cell {
  ride = if slot < 2 { planned.first } else { planned.second else planned.first }
  if slot % 2 == 0 { ride.on } else { ride.off }
}

spec fn has_no_repeats(order: [Size]) -> Bool {
  every later in 0..order.size { not order[..later].has(order[later]) }
}
