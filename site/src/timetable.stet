// A printed timetable: each column is a stop, and each row is one bus.
import ./clock { Day, Time }
import ./town { Line, Stop }

// The days that a table is for.
pub table Service | label: Str {
  every_day       | "Every day"
  weekdays        | "Monday to Friday"
  weekends        | "Saturday and Sunday"
  except_sundays  | "Monday to Saturday"
  sundays         | "Sunday only"
}

pub table Service.covers(self, day: Day) -> Bool {
  :every_day      | _                    => true
  :weekdays       | :saturday or :sunday => false
  :weekdays       | _                    => true
  :weekends       | :saturday or :sunday => true
  :except_sundays | :sunday              => false
  :except_sundays | _                    => true
  :sundays        | :sunday              => true
  _               | _                    => false
}

// How one bus differs from the others in its table.
pub type Exception = only_on(Day) | not_on(Day) | no_pickup(Stop) | no_dropoff(Stop)

pub data Footnote { letter: Text, exception: Exception }

pub fn Exception.rules_out(self, day: Day, from: Stop, to: Stop) -> Bool {
  match self {
    :only_on(only) => day != only
    :not_on(day_off) => day == day_off
    :no_pickup(stop) => from == stop
    :no_dropoff(stop) => to == stop
  }
}

pub fn Exception.is_day_off(self, day: Day) -> Bool {
  self == :not_on(day) or (self is :only_on(only) and only != day)
}

pub fn Exception.text(self) -> Text {
  match self {
    :only_on(day) => "Runs on {day.label}s only."
    :not_on(day) => "Does not run on {day.label}s."
    :no_pickup(stop) => "Does not pick up at {stop.label}."
    :no_dropoff(stop) => "Does not drop off at {stop.label}."
  }
}

// `times` has one time for each of the table's stops.
pub data Bus { times: List<Time>, footnote: Footnote? = none }

pub data Table { line: Line, service: Service, stops: List<Stop>, buses: List<Bus> }

pub fn Table.last_stop(self) -> Stop { @stops[@stops.size - 1] }

pub fn Table.heading(self) -> Text { "{@line.heading()} to {@last_stop().label}" }

// Where a time is printed. `table` counts from the first of a question's tables.
pub data Place { table: Size, row: Size, column: Size }

// One printed time, with all that its headings and its footnote say about it.
pub data Cell {
  place: Place,
  line: Line,
  service: Service,
  footnote: Footnote?,
  stop: Stop,
  time: Time,
}

pub fn Cell.is_in_row_of(self, other: Cell) -> Bool {
  @place.table == other.place.table and @place.row == other.place.row
}

// What a screen reader says, since it can't glance at the headings.
pub fn Cell.label(self) -> Text {
  note = @footnote.map(it => ", note {it.letter}") else ""
  "{clock.text(@time)} at {@stop.label}, {@line.route.label()} {@line.heading()}, {@service.label}{note}"
}

pub fn cell_at(tables: [Table], place: Place) -> Cell {
  claim result.place == place and is_printed_in(result, tables)

  table = tables[place.table]
  bus = table.buses[place.row]
  Cell {
    place,
    line: table.line,
    service: table.service,
    footnote: bus.footnote,
    stop: table.stops[place.column],
    time: bus.times[place.column],
  }
}

// Every time that's printed in the tables.
pub fn cells(tables: [Table]) -> List<Cell> {
  claim every cell: Cell { result.has(cell) == is_printed_in(cell, tables) }

  var found = List<Cell>()
  for index, table in tables {
    for row in 0..table.buses.size {
      for column in 0..table.stops.size {
        invariant has_all_before(found, tables, index, row, column)

        found.push(cell_at(tables, Place { table: index, row, column }))
      }
    }
  }

  found
}

// Whether the tables have this time at this place, under these headings and with this footnote.
spec fn is_printed_in(cell: Cell, tables: [Table]) -> Bool {
  table = tables.get(cell.place.table) else return false
  bus = table.buses.get(cell.place.row) else return false
  cell.line == table.line
    and cell.service == table.service
    and cell.footnote == bus.footnote
    and table.stops.get(cell.place.column) == cell.stop
    and bus.times.get(cell.place.column) == cell.time
}

// Whether `found` has just the printed times that come before this place.
spec fn has_all_before(found: [Cell], tables: [Table], index: Int, row: Int, column: Int) -> Bool {
  every cell: Cell {
    at = cell.place
    is_before = at.table < index
      or (at.table == index and (at.row < row or (at.row == row and at.column < column)))
    found.has(cell) == (is_before and is_printed_in(cell, tables))
  }
}

test "each heading covers the days that it names" {
  expect Service.all.map(service => Day.all.filter(day => service.covers(day))) == [
    [:monday, :tuesday, :wednesday, :thursday, :friday, :saturday, :sunday],
    [:monday, :tuesday, :wednesday, :thursday, :friday],
    [:saturday, :sunday],
    [:monday, :tuesday, :wednesday, :thursday, :friday, :saturday],
    [:sunday],
  ]
}
