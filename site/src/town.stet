// Alder Falls, a made-up town. Two routes run across it and two run down it, so a route across and
// a route down share exactly one stop.
import ./clock { Day }
import ./rulebook

pub const name = "Alder Falls"

// Each stop has a reason to go there on a weekday, and another for the weekend.
pub table Stop  | label: Str      | on_weekday: Str           | on_weekend: Str {
  maple_court   | "Maple Court"   | "Housing meeting"         | "Apartment viewing"
  library       | "Library"       | "Computer class"          | "Writing group"
  city_hall     | "City Hall"     | "ID card appointment"     | "Benefits fair"
  union_depot   | "Union Depot"   | "Bus pass photo"          | "Meeting a friend's train"
  va_clinic     | "VA Clinic"     | "Checkup"                 | "Flu shot"
  river_park    | "River Park"    | "Walking group"           | "Fishing club"
  market_square | "Market Square" | "Haircut"                 | "Shift at the market"
  post_office   | "Post Office"   | "Passport appointment"    | "Stamp club"
  job_center    | "Job Center"    | "Job interview"           | "Hiring fair"
  college       | "College"       | "Meeting with an advisor" | "Welding class"
  legion_hall   | "Legion Hall"   | "Help with a claim"       | "Reunion"
  elm_street    | "Elm Street"    | "Dentist appointment"     | "Eye exam"
  food_bank     | "Food Bank"     | "Grocery pickup"          | "Volunteer shift"
  hospital      | "Hospital"      | "Hearing test"            | "Visit with a friend"
  vet_center    | "Vet Center"    | "Counseling session"      | "Peer group"
  city_pool     | "City Pool"     | "Water therapy"           | "Swim class"
}

pub fn Stop.appointment(self, day: Day) -> Str {
  if day.is_weekend() { @on_weekend } else { @on_weekday }
}

pub table Route | number: Int | title: Str  | outward: Str | back: Str {
  crosstown     | 4           | "Crosstown" | "Eastbound"  | "Westbound"
  riverside     | 12          | "Riverside" | "Eastbound"  | "Westbound"
  elm           | 7           | "Old Town"  | "Southbound" | "Northbound"
  hillside      | 21          | "Hillside"  | "Southbound" | "Northbound"
}

// The stops in the order that an outward bus reaches them.
pub table Route.stops(self) -> List<Stop> {
  :crosstown => [:maple_court, :library, :city_hall, :union_depot, :va_clinic]
  :riverside => [:river_park, :market_square, :post_office, :job_center, :college]
  :elm       => [:legion_hall, :library, :elm_street, :market_square, :food_bank]
  :hillside  => [:hospital, :union_depot, :vet_center, :job_center, :city_pool]
}

// How long an outward bus takes to reach each stop from the first.
table Route.minutes(self) -> List<Int> {
  :crosstown => [0, 7, 13, 21, 29]
  :riverside => [0, 9, 15, 22, 33]
  :elm       => [0, 6, 14, 19, 27]
  :hillside  => [0, 8, 17, 23, 31]
}

pub fn Route.label(self) -> Text { "Route {@number}" }

// The stop where riders can change between two routes, if they cross.
pub fn crossing(a: Route, b: Route) -> Stop? {
  if a == b { return none }
  a.stops().first_where(stop => b.stops().has(stop))
}

// A route in one of its two directions.
pub data Line { route: Route, is_outward: Bool }

pub fn Line.heading(self) -> Str {
  if @is_outward { @route.outward } else { @route.back }
}

pub fn Line.opposite(self) -> Line { Line { route: @route, is_outward: not @is_outward } }

pub fn Line.stops(self) -> List<Stop> {
  if @is_outward { @route.stops() } else { @route.stops().reversed() }
}

// Whether a bus on this line stops at `from`, and later at `to`.
pub fn Line.leads(self, from: Stop, to: Stop) -> Bool {
  claim result == rulebook.goes(self, from, to)

  start = @stops().find(from) else return false
  end = @stops().find(to) else return false
  start < end
}

// How long after `from` a bus reaches `to`. It's negative if the bus reaches `to` first.
pub fn Line.minutes_between(self, from: Stop, to: Stop) -> Int {
  outward = @route.minutes_to(to) - @route.minutes_to(from)
  if @is_outward { outward } else { -outward }
}

fn Route.minutes_to(self, stop: Stop) -> Int {
  @minutes()[@stops().find(stop) else panic("the stop isn't on this route")]
}
