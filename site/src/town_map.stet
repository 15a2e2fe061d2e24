// A map of the town. The routes in the question stand out, and a checked trip is traced along them.
import ./question { Question }
import ./town { Route, Stop }

type Side = below | left | right | upper_left | upper_right

// Where a stop is drawn, and on which side of it there's room for its name.
data Spot { x: Int, y: Int, name_on: Side }

table spot(stop: Stop) -> Spot {
  :maple_court   => Spot { x: 50, y: 104, name_on: :below }
  :library       => Spot { x: 120, y: 78, name_on: :upper_left }
  :city_hall     => Spot { x: 196, y: 78, name_on: :below }
  :union_depot   => Spot { x: 272, y: 78, name_on: :upper_right }
  :va_clinic     => Spot { x: 356, y: 104, name_on: :below }
  :river_park    => Spot { x: 50, y: 226, name_on: :below }
  :market_square => Spot { x: 120, y: 200, name_on: :upper_left }
  :post_office   => Spot { x: 196, y: 200, name_on: :below }
  :job_center    => Spot { x: 272, y: 200, name_on: :upper_right }
  :college       => Spot { x: 356, y: 226, name_on: :below }
  :legion_hall   => Spot { x: 120, y: 22, name_on: :left }
  :elm_street    => Spot { x: 120, y: 146, name_on: :right }
  :food_bank     => Spot { x: 120, y: 272, name_on: :right }
  :hospital      => Spot { x: 272, y: 22, name_on: :right }
  :vet_center    => Spot { x: 272, y: 146, name_on: :right }
  :city_pool     => Spot { x: 272, y: 272, name_on: :right }
}

// Where each route's number is drawn, on the route itself.
table shield(route: Route) -> (Int, Int) {
  :crosstown => (234, 78)
  :riverside => (234, 200)
  :elm       => (120, 238)
  :hillside  => (272, 238)
}

pub view TownMap(question: Question, traveled: List<Stop>?) {
  live errand = question.errand
  live path = traveled else [@errand.from]
  live routes = question.tables.map(table => table.line.route)

  <figure class="map light" class.has-trip={traveled is not none}>
    <svg
      viewBox="0 0 404 294"
      role="img"
      aria-label="Map of {town.name}, from {@errand.from.label} {if @errand.is_homeward() { "home to" } else { "to" }} {@errand.to.label}"
    >
      <path class="river" d="M-120 230 C-60 300 -30 250 10 270 S70 300 60 350"/>
      for route in Route.all.sorted_by(route => @routes.has(route)) {
        <polyline
          class="line route-{route.name}"
          class.unused={not @routes.has(route)}
          points={points(route.stops())}
        />
      }
      <polyline class="trail" points={points(@path)}/>
      for route in Route.all { <Shield route={route} is_used={@routes.has(route)}/> }
      for stop in Stop.all {
        <StopDot
          stop={stop}
          is_served={@routes.any(route => route.stops().has(stop))}
          is_key={stop == @errand.from or stop == @errand.to or stop == @errand.change?.stop}
        />
      }
      <circle class="goal" cx={spot(@errand.to).x} cy={spot(@errand.to).y} r="4"/>
      <Rider key={@path} path={@path}/>
    </svg>
    <figcaption>
      <span class="you">"You"</span> <span class="there">
        if @errand.is_homeward() { "Home" } else { "Your appointment" }
      </span>
    </figcaption>
  </figure>
}

view Shield(route: Route, is_used: Bool) {
  live (x, y) = shield(route)

  <g class="shield route-{route.name}" class.unused={not is_used}>
    <rect x={@x - 13} y={@y - 10} width="26" height="20" rx="5"/>
    <text x={@x} y={@y + 5}>"{route.number}"</text>
  </g>
}

view StopDot(stop: Stop, is_served: Bool, is_key: Bool) {
  live at = spot(stop)

  <g
    class="stop"
    class.unused={not is_served}
    class.key={is_key}
    transform="translate({@at.x} {@at.y})"
  >
    <circle r={if is_key { 8 } else { 5 }}/>
    <text class="name-{@at.name_on.name}">{stop.label}</text>
  </g>
}

// Moves from stop to stop along the path, and stays where it ends.
view Rider(path: List<Stop>) {
  var passed = 0
  live at = spot(path[@passed])

  task travel {
    while @passed + 1 < path.size {
      await sleep(400ms)
      @passed += 1
    }
  }

  <circle class="rider" r="10" data-stop={path[@passed]} style.translate="{@at.x}px {@at.y}px"/>
}

fn points(stops: [Stop]) -> Text { stops.map(stop => "{spot(stop).x},{spot(stop).y}").join(" ") }
