// Draws the timetables as printed leaflets, one for each route.
import widgets/list_keys
import ./clock { Time }
import ./double_click { SteadyButton }
import ./lesson { Skill }
import ./picks { Picks }
import ./printer
import ./question { Question }
import ./timetable { Cell, Place, Table }
import ./town { Route }

pub view Leaflets(question: Question, chosen: Picks, is_locked: Bool, on.tap: Cell) {
  <div class="leaflets" class.pair={question.tables.size == 2}>
    for route in routes(question) {
      <section class="leaflet light route-{route.name}" aria-label="{route.label()} timetable">
        <Banner route={route}/>
        <div class="tables">
          for index, table in question.tables key index {
            if table.line.route != route { continue }
            <TappableTable
              tables={question.tables}
              index={index}
              chosen={chosen}
              is_locked={is_locked}
              on.tap={on.tap(value)}
            />
          }
        </div>
      </section>
    }
  </div>
}

// Each button goes to a route's name, and not to a table, so it gives away no day or direction.
pub view RouteBar(question: Question) {
  <nav class="route-bar" aria-label="Routes">
    <span aria-hidden="true">"Jump to"</span>
    for route in routes(question) {
      <button
        class="plain route-{route.name}"
        aria-label="Jump to {route.label()}"
        on.click={
          Window.focus(banner_id(route))
          Window.scroll_to(banner_id(route))
        }
      >
        {route.label()}
      </button>
    }
  </nav>
}

fn routes(question: Question) -> Set<Route> {
  Set.of(question.tables.map(table => table.line.route))
}

fn banner_id(route: Route) -> HtmlName { "route-{route.number}" }

// The Tab key stops once in each table, and the arrow keys move among its times.
view TappableTable(tables: List<Table>, index: Size, chosen: Picks, is_locked: Bool, on.tap: Cell) {
  var cursor = Place { table: index, row: 0, column: 0 }
  live rows = List.filled_by(tables[index].buses.size, row => row)

  <Timetable tables={tables} index={index} rows={@rows}>
    view time(cell) {
      slot = chosen.slot_of(cell)
      <SteadyButton
        id={id_of(cell.place)}
        class="plain time"
        aria-label={cell.label()}
        aria-pressed={slot is not none}
        data-step={slot.map(it => it + 1)}
        disabled={is_locked}
        tabindex={if cell.place == @cursor { 0 } else { -1 }}
        on.focus={@cursor = cell.place}
        on.keydown={
          next = place_after(event.key, cell.place, tables[index]) else return
          event.prevent_default()
          Window.focus(id_of(next))
        }
        on.press={on.tap(cell)}
      >
        <Digits time={cell.time}/>
      </SteadyButton>
    }
  </Timetable>
}

fn place_after(key: Str, from: Place, table: Table) -> Place? {
  if list_keys.move_for(key, :row) is some(move) {
    column = try list_keys.item_after(move, from.column, table.stops.size, :stop, _ => true)
    return Place { ..from, column }
  }

  move = try list_keys.move_for(key, :column)
  Place {
    ..from,
    row: try list_keys.item_after(move, from.row, table.buses.size, :stop, _ => true),
  }
}

fn id_of(place: Place) -> HtmlName { "time-{place.table}-{place.row}-{place.column}" }

// Just the lines that some times are on, as if cut out of the leaflet. The style sheet rings the
// times, and whichever heading or footnote `skill` is about.
pub view Clippings(question: Question, ringed: List<Cell>, skill: Skill) {
  for index in Set.of(ringed.map(cell => cell.place.table)) {
    rows = ringed.filter(cell => cell.place.table == index).map(cell => cell.place.row).sorted()
    route = question.tables[index].line.route
    <div class="clipping light route-{route.name} about-{skill.name}">
      <b class="clipped-from">{route.label()}</b>
      <Timetable tables={question.tables} index={index} rows={Set.of(rows).keys()}>
        view time(cell) {
          <span class="time" class.ringed={ringed.has(cell)}><Digits time={cell.time}/></span>
        }
      </Timetable>
    </div>
  }
}

view Banner(route: Route) {
  <header>
    <h2 id={banner_id(route)} tabindex="-1">
      <span class="route-number"><small>"Route "</small>"{route.number}"</span>" {route.title}"
    </h2>
    <p>"{town.name} Transit"</p>
  </header>
}

view Timetable(tables: List<Table>, index: Size, rows: List<Int>, time: view(Cell)) {
  live table = tables[index]
  live footnotes = rows.filter_map(row => @table.buses[row].footnote)

  <div
    class="timetable"
    class.full={@table.stops.size > printer.small_table_stops}
    class.lettered={not @footnotes.is_empty()}
  >
    <p class="more-stops" aria-hidden="true">"← Scroll sideways →"</p>
    <div class="scroller">
      <table>
        <caption>
          <b class="days">{@table.service.label}</b>
          <span class="heading">{@table.heading()}</span>
        </caption>
        <thead>
          <tr>
            if not @footnotes.is_empty() { <th scope="col" class="letter">"Note"</th> }
            for stop in @table.stops { <th scope="col">{stop.label}</th> }
          </tr>
        </thead>
        <tbody>
          for row in rows {
            <tr>
              if not @footnotes.is_empty() {
                <td class="letter">{@table.buses[row].footnote?.letter else ""}</td>
              }
              for column in 0..@table.stops.size {
                <td>time(timetable.cell_at(tables, Place { table: index, row, column }))</td>
              }
            </tr>
          }
        </tbody>
      </table>
    </div>
    for note in @footnotes key note.letter {
      <p class="footnote"><b>{note.letter}</b>" {note.exception.text()}"</p>
    }
  </div>
}

view Digits(time: Time) {
  {clock.digits(time)}
  <small>" {clock.half_of_day(time)}"</small>
}
