// Draws the timetables as printed leaflets, one for each route.
import ./clock
import ./picks { Picks }
import ./question { Question }
import ./timetable { Cell, Place, Table }
import ./town { Route }

pub view Leaflets(question: Question, chosen: Picks, on.tap: Cell) {
  for route in Set.of(question.tables.map(table => table.line.route)) {
    <section class="leaflet light route-{route.name}" aria-label="{route.label()} timetable">
      <Banner route={route}/>
      <div class="tables">
        for index, table in question.tables key index {
          if table.line.route == route {
            <Timetable
              tables={question.tables}
              index={index}
              chosen={chosen}
              on.tap={on.tap(value)}
            />
          }
        }
      </div>
    </section>
  }
}

view Banner(route: Route) {
  <header>
    <h2>
      <span class="route-number"><small>"Route "</small>"{route.number}"</span>" {route.title}"
    </h2>
    <p>"{town.name} Transit"</p>
  </header>
}

view Timetable(tables: List<Table>, index: Size, chosen: Picks, on.tap: Cell) {
  live table = tables[index]
  live footnotes = @table.buses.filter_map(bus => bus.footnote)

  <div class="timetable">
    <table>
      <caption>
        <b class="days">{@table.service.label}</b>
        <span class="heading">{@table.heading()}</span>
      </caption>
      <thead>
        <tr>
          if not @footnotes.is_empty() { <th scope="col" class="letter">"Note"</th> }
          for stop in @table.stops { <th scope="col">{stop.label}</th> }
        </tr>
      </thead>
      <tbody>
        for row, bus in @table.buses key row {
          <tr>
            if not @footnotes.is_empty() { <td class="letter">{bus.footnote?.letter else ""}</td> }
            for column in 0..@table.stops.size {
              cell = timetable.cell_at(tables, Place { table: index, row, column })
              <td><TimeButton cell={cell} slot={chosen.slot_of(cell)} on.tap={on.tap(cell)}/></td>
            }
          </tr>
        }
      </tbody>
    </table>
    for note in @footnotes key note.letter {
      <p class="footnote"><b>{note.letter}</b>" {note.exception.text()}"</p>
    }
  </div>
}

// A double click or an unsteady finger counts as one tap, or it would take the time straight back.
view TimeButton(cell: Cell, slot: Size?, on.tap) {
  <button
    class="plain time"
    aria-label={cell.label()}
    aria-pressed={slot is not none}
    data-step={slot.map(it => it + 1)}
    on.click={if event.click_count < 2 { on.tap() }}
  >
    {clock.digits(cell.time)}<small>" {clock.half_of_day(cell.time)}"</small>
  </button>
}
