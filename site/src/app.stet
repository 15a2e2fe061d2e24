// A drill in reading bus timetables.
import icons { Icon }
import ./appointment { AppointmentCard }
import ./leaflet { Leaflets }
import ./outcome { Outcome }
import ./session
import ./town_map { TownMap }
import ./trip_slip { TripSlip }

view Page() {
  <header id="top" class="masthead">
    <h1><Icon name={icons.bus_front}/>"Reading the Bus Timetable"</h1>
  </header>
  <main><Practice/></main>
}

view Practice() {
  live is_choosing = session.stage is :choosing

  <div class="desk" key={session.setting}>
    <div class="pocket">
      <AppointmentCard errand={session.asked.errand}/>
      <TownMap question={session.asked} traveled={session.told?.path}/>
    </div>
    <div class="papers">
      <Outcome/>
      <Leaflets
        question={session.asked}
        chosen={session.chosen}
        is_locked={not @is_choosing}
        on.tap={session.tap(value)}
      />
    </div>
  </div>
  if @is_choosing { <TripSlip/> }
}
