// A drill in reading bus timetables.
import icons { Icon }
import ./appointment { AppointmentCard }
import ./leaflet { Leaflets }
import ./session
import ./trip_slip { TripSlip }

view Page() {
  <header class="masthead">
    <h1><Icon name={icons.bus_front}/>"Reading the Bus Timetable"</h1>
  </header>
  <main><Practice/></main>
}

view Practice() {
  <div class="desk" key={session.setting}>
    <div class="pocket">
      <AppointmentCard errand={session.asked.errand}/>
    </div>
    <div class="papers">
      <Leaflets question={session.asked} chosen={session.chosen} on.tap={session.tap(value)}/>
    </div>
  </div>
  <TripSlip/>
}
