// A drill in reading bus timetables.
import icons { Icon }
import ./appointment { AppointmentCard }
import ./course_line { CourseLine }
import ./leaflet { Leaflets }
import ./lesson_card { LessonCard }
import ./outcome { Outcome }
import ./session
import ./town_map { TownMap }
import ./trip_slip { TripSlip }

view Page() {
  <header id="top" class="masthead">
    <h1><Icon name={icons.bus_front}/>"Reading the Bus Timetable"</h1>
    <CourseLine progress={session.progress} current={session.setting.lesson.skill}/>
  </header>
  <main><Practice/></main>
}

view Practice() {
  live is_choosing = session.stage is :choosing

  <div class="desk" key={session.setting}>
    <div class="pocket">
      <AppointmentCard errand={session.asked.errand}/>
      <TownMap question={session.asked} traveled={session.told?.path}/>
    </div>
    <div class="papers">
      if @is_choosing {
        <LessonCard
          lesson={session.setting.lesson}
          progress={session.progress}
          wants_latest={session.setting.wants_latest}
        />
      }
      <Outcome/>
      <Leaflets
        question={session.asked}
        chosen={session.chosen}
        is_locked={not @is_choosing}
        on.tap={session.tap(value)}
      />
    </div>
  </div>
  if @is_choosing { <TripSlip/> }
}
