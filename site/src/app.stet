// A drill in reading bus timetables.
import icons { Icon }
import site
import widgets/dialog
import widgets/tabs
import ./appointment { AppointmentCard }
import ./attempt
import ./course_line { CourseLine }
import ./drill
import ./leaflet { Leaflets, RouteBar }
import ./lesson_card { LessonCard }
import ./outcome { Outcome }
import ./record { Record }
import ./saving
import ./screens { Screen }
import ./session
import ./town_map { TownMap }
import ./trip_slip { TripSlip }
import ./verdict
import ./voice { BrowserVoice, Voice }

with Voice = BrowserVoice {}

// The built site works from any folder.
const config = site.Config { base: "./" }

// Progress is only erased once the learner has said yes.
claim before session.start_over() { dialog.confirm returned true }
claim never uses drill.Drill.new except [session.start_over, saving.slot]

// Nothing else writes over what's saved.
claim never uses Storage.set except [
  session.check_trip,
  session.show_answer,
  session.next_question,
  session.practice,
  session.set_check_in,
  session.start_over,
]

// The only verdicts that are counted are the judge's.
claim before drill.Drill.record(_, counted) { verdict.judge returned counted }

view Page() {
  <header id="top" class="masthead">
    <h1><Icon name={icons.bus_front}/>"Reading the Bus Timetable"</h1>
    <CourseLine progress={session.progress} current={session.setting.lesson.skill}/>
    <tabs.Tabs
      id="screens"
      aria-label="Screens"
      items={Screen.all}
      selected={screens.current}
      on.select={screens.switch_to(value)}
    >
      view label(screen) { {screen.title} }
    </tabs.Tabs>
  </header>
  <main>
    if saving.is_course_lost { <LostCourse/> }
    <tabs.Panel id="screens" class="screen">
      match screens.current {
        :practice => <Practice/>
        :record => <Record/>
      }
    </tabs.Panel>
  </main>
}

view LostCourse() {
  task come_into_sight { Window.scroll_to("top") }

  <p class="alert warning" role="alert">
    "Your saved progress couldn't be read, so the course has started again."
  </p>
}

view Practice() {
  live is_choosing = attempt.stage is :choosing

  <div class="desk" key={session.setting}>
    <div class="pocket">
      <AppointmentCard errand={session.asked.errand}/>
      <TownMap question={session.asked} traveled={attempt.told?.path}/>
    </div>
    <div class="papers">
      if session.asked.errand.change is not none { <RouteBar question={session.asked}/> }
      if @is_choosing {
        <LessonCard
          lesson={session.setting.lesson}
          progress={session.progress}
          wants_best={session.setting.wants_best}
        />
      }
      <Outcome/>
      <Leaflets
        question={session.asked}
        chosen={attempt.chosen}
        is_locked={not @is_choosing}
        on.tap={attempt.tap(value)}
      />
    </div>
  </div>
  if @is_choosing { <TripSlip/> }
}
