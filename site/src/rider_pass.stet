// What a learner earns by finishing every lesson.
import icons { Icon }
import ./lesson { Skill }
import ./town

pub view RiderPass() {
  <aside class="pass" aria-label="Rider's pass">
    <Icon name={icons.bus_front} class="emblem"/>
    <div>
      <p class="issuer">"{town.name} Transit"</p>
      <h2>"Ready to ride"</h2>
      <p>
        "You've finished every lesson. Next, try a real timetable for your own town. You can keep practicing here for as long as you like."
      </p>
      <ul>
        for skill in Skill.all { <li><Icon name={icons.check}/>{skill.title}</li> }
      </ul>
    </div>
  </aside>
}
