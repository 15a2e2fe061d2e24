// All that's kept between visits: the learner's progress, the switch, and the question in hand.
import json { Json }
import ./check_in
import ./generator
import ./lesson { Lesson, Skill, skill_behind }
import ./progress { Progress }
import ./question { Question }
import ./trip { Errand, Trip }
import ./verdict { Mistake, Verdict }

// This is all that it takes to print a question again. `checks_in_early` is a copy of the drill's,
// which stops following the switch once the question is answered or shown.
pub data Setting {
  lesson: Lesson,
  wants_best: Bool,
  seed: Int,
  began_with_switch_on: Bool = false,
  checks_in_early: Bool = false,
}

// These are the names that saves have.
pub Setting is Json {
  wants_best as "wants_latest"
  began_with_switch_on as "is_planned_for_check_in"
  checks_in_early as "wants_check_in"
}

// The question as it was begun, with any use of the switch since then.
pub fn Setting.question(self) -> Question {
  spec is_home = @lesson.skill == :home
  spec as_begun =
    generator.question_for(@lesson, @wants_best, @seed, checks_in: @began_with_switch_on)

  claim result.errand.wants_best == @wants_best and (result.errand.purpose is :home(_)) == is_home

  // Using the switch changes neither the timetables nor the appointment's time.
  claim result.tables == as_begun.tables
  claim time_without_check_in(result.errand) == time_without_check_in(as_begun.errand)

  // A check-in time is 15 minutes early, and the trip that's shown as the answer makes it.
  claim if result.errand.purpose is :check_in(starts) {
    @checks_in_early
      and result.errand.deadline == starts - 15
      and result.best.arrives() <= starts - 15
  }

  // It's only left out of a question that was begun without it, and has no trip that would make it.
  claim if @checks_in_early and result.errand.purpose is :appointment {
    not @began_with_switch_on and every other: Trip {
      if other.is_among(result.cells) and other.works(result.errand) {
        other.arrives() > result.errand.deadline - 15
      }
    }
  }

  // A trip home doesn't change at all, and nor does any question while the switch is as it began.
  claim if is_home or @checks_in_early == @began_with_switch_on { result == as_begun }

  begun = generator.question_for(@lesson, @wants_best, @seed, checks_in: @began_with_switch_on)
  if @checks_in_early { check_in.add_to(begun) } else { check_in.remove_from(begun) }
}

spec fn time_without_check_in(errand: Errand) -> Int {
  if errand.purpose is :check_in(starts) { starts } else { errand.deadline }
}

// `is_counted` is true once the question has been answered, or its answer has been shown.
// `checks_in_early` is the switch on Progress.
pub type Drill {
  pub readonly progress: Progress,
  setting: Setting,
  pub readonly is_counted: Bool,
  pub readonly checks_in_early: Bool = false,
}
  // The question in hand is always from a lesson that the learner is ready for.
  claim @progress.has_reached(@setting.lesson)
  // An answer is the only thing that changes progress, so a review can't be skipped.
  claim every method except [record] { @progress == old @progress }
  // Nothing but the switch turns check-in on or off.
  claim every method except [set_check_in] { @checks_in_early == old @checks_in_early }
  // No answer counts on a full table while a skill that it uses is waiting for its review.
  claim every method {
    if not skips_a_review(old self) { not skips_a_review(self) }
  }

pub Drill is Json { is_saved = true }

pub fn Drill.new(seed: Int) -> Drill {
  claim every skill: Skill { result.progress.track(skill) == progress.Track {} }
  claim not result.is_counted and not result.checks_in_early

  Drill {
    progress: Progress(),
    setting: Setting { lesson: lesson.first, wants_best: false, seed },
    is_counted: false,
  }
}

// The question in hand. A finished lesson's review asks for the best trip, since a safe bus
// would get round the skill. That's settled here, and not in `begin`, so that it also holds for a
// review that was saved as taking any trip.
pub fn Drill.in_hand(self) -> Setting {
  claim result.lesson == @setting.lesson and result.seed == @setting.seed
  claim if not @is_counted { result.checks_in_early == @checks_in_early }

  if @is_counted { return @setting }
  lesson = @setting.lesson
  is_review = lesson.size == :small
    and @progress.has_finished(lesson)
    and @progress.track(lesson.skill).needs_review
  Setting {
    ..@setting,
    wants_best: @setting.wants_best or is_review,
    checks_in_early: @checks_in_early,
  }
}

pub fn Drill.set_check_in(edit self, is_on: Bool) {
  // This changes no count, clears no review, and doesn't let a question count again.
  claim identical(self, Drill { ..old self, checks_in_early: is_on })

  // It takes effect at once, but a question that's been answered or shown stays as it was asked.
  spec held = (old self).in_hand()
  claim @in_hand() == if @is_counted { held } else { Setting { ..held, checks_in_early: is_on } }

  @checks_in_early = is_on
}

// Does nothing if the lesson isn't open.
pub fn Drill.begin(edit self, lesson: Lesson, seed: Int) {
  claim @setting.lesson == if old @progress.is_open(lesson) { lesson } else { old @setting.lesson }
  claim identical(@progress, old @progress)

  // An answer can only count again once there's a new question.
  claim if old @progress.is_open(lesson) {
    @setting.seed == seed and not @is_counted and asks_as_it_should(self)
  } else {
    identical(self, old self)
  }

  if not @progress.is_open(lesson) { return }

  // A lesson's first question takes any trip. The others ask for the best, since a safe bus
  // avoids most traps.
  wants_best = @progress.right_answers(lesson) % progress.goal != 0
  @setting = Setting { lesson, wants_best, seed, began_with_switch_on: @checks_in_early }
  @is_counted = false
}

pub fn Drill.advance(edit self, seed: Int) {
  claim identical(@progress, old @progress)

  // There's always a next question, and its answer will count.
  claim @setting.seed == seed and not @is_counted and asks_as_it_should(self)

  // A mix-up brings back its small table, once any earlier skills have had their reviews.
  claim every skill: Skill {
    if @progress.is_due(skill) {
      @setting.lesson.size == :small
        and @progress.track(@setting.lesson.skill).needs_review
        and Int(@setting.lesson.skill) <= Int(skill)
    }
  }

  @begin(@progress.next_lesson(@setting.lesson), seed)
}

// Returns whether the answer counted.
pub fn Drill.record(edit self, verdict: Verdict) -> Bool {
  // Only the first answer to a question counts, whether it's right or wrong.
  claim @is_counted and result == not old @is_counted
  claim if not result { @progress == old @progress }
  claim @in_hand() == (old self).in_hand()

  // Only an accepted trip adds a right answer, and it adds one, to the lesson in hand.
  claim every lesson: Lesson {
    is_earned = result and verdict is :accepted and lesson == @setting.lesson
    @progress.right_answers(lesson)
      == (old @progress).right_answers(lesson) + if is_earned { 1 } else { 0 }
  }

  // Each kind of mistake adds one to its own count, however often it was made, and to no other.
  claim every skill: Skill {
    has_slipped = result and shows_mix_up(verdict, skill)
    @progress.track(skill).slips
      == (old @progress).track(skill).slips + if has_slipped { 1 } else { 0 }
  }

  // A mix-up calls for a review, which lasts until a right answer on that skill's small table.
  claim every skill: Skill {
    was_waiting = (old @progress).track(skill).needs_review
    is_reviewed = result
      and verdict is :accepted
      and @setting.lesson == Lesson { skill, size: :small }
    @progress.track(skill).needs_review
      == ((result and shows_mix_up(verdict, skill)) or (was_waiting and not is_reviewed))
  }

  // For any feature of the lesson in hand, that review is due at once.
  claim every skill: Skill {
    if result and shows_mix_up(verdict, skill) and @setting.lesson.uses(skill) {
      @progress.is_due(skill)
    }
  }

  // Whatever was saved, only a question for the best trip clears a finished skill's review.
  claim every skill: Skill {
    was = (old @progress).track(skill)
    if was.right_on_small >= 3 and was.needs_review and not @progress.track(skill).needs_review {
      verdict is :accepted and (old self).in_hand().wants_best
    }
  }

  if @is_counted { return false }
  @close_question()
  match verdict {
    :accepted => @progress.record_right(@setting.lesson)
    :not_best => {}
    :misread(faults) => {
      for skill in Skill.all {
        if faults.any(fault => skill_behind(fault.mistake) == skill) {
          @progress.record_slip(skill)
        }
      }
    }
  }

  true
}

// Asking for the answer is neither a right answer nor a slip.
pub fn Drill.give_away(edit self) {
  claim @is_counted and identical(@progress, old @progress) and @in_hand() == (old self).in_hand()

  @close_question()
}

// The question stays as it was asked, though its answer may call for a review or clear one.
fn Drill.close_question(edit self) {
  @setting = @in_hand()
  @is_counted = true
}

// The best trip is asked for in the second and third of each three, and in a finished review. A
// new question is planned for check-in just when the switch is on.
spec fn asks_as_it_should(drill: Drill) -> Bool {
  Setting { lesson, wants_best, began_with_switch_on, .. } = drill.in_hand()
  right = drill.progress.right_answers(lesson)
  is_waiting = lesson.size == :small and drill.progress.track(lesson.skill).needs_review
  wants_best == (right % 3 != 0 or (right >= 3 and is_waiting))
    and began_with_switch_on == drill.checks_in_early
}

spec fn skips_a_review(drill: Drill) -> Bool {
  not drill.is_counted and drill.setting.lesson.size == :full and any skill: Skill {
    drill.setting.lesson.uses(skill) and drill.progress.track(skill).needs_review
  }
}

// This is spelled out apart from `skill_behind`, so that a wrong row there breaks a claim.
spec fn shows_mix_up(verdict: Verdict, skill: Skill) -> Bool {
  match skill {
    :direction => reports(verdict, :wrong_direction)
    :day => reports(verdict, :wrong_day)
    :footnote => reports(verdict, :skipped_footnote)
    :transfer => reports(verdict, :tight_change)
    :home => reports(verdict, :too_soon)
    :reading => {
      reports(verdict, :wrong_route)
        or reports(verdict, :wrong_start)
        or reports(verdict, :wrong_end)
        or reports(verdict, :slipped_line)
        or reports(verdict, :late)
    }
  }
}

spec fn reports(verdict: Verdict, mistake: Mistake) -> Bool {
  verdict is :misread(faults) and faults.any(fault => fault.mistake == mistake)
}
