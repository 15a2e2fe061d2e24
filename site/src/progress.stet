// How far a learner has come in each skill, and which lessons that opens.
import json { Json }
import ./lesson { Lesson, Skill }

// The number of right answers that finish a lesson. They needn't be in a row.
pub const goal = 3

type Count = Int where it >= 0

// `needs_review` is set by a slip, and cleared by a right answer on the skill's small table.
pub data Track {
  right_on_small: Count = 0,
  right_on_full: Count = 0,
  slips: Count = 0,
  needs_review: Bool = false,
}

pub Track is Json

pub type Progress { tracks: List<Track> } where tracks.size == Skill.all.size
  // Nobody has begun a skill while an earlier one is still unfamiliar.
  claim every later in 0..@tracks.size {
    every earlier in 0..later {
      @tracks[later].right_on_small == 0 or @tracks[earlier].right_on_small >= goal
    }
  }

pub Progress is Json {
  version = 2
  fn upgrade(take old: ProgressV1) -> Progress { with_getting_home(old) }
}

// This is what was saved before Getting home was taught. Its skills were begun in order too.
type ProgressV1 { tracks: List<Track> }
  where tracks.size == 5
    and [1, 2, 3, 4].all(
      it => tracks[it].right_on_small == 0 or tracks[it - 1].right_on_small >= goal
    )

pub ProgressV1 is Json

fn with_getting_home(saved: ProgressV1) -> Progress {
  // Every count and every waiting review stays with its skill, and the new skill starts at zero.
  claim every index, skill in [Skill.reading, :direction, :day, :footnote, :transfer] {
    result.track(skill) == saved.tracks[index]
  }

  claim result.track(:home) == Track {}

  Progress { tracks: saved.tracks + [Track {}] }
}

pub fn Progress.new() -> Progress { Progress { tracks: List.filled(Skill.all.size, Track {}) } }

pub fn Progress.track(self, skill: Skill) -> Track { @tracks[Int(skill)] }

pub fn Progress.right_answers(self, lesson: Lesson) -> Int {
  track = @track(lesson.skill)
  if lesson.size == :small { track.right_on_small } else { track.right_on_full }
}

pub fn Progress.has_finished(self, lesson: Lesson) -> Bool {
  // The README's number is written out, so that the rules about lessons don't rest on `goal`.
  claim result == (@right_answers(lesson) >= 3)

  @right_answers(lesson) >= goal
}

pub fn Progress.has_finished_all(self) -> Bool { lesson.all().all(it => @has_finished(it)) }

pub fn Progress.is_familiar(self, skill: Skill) -> Bool {
  claim result == @has_finished(Lesson { skill, size: :small })

  @track(skill).right_on_small >= goal
}

pub fn Progress.has_reached(self, lesson: Lesson) -> Bool {
  // Only one unfamiliar feature is introduced at a time.
  claim if result {
    Skill.all.count(skill => lesson.uses(skill) and not @is_familiar(skill)) <= 1
  }

  // Each feature is practiced on a small table before it appears in a full one.
  claim if result and lesson.size == :full {
    every skill: Skill {
      if lesson.uses(skill) { @has_finished(Lesson { skill, size: :small }) }
    }
  }

  // Finishing a small lesson is enough to reach every lesson up to the next small one.
  claim every skill: Skill {
    is_next_small = lesson.size == :small and Int(lesson.skill) == Int(skill) + 1
    if @is_familiar(skill) and (Int(lesson.skill) <= Int(skill) or is_next_small) { result }
  }

  Skill.all.all(skill => Int(skill) >= Int(lesson.skill) or @is_familiar(skill))
    and (lesson.size == :small or @is_familiar(lesson.skill))
}

// After a slip, the full tables that use that skill wait until its small table has been done again.
pub fn Progress.is_open(self, lesson: Lesson) -> Bool {
  spec is_waiting = lesson.size == :full
    and any skill: Skill { lesson.uses(skill) and @track(skill).needs_review }
  claim result == (@has_reached(lesson) and not is_waiting)

  @has_reached(lesson)
    and (lesson.size == :small
      or not Skill.all.any(it => lesson.uses(it) and @track(it).needs_review))
}

// A review comes first, then the lesson in hand, and then the first one that isn't finished.
pub fn Progress.next_lesson(self, current: Lesson) -> Lesson {
  claim @is_open(result)

  // While any review is due, the next lesson is the small table of the earliest such skill.
  claim every skill: Skill {
    if @is_due(skill) {
      result.size == :small and @is_due(result.skill) and Int(result.skill) <= Int(skill)
    }
  }

  // Nobody is kept going over finished lessons while there's more to learn.
  spec has_no_review = every skill: Skill { not @track(skill).needs_review }
  spec has_more_to_learn = any other: Lesson { not @has_finished(other) }
  claim if has_no_review and has_more_to_learn { not @has_finished(result) }

  for skill in Skill.all {
    review = Lesson { skill, size: :small }
    if @track(skill).needs_review and @is_open(review) { return review }
  }

  if @is_open(current) and not @has_finished(current) { return current }
  open = lesson.all().filter(it => @is_open(it))
  open.first_where(it => not @has_finished(it)) else @least_secure(open)
}

pub spec fn Progress.is_due(self, skill: Skill) -> Bool {
  @track(skill).needs_review and @has_reached(Lesson { skill, size: :small })
}

// Once the course is over, practice goes to the feature with the fewest right answers to show for
// its slips.
fn Progress.least_secure(self, lessons: [Lesson]) -> Lesson {
  lessons
      .filter(it => it.size == :full and it.skill != :reading)
      .min_by(it => @right_answers(it) - @track(it.skill).slips)
    else lesson.first
}

pub fn Progress.record_right(edit self, lesson: Lesson) {
  proved require @has_reached(lesson)

  claim every other: Lesson {
    @right_answers(other) == (old self).right_answers(other) + if other == lesson { 1 } else { 0 }
  }

  claim every skill: Skill { @track(skill).slips == (old self).track(skill).slips }

  // Only a skill's own small table clears its review.
  claim every skill: Skill {
    @track(skill).needs_review
      == ((old self).track(skill).needs_review and lesson != Lesson { skill, size: :small })
  }

  edit track = @tracks[Int(lesson.skill)]
  if lesson.size == :small {
    track.right_on_small += 1
    track.needs_review = false
  } else {
    track.right_on_full += 1
  }
}

pub fn Progress.record_slip(edit self, skill: Skill) {
  // Each kind of slip is tracked separately.
  claim @track(skill).slips == (old self).track(skill).slips + 1 and @track(skill).needs_review
  claim every other: Skill { other == skill or @track(other) == (old self).track(other) }

  // A slip never takes away a right answer.
  claim every lesson: Lesson { @right_answers(lesson) == (old self).right_answers(lesson) }

  @tracks[Int(skill)].slips += 1
  @tracks[Int(skill)].needs_review = true
}
