// All that's kept between visits: the learner's progress, and the question in hand.
import json { Json }
import ./lesson { Lesson, Skill, skill_behind }
import ./progress { Progress }
import ./verdict { Verdict }

// This is all that it takes to print a question again.
pub data Setting { lesson: Lesson, wants_latest: Bool, seed: Int }

pub Setting is Json

// `is_counted` is true once the question has been answered, or its answer has been shown.
pub type Drill { pub readonly progress: Progress, pub readonly setting: Setting, is_counted: Bool }
  // The question in hand is always from a lesson that the learner is ready for.
  claim @progress.has_reached(@setting.lesson)

pub Drill is Json

pub fn Drill.new(seed: Int) -> Drill {
  Drill {
    progress: Progress(),
    setting: Setting { lesson: lesson.first, wants_latest: false, seed },
    is_counted: false,
  }
}

// Does nothing if the lesson isn't open.
pub fn Drill.begin(edit self, lesson: Lesson, seed: Int) {
  claim @setting.lesson == if old @progress.is_open(lesson) { lesson } else { old @setting.lesson }

  if not @progress.is_open(lesson) { return }

  // A lesson's first question takes any trip. The others ask for the latest, since an early bus
  // avoids most traps.
  wants_latest = @progress.right_answers(lesson) % progress.goal != 0
  @setting = Setting { lesson, wants_latest, seed }
  @is_counted = false
}

pub fn Drill.advance(edit self, seed: Int) { @begin(@progress.next_lesson(@setting.lesson), seed) }

// Returns whether the answer counted.
pub fn Drill.record(edit self, verdict: Verdict) -> Bool {
  // Only the first answer to a question counts, whether it's right or wrong.
  claim @is_counted and result == not old @is_counted
  claim if not result { @progress == old @progress }

  if @is_counted { return false }
  @is_counted = true
  match verdict {
    :accepted => @progress.record_right(@setting.lesson)
    :not_latest => {}
    :misread(faults) => {
      for skill in Skill.all {
        if faults.any(fault => skill_behind(fault.mistake) == skill) {
          @progress.record_slip(skill)
        }
      }
    }
  }

  true
}

// Asking for the answer is neither a right answer nor a slip.
pub fn Drill.give_away(edit self) { @is_counted = true }
