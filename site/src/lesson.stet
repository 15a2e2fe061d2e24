// The skills that are taught, and the lessons that teach them.
import json { Json }
import ./verdict { Mistake }

// These are taught in this order. Each one after `reading` is a feature that a question may have.
pub table Skill | title: Str        | slip: Str {
  reading       | "Lines and times" | "Wrong line, stop or time"
  direction     | "Direction"       | "Wrong direction"
  day           | "Days"            | "Wrong day"
  footnote      | "Footnotes"       | "Skipped footnote"
  transfer      | "Transfers"       | "Too tight a change"
  home          | "Getting home"    | "Left too soon"
}

pub Skill is Json

pub table skill_behind(mistake: Mistake) -> Skill {
  :wrong_direction  => :direction
  :wrong_day        => :day
  :skipped_footnote => :footnote
  :tight_change     => :transfer
  :too_soon         => :home
  :wrong_route or :wrong_start or :wrong_end or :slipped_line or :late => :reading
}

pub type TableSize = small | full
pub TableSize is Json

pub data Lesson { skill: Skill, size: TableSize }
pub Lesson is Json

pub const first = Lesson { skill: :reading, size: :small }

pub fn all() -> List<Lesson> {
  Skill.all.flat_map(skill => [Lesson { skill, size: :small }, Lesson { skill, size: :full }])
}

// A small table has its lesson's feature and no other. A full one has the earlier features too.
pub fn Lesson.uses(self, skill: Skill) -> Bool {
  // The other claims about lessons rest on this function, so here's each lesson written out.
  claim result == match (@skill, @size) {
    (:reading, _) => skill is :reading
    (:direction, _) => skill is :reading | :direction
    (:day, :small) => skill is :reading | :day
    (:day, :full) => skill is :reading | :direction | :day
    (:footnote, :small) => skill is :reading | :footnote
    (:footnote, :full) => skill is not :transfer | :home
    (:transfer, :small) => skill is :reading | :transfer
    (:transfer, :full) => skill is not :home
    (:home, :small) => skill is :reading | :home
    (:home, :full) => true
  }

  skill == :reading or skill == @skill or (@size == :full and Int(skill) < Int(@skill))
}

pub fn Lesson.title(self) -> Text { "{@skill.title}, {@size.name} table" }
