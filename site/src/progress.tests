fn small(skill: Skill) -> Lesson { Lesson { skill, size: :small } }

fn full(skill: Skill) -> Lesson { Lesson { skill, size: :full } }

fn after_finishing(count: Size) -> Progress {
  var progress = Progress()
  for finished in lesson.all()[..count] {
    for _ in 0..3 { progress.record_right(finished) }
  }

  progress
}

test "right answers lead through each skill's small table and then its full one, three times each" {
  var progress = Progress(), current = lesson.first
  for skill in [Skill.reading, :direction, :day, :footnote, :transfer, :home] {
    for expected in [small(skill), full(skill)] {
      for _ in 0..3 {
        expect current == expected and not progress.has_finished_all()
        progress.record_right(current)
        current = progress.next_lesson(current)
      }
    }
  }

  expect progress.has_finished_all()
}

test "a finished small table opens its full table and the next small one, and no more" {
  progress = after_finishing(3)
  expect lesson.all().filter(it => progress.is_open(it))
    == [small(:reading), full(:reading), small(:direction), full(:direction), small(:day)]
  expect progress.next_lesson(small(:day)) == small(:day)
}

test "each slip on a full table is reviewed on its own small table before going back" {
  var progress = after_finishing(7)
  progress.record_slip(:direction)
  progress.record_slip(:day)
  expect progress.is_open(full(:reading)) and not progress.is_open(full(:footnote))

  expect progress.next_lesson(full(:footnote)) == small(:direction)
  progress.record_right(small(:direction))
  expect progress.next_lesson(small(:direction)) == small(:day)
  progress.record_right(small(:day))
  expect progress.next_lesson(small(:day)) == full(:footnote)
}

test "after the course, practice goes first to the feature with the most slips" {
  var progress = after_finishing(12)
  progress.record_slip(:footnote)
  progress.record_right(small(:footnote))
  expect progress.next_lesson(small(:footnote)) == full(:footnote)
  progress.record_right(full(:footnote))
  expect progress.next_lesson(full(:footnote)) == full(:direction)
}

test "practice after the course goes round every full table but the first, and so includes going home" {
  var progress = after_finishing(12), current = full(:home)
  for skill in [Skill.direction, :day, :footnote, :transfer, :home, :direction] {
    current = progress.next_lesson(current)
    expect current == full(skill)
    progress.record_right(current)
  }
}
