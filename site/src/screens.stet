// Which screen is showing, and where on it the learner is taken.

pub table Screen | title: Str {
  practice       | "Practice"
  record         | "Progress"
}

pub var current = Screen.practice

pub fn switch_to(screen: Screen) { @current = screen }

pub fn face_question() {
  @current = :practice
  Window.focus("question")
  Window.scroll_to("top")
}

pub fn face_outcome() {
  Window.focus("outcome")
  Window.scroll_to("outcome")
}
