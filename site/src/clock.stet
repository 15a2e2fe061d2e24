// Days of the week and times of day. No bus in this town runs past midnight.

// Minutes after midnight.
pub type Time = Int where 0 <= it < 24 * 60

pub const last_minute: Time = at(23, 59)

// The hours are those of a 24-hour clock.
pub fn at(hour: Int, minute: Int) -> Time { 60 * hour + minute }

pub table Day | label: Str {
  monday      | "Monday"
  tuesday     | "Tuesday"
  wednesday   | "Wednesday"
  thursday    | "Thursday"
  friday      | "Friday"
  saturday    | "Saturday"
  sunday      | "Sunday"
}

pub fn Day.is_weekend(self) -> Bool { self is :saturday | :sunday }

pub fn digits(time: Time) -> Text {
  hour = time / 60 % 12
  "{if hour == 0 { 12 } else { hour }}:{(time % 60).zero_pad(2)}"
}

pub fn half_of_day(time: Time) -> Str {
  if time < 12 * 60 { "am" } else { "pm" }
}

pub fn text(time: Time) -> Text { "{digits(time)} {half_of_day(time)}" }

// A length of time in words, such as "1 hour 5 minutes".
pub fn span(minutes: Int) -> Text {
  require minutes >= 0

  hours = (minutes / 60).with_noun("hour", "hours")
  rest = (minutes % 60).with_noun("minute", "minutes")
  if minutes < 60 { rest } else if minutes % 60 == 0 { hours } else { "{hours} {rest}" }
}

expect [0, 545, 719, 720, 785].map(time => text(time))
  == ["12:00 am", "9:05 am", "11:59 am", "12:00 pm", "1:05 pm"]

expect [1, 59, 60, 125].map(span) == ["1 minute", "59 minutes", "1 hour", "2 hours 5 minutes"]
