import test_tabs { BrowserTab, css, open_tab }
import ./generator
import ./learner { is_in_sight, open_lesson, tap }
import ./lesson { Lesson }

with test_tabs

test "every table prints the headings, times and footnotes that the trip is judged by" {
  tab = open_lesson(:transfer, :full, 5)
  tables = generator.question_for(Lesson { skill: :transfer, size: :full }, false, 5).tables
  expect tables.size == 8
  var expected = List<Text>()
  for table in tables {
    expected.push("{table.service.label} {table.heading()}")
    expected.push("Note " + table.stops.map(stop => stop.label).join(" "))
    for bus in table.buses {
      letter = bus.footnote.map(note => "{note.letter} ") else ""
      expected.push(letter + bus.times.map(time => clock.text(time)).join(" "))
    }

    for note in table.buses.filter_map(bus => bus.footnote) {
      expected.push("{note.letter} {note.exception.text()}")
    }
  }

  expect tab.texts(css(".leaflet :is(caption, tr, .footnote)")) == expected
}

test "a trip can be made with the keyboard alone" {
  tab = open_tab("/")
  tab.focus(css(".time[tabindex='0']"))
  for key in ["left", "up", "down", "right", "enter", "right", "right", "enter"] { tab.press(key) }
  expect tab.texts(css(".slip b")) == ["10:46 am", "10:54 am"]
  expect tab.texts(css(".time[tabindex='0']")) == ["10:54 am"]
}

// In a narrow window, the stops' names stick to the top.
fn is_focus_under_the_stops(tab: BrowserTab) -> Bool {
  stops = tab.bounding_box(css("table:has(.time:focus) th:last-child"))
  tab.bounding_box(css(".time:focus")).y < stops.y + stops.height
}

// In a small window, the slip's buttons ride along without the rest of it.
fn top_of_slip(tab: BrowserTab) -> F64 {
  min(tab.bounding_box(css(".slip")).y, tab.bounding_box(css(".slip .buttons")).y)
}

test "going up a column in a zoomed window keeps the time out from under the stops' names" {
  set_time_limit(120s)
  tab = open_lesson(:transfer, :full, 5)
  tab.resize(640, 460)
  tab.focus(css("#time-0-7-0"))
  for _ in 0..7 {
    tab.press("up")
    expect not is_focus_under_the_stops(tab)
  }
}

// The windows are a laptop's, the same zoomed to 150%, and a small phone's.
test "wherever the keys go, the time is in the window and nothing covers it" {
  set_time_limit(120s)
  (width, height) = each((1280, 720), (853, 480), (320, 568))
  tab = open_lesson(:transfer, :full, 5)
  tab.resize(width, height)
  tab.focus(css("#time-0-0-0"))
  (down, up) = (List.filled(7, "down"), List.filled(7, "up"))
  there = down + ["tab"] + down + ["tab", "tab"]
  back = ["shift+tab", "shift+tab"] + up + ["shift+tab"] + up
  route_bar = tab.bounding_box(css(".route-bar"))
  for key in there + back {
    tab.press(key)
    time = tab.bounding_box(css(".time:focus"))
    expect time.y >= route_bar.height and not is_focus_under_the_stops(tab)
    expect time.y + time.height <= min(top_of_slip(tab), F64(height))
  }
}

test "a time that the keys reach stays clear of the slip while it says what a tap moved" {
  set_time_limit(120s)
  (width, height) = each((1280, 720), (900, 480), (580, 480), (400, 700), (320, 568))
  tab = open_lesson(:transfer, :full, 5, right_answers: 1)
  tab.resize(width, height)
  tap(tab, ["12:07 pm at Union Depot", "12:56 pm at Elm Street", "12:26 pm at VA Clinic"])
  expect tab.has_text(css(".prompt"), "12:07 pm moved to step 2")
  tab.focus(css("#time-0-0-0"))
  for _ in 0..7 {
    tab.press("down")
    time = tab.bounding_box(css(".time:focus"))
    expect time.y >= 0.0 and time.y + time.height <= top_of_slip(tab)
  }
}

test "a time that the keys reach stays clear of the longer slip for a trip home" {
  set_time_limit(120s)
  (width, height) = each((580, 480), (320, 568), (320, 740))
  tab = open_lesson(:home, :full, 5, right_answers: 1)
  tab.resize(width, height)
  tap(tab, ["1:22 pm at Post Office", "2:22 pm at Library", "1:07 pm at River Park"])
  expect tab.has_text(css(".prompt"), "1:22 pm moved to step 2")
  tab.focus(css("#time-0-0-0"))
  for key in List.filled(7, "down") + List.filled(7, "up") {
    tab.press(key)
    time = tab.bounding_box(css(".time:focus"))
    expect time.y + time.height <= top_of_slip(tab)
    expect time.y >= 0.0 and not is_focus_under_the_stops(tab)
  }
}

test "a time that the keys reach stays clear of the slip with a check-in time" {
  set_time_limit(120s)
  (width, height) = each((580, 480), (320, 568), (320, 740))
  tab = open_lesson(:transfer, :full, 5, right_answers: 1, checks_in_early: true)
  tab.resize(width, height)
  tap(tab, [
    "11:48 am at Post Office, Route 12 East",
    "11:47 am at Library, Route 7 South",
    "11:33 am at River Park",
  ])
  expect tab.has_text(css(".prompt"), "11:48 am moved to step 2")
  expect tab.texts(css(".reminder"))
    == ["Latest trip to Library for check-in by 2:15 pm on Sunday. Allow 10 minutes to change."]
  tab.focus(css("#time-0-0-0"))
  for key in List.filled(7, "down") + List.filled(7, "up") {
    tab.press(key)
    time = tab.bounding_box(css(".time:focus"))
    expect time.y + time.height <= top_of_slip(tab)
    expect time.y >= 0.0 and not is_focus_under_the_stops(tab)
  }
}

test "in a table that scrolls sideways, the keys bring each time into sight" {
  set_time_limit(120s)
  (width, height) = each((260, 493), (195, 370))
  tab = open_lesson(:home, :full, 11)
  tab.resize(width, height)
  tab.focus(css("#time-0-0-0"))
  for key in ["right", "down", "left", "up"].flat_map(it => List.filled(4, it)) {
    tab.press(key)
    (time, frame) =
      (tab.bounding_box(css(":focus")), tab.bounding_box(css(".scroller:has(:focus)")))
    expect frame.x <= time.x and time.x + time.width <= frame.x + frame.width
    expect is_in_sight(tab, css(":focus"), height)
  }
}

test "the largest question fits a phone, and its slip repeats the errand" {
  set_time_limit(120s)
  tab = open_lesson(:transfer, :full, 5, right_answers: 1)
  tab.resize(360, 740)
  expect tab.texts(css(".reminder"))
    == ["Latest trip to Elm Street by 2:00 pm on Saturday. Allow 5 minutes to change."]
  tap(tab, [
    "12:26 pm at VA Clinic",
    "12:48 pm at Library, Route 4",
    "12:48 pm at Library, Route 7",
    "12:56 pm at Elm Street",
  ])
  for width in [1160, 900, 320, 360] {
    tab.resize(width, 740)
    expect not tab.overflows_horizontally(css("html"))
      and not tab.overflows_horizontally(css(".slip ol"))
  }

  tab.click("Check my trip")
  expect tab.is_visible("Too tight a change") and not tab.overflows_horizontally(css("html"))
  tab.click("Progress")
  expect not tab.overflows_horizontally(css("html"))
}

test "a screen reader hears each time with its stop, its headings and its letter" {
  tab = open_lesson(:footnote, :small, 5)
  expect tab.is_visible("2:04 pm at Elm Street, Route 7 Northbound, Every day, note B")
  expect tab.is_visible("1:22 pm at Library, Route 7 Northbound, Every day")
}

test "only a question with two routes offers jumps, which name nothing but the routes" {
  expect open_lesson(:transfer, :full, 5).texts(css(".route-bar")) == ["Jump to Route 4 Route 7"]
  expect open_lesson(:home, :full, 0).count(css(".route-bar")) == 0
}

// Turns the wheel as far as it goes, and then presses where the button is, without scrolling to it.
fn jump_from_the_end(tab: BrowserTab, wheel: F64, route: Str, height: Int) {
  tab.scroll_by(css(".route-bar"), 0.0, wheel)
  expect not is_in_sight(tab, css(".leaflet h2", showing: route), height)
  button = tab.bounding_box("Jump to {route}")
  expect 0.0 <= button.y and button.y + button.height <= F64(height)
  tab.click("Jump to {route}")
  name = css(".leaflet h2:focus")
  expect tab.texts(name)[0].starts_with(route) and is_in_sight(tab, name, height)
  expect not tab.overflows_horizontally(css("html"))
}

test "one press reaches either route from either end of the page, before and after an answer" {
  set_time_limit(120s)
  (width, height) = each((390, 740), (1280, 800), (740, 360))
  tab = open_lesson(:home, :full, 5)
  tab.resize(width, height)
  tap(tab, [
    "1:07 pm at River Park",
    "1:16 pm at Market Square, Route 12",
    "2:09 pm at Market Square",
  ])
  jump_from_the_end(tab, 10_000.0, "Route 12", height)
  jump_from_the_end(tab, -10_000.0, "Route 7", height)
  expect tab.texts(css(".slip b")) == ["1:07 pm", "1:16 pm", "2:09 pm"]

  learner.answer(tab, ["2:22 pm at Library"])
  expect is_in_sight(tab, css("#outcome"), height)
  jump_from_the_end(tab, 10_000.0, "Route 12", height)
  jump_from_the_end(tab, -10_000.0, "Route 7", height)
  expect tab.texts(css("#outcome")) == ["You made it."]
}
