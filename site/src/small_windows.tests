// In a small or zoomed window, everything fits, and the bars along the edges hide nothing that's
// needed. Enlarged text is left to test/large_text.py.
import test_tabs { BrowserTab, css }
import ./learner { answer, is_in_sight, open_lesson, tap }

with test_tabs

test "the largest question fits a phone, and its slip repeats the errand" {
  set_time_limit(120s)
  tab = open_lesson(:transfer, :full, 5, right_answers: 1)
  tab.resize(360, 740)
  expect tab.texts(css(".reminder"))
    == ["Latest trip to Elm Street by 2:00 pm on Saturday. Allow 5 minutes to change."]
  tap(tab, [
    "12:26 pm at VA Clinic",
    "12:48 pm at Library, Route 4",
    "12:48 pm at Library, Route 7",
    "12:56 pm at Elm Street",
  ])
  for width in [1160, 900, 320, 360] {
    tab.resize(width, 740)
    expect not tab.overflows_horizontally(css("html"))
      and not tab.overflows_horizontally(css(".slip ol"))
  }

  tab.click("Check my trip")
  expect tab.is_visible("Too tight a change") and not tab.overflows_horizontally(css("html"))
  tab.click("Progress")
  expect not tab.overflows_horizontally(css("html"))
}

const second_bus: List<Text> = [
  "11:03 am at Union Depot, Route 21 Southbound, Monday",
  "11:18 am at Job Center",
]

// A phone's 390 by 740 window, zoomed to 150% and to 200%. The trip is from City Hall to the Job
// Center on Friday, for a rider who's ready at 10:05 am.
fn open_zoomed() -> (BrowserTab, F64) {
  (width, height) = each((260, 493), (195, 370))
  tab = open_lesson(:home, :full, 11)
  tab.resize(width, height)
  (tab, F64(width))
}

fn expect_to_fit(tab: BrowserTab, button: Str, width: F64) {
  box = tab.bounding_box(button)
  expect 0.0 <= box.x and box.x + box.width <= width
}

test "zoomed in, each time and stop has room in its column, and the trip can be made" {
  set_time_limit(120s)
  (tab, width) = open_zoomed()
  lines = tab.texts(css(".leaflet tr"))
  expect lines[0] == "Note Maple Court Library City Hall Union Depot VA Clinic"
  expect lines[3] == "B 10:31 am 10:38 am 10:44 am 10:52 am 11:00 am"
  expect not tab.overflows_horizontally(css("html, th, .time"))

  tap(tab, ["10:44 am at City Hall", "10:52 am at Union Depot, Route 4"] + second_bus)
  expect_to_fit(tab, "Check my trip", width)
  tab.click("Check my trip")
  expect tab.texts(css("#outcome")) == ["You made it."]
}

test "zoomed in, a cut-out line has room too, and neither screen scrolls sideways" {
  set_time_limit(120s)
  (tab, width) = open_zoomed()
  answer(tab, ["10:04 am at City Hall", "10:12 am at Union Depot, Route 4"] + second_bus)
  expect tab.texts(css(".finding h3, .clipping tbody tr, .ringed"))
    == ["Left too soon", "9:51 am 9:58 am 10:04 am 10:12 am 10:20 am", "10:04 am"]
  expect not tab.overflows_horizontally(css("html, th, .time"))
  for button in ["Try this one again", "Show me how", "Next question"] {
    expect_to_fit(tab, button, width)
  }

  tab.click("Progress")
  expect not tab.overflows_horizontally(css("html"))
}

test "the buttons of a long result are in sight without scrolling, and hide none of its end" {
  set_time_limit(120s)
  (width, height) = each((390, 740), (1280, 800), (320, 568), (740, 360))
  tab = open_lesson(:home, :full, 5)
  tab.resize(width, height)
  answer(tab, [
    "12:29 pm at River Park",
    "12:38 pm at Market Square, Route 12",
    "2:54 pm at Market Square, Route 7 Northbound, Saturday",
    "3:07 pm at Library, Route 7 Northbound, Saturday",
  ])
  expect tab.texts(css(".finding h3")) == ["Left too soon", "Wrong day", "Too late"]
  for target in [css("#outcome"), "Try this one again", "Show me how", "Next question"] {
    expect is_in_sight(tab, target, height)
  }

  expect not tab.overflows_horizontally(css("html"))

  (last, buttons) = (css(".finding:last-child .ringed"), css(".outcome footer"))
  expect not is_in_sight(tab, last, height)
  tab.scroll_by(css(".route-bar"), 0.0, tab.bounding_box(last).y - F64(height) / 2.0)
  expect is_in_sight(tab, last, height) and is_in_sight(tab, "Try this one again", height)
  expect not tab.bounding_box(last).overlaps(tab.bounding_box(buttons))

  tab.click("Show me how")
  expect is_in_sight(tab, "Try it myself", height)
}

// In a narrow window, the stops' names stick to the top.
fn is_focus_under_the_stops(tab: BrowserTab) -> Bool {
  stops = tab.bounding_box(css("table:has(.time:focus) th:last-child"))
  tab.bounding_box(css(".time:focus")).y < stops.y + stops.height
}

// In a small window, the slip's buttons ride along without the rest of it.
fn top_of_slip(tab: BrowserTab) -> F64 {
  min(tab.bounding_box(css(".slip")).y, tab.bounding_box(css(".slip .buttons")).y)
}

test "going up a column in a zoomed window keeps the time out from under the stops' names" {
  set_time_limit(120s)
  tab = open_lesson(:transfer, :full, 5)
  tab.resize(640, 460)
  tab.focus(css("#time-0-7-0"))
  for _ in 0..7 {
    tab.press("up")
    expect not is_focus_under_the_stops(tab)
  }
}

// The windows are a laptop's, the same zoomed to 150%, and a small phone's.
test "wherever the keys go, the time is in the window and nothing covers it" {
  set_time_limit(120s)
  (width, height) = each((1280, 720), (853, 480), (320, 568))
  tab = open_lesson(:transfer, :full, 5)
  tab.resize(width, height)
  tab.focus(css("#time-0-0-0"))
  (down, up) = (List.filled(7, "down"), List.filled(7, "up"))
  there = down + ["tab"] + down + ["tab", "tab"]
  back = ["shift+tab", "shift+tab"] + up + ["shift+tab"] + up
  route_bar = tab.bounding_box(css(".route-bar"))
  for key in there + back {
    tab.press(key)
    time = tab.bounding_box(css(".time:focus"))
    expect time.y >= route_bar.height and not is_focus_under_the_stops(tab)
    expect time.y + time.height <= min(top_of_slip(tab), F64(height))
  }
}

// The slip is at its longest while it says what a tap moved. So the third of these times has to
// push out the first, and then the keys go down the first table and back up.
fn expect_keys_clear_of_the_slip(tab: BrowserTab, window: (Int, Int), times: [Str]) {
  tab.resize(window.0, window.1)
  tap(tab, times)
  expect tab.has_text(css(".prompt"), "{times[0].cut_text(" at ").0} moved to step 2")
  tab.focus(css("#time-0-0-0"))
  for key in List.filled(7, "down") + List.filled(7, "up") {
    tab.press(key)
    time = tab.bounding_box(css(".time:focus"))
    expect time.y + time.height <= top_of_slip(tab)
    expect time.y >= 0.0 and not is_focus_under_the_stops(tab)
  }
}

test "a time that the keys reach stays clear of the slip while it says what a tap moved" {
  set_time_limit(120s)
  window = each((1280, 720), (900, 480), (580, 480), (400, 700), (320, 568))
  tab = open_lesson(:transfer, :full, 5, right_answers: 1)
  times = ["12:07 pm at Union Depot", "12:56 pm at Elm Street", "12:26 pm at VA Clinic"]
  expect_keys_clear_of_the_slip(tab, window, times)
}

test "a time that the keys reach stays clear of the longer slip for a trip home" {
  set_time_limit(120s)
  window = each((580, 480), (320, 568), (320, 740))
  tab = open_lesson(:home, :full, 5, right_answers: 1)
  times = ["1:22 pm at Post Office", "2:22 pm at Library", "1:07 pm at River Park"]
  expect_keys_clear_of_the_slip(tab, window, times)
}

test "a time that the keys reach stays clear of the slip with a check-in time" {
  set_time_limit(120s)
  window = each((580, 480), (320, 568), (320, 740))
  tab = open_lesson(:transfer, :full, 5, right_answers: 1, checks_in_early: true)
  times = [
    "11:48 am at Post Office, Route 12 East",
    "11:47 am at Library, Route 7 South",
    "11:33 am at River Park",
  ]
  expect_keys_clear_of_the_slip(tab, window, times)
  expect tab.texts(css(".reminder"))
    == ["Latest trip to Library for check-in by 2:15 pm on Sunday. Allow 10 minutes to change."]
}

test "in a table that scrolls sideways, the keys bring each time into sight" {
  set_time_limit(120s)
  (width, height) = each((260, 493), (195, 370))
  tab = open_lesson(:home, :full, 11)
  tab.resize(width, height)
  tab.focus(css("#time-0-0-0"))
  for key in ["right", "down", "left", "up"].flat_map(it => List.filled(4, it)) {
    tab.press(key)
    (time, frame) =
      (tab.bounding_box(css(":focus")), tab.bounding_box(css(".scroller:has(:focus)")))
    expect frame.x <= time.x and time.x + time.width <= frame.x + frame.width
    expect is_in_sight(tab, css(":focus"), height)
  }
}
