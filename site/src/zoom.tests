// A phone's 390 by 740 window, zoomed to 150% and to 200%. The trip is from City Hall to the Job
// Center on Friday, for a rider who's ready at 10:05 am.
import test_tabs { BrowserTab, css }
import ./learner { answer, open_lesson, tap }

with test_tabs

const second_bus: List<Text> = [
  "11:03 am at Union Depot, Route 21 Southbound, Monday",
  "11:18 am at Job Center",
]

fn open_zoomed() -> (BrowserTab, F64) {
  (width, height) = each((260, 493), (195, 370))
  tab = open_lesson(:home, :full, 11)
  tab.resize(width, height)
  (tab, F64(width))
}

fn expect_to_fit(tab: BrowserTab, button: Str, width: F64) {
  box = tab.bounding_box(button)
  expect 0.0 <= box.x and box.x + box.width <= width
}

test "zoomed in, each time and stop has room in its column, and the trip can be made" {
  set_time_limit(120s)
  (tab, width) = open_zoomed()
  lines = tab.texts(css(".leaflet tr"))
  expect lines[0] == "Note Maple Court Library City Hall Union Depot VA Clinic"
  expect lines[3] == "B 10:31 am 10:38 am 10:44 am 10:52 am 11:00 am"
  expect not tab.overflows_horizontally(css("html, th, .time"))

  tap(tab, ["10:44 am at City Hall", "10:52 am at Union Depot, Route 4"] + second_bus)
  expect_to_fit(tab, "Check my trip", width)
  tab.click("Check my trip")
  expect tab.texts(css("#outcome")) == ["You made it."]
}

test "zoomed in, a cut-out line has room too, and neither screen scrolls sideways" {
  set_time_limit(120s)
  (tab, width) = open_zoomed()
  answer(tab, ["10:04 am at City Hall", "10:12 am at Union Depot, Route 4"] + second_bus)
  expect tab.texts(css(".finding h3, .clipping tbody tr, .ringed"))
    == ["Left too soon", "9:51 am 9:58 am 10:04 am 10:12 am 10:20 am", "10:04 am"]
  expect not tab.overflows_horizontally(css("html, th, .time"))
  for button in ["Try this one again", "Show me how", "Next question"] {
    expect_to_fit(tab, button, width)
  }

  tab.click("Progress")
  expect not tab.overflows_horizontally(css("html"))
}
