import test_tabs { BrowserTab, css, open_tab }
import ./generator
import ./learner { is_in_sight, open_lesson, tap }
import ./lesson { Lesson }

with test_tabs

test "every table prints the headings, times and footnotes that the trip is judged by" {
  tab = open_lesson(:transfer, :full, 5)
  tables = generator.question_for(Lesson { skill: :transfer, size: :full }, false, 5).tables
  expect tables.size == 8
  var expected = List<Text>()
  for table in tables {
    expected.push("{table.service.label} {table.heading()}")
    expected.push("Note " + table.stops.map(stop => stop.label).join(" "))
    for bus in table.buses {
      letter = bus.footnote.map(note => "{note.letter} ") else ""
      expected.push(letter + bus.times.map(time => clock.text(time)).join(" "))
    }

    for note in table.buses.filter_map(bus => bus.footnote) {
      expected.push("{note.letter} {note.exception.text()}")
    }
  }

  expect tab.texts(css(".leaflet :is(caption, tr, .footnote)")) == expected
}

test "a trip can be made with the keyboard alone" {
  tab = open_tab("/")
  tab.focus(css(".time[tabindex='0']"))
  for key in ["left", "up", "down", "right", "enter", "right", "right", "enter"] { tab.press(key) }
  expect tab.texts(css(".slip b")) == ["10:46 am", "10:54 am"]
  expect tab.texts(css(".time[tabindex='0']")) == ["10:54 am"]
}

test "a screen reader hears each time with its stop, its headings and its letter" {
  tab = open_lesson(:footnote, :small, 5)
  expect tab.is_visible("2:04 pm at Elm Street, Route 7 Northbound, Every day, note B")
  expect tab.is_visible("1:22 pm at Library, Route 7 Northbound, Every day")
}

test "only a question with two routes offers jumps, which name nothing but the routes" {
  expect open_lesson(:transfer, :full, 5).texts(css(".route-bar")) == ["Jump to Route 4 Route 7"]
  expect open_lesson(:home, :full, 0).count(css(".route-bar")) == 0
}

// Turns the wheel as far as it goes, and then presses where the button is, without scrolling to it.
fn jump_from_the_end(tab: BrowserTab, wheel: F64, route: Str, height: Int) {
  tab.scroll_by(css(".route-bar"), 0.0, wheel)
  expect not is_in_sight(tab, css(".leaflet h2", showing: route), height)
  button = tab.bounding_box("Jump to {route}")
  expect 0.0 <= button.y and button.y + button.height <= F64(height)
  tab.click("Jump to {route}")
  name = css(".leaflet h2:focus")
  expect tab.texts(name)[0].starts_with(route) and is_in_sight(tab, name, height)
  expect not tab.overflows_horizontally(css("html"))
}

test "one press reaches either route from either end of the page, before and after an answer" {
  set_time_limit(120s)
  (width, height) = each((390, 740), (1280, 800), (740, 360))
  tab = open_lesson(:home, :full, 5)
  tab.resize(width, height)
  tap(tab, [
    "1:07 pm at River Park",
    "1:16 pm at Market Square, Route 12",
    "2:09 pm at Market Square",
  ])
  jump_from_the_end(tab, 10_000.0, "Route 12", height)
  jump_from_the_end(tab, -10_000.0, "Route 7", height)
  expect tab.texts(css(".slip b")) == ["1:07 pm", "1:16 pm", "2:09 pm"]

  learner.answer(tab, ["2:22 pm at Library"])
  expect is_in_sight(tab, css("#outcome"), height)
  jump_from_the_end(tab, 10_000.0, "Route 12", height)
  jump_from_the_end(tab, -10_000.0, "Route 7", height)
  expect tab.texts(css("#outcome")) == ["You made it."]
}
