import test_tabs { css, wait }
import ./learner { answer, open_lesson }

with test_tabs

test "the map follows the rider as far as they really get" {
  tab = open_lesson(:transfer, :small, 5, right_answers: 1)
  expect tab.texts(css(".stop.key")) == ["River Park", "Market Square", "Food Bank"]
  expect tab.texts(css(".shield:not(.unused)")) == ["12", "7"]
  expect tab.attribute(css(".rider"), "data-stop") == "food_bank"
  expect tab.is_visible(css(".goal[cx='50'][cy='226']"))

  answer(tab, ["4:06 pm", "4:14 pm", "4:18 pm", "4:27 pm"])
  wait(3s)
  expect tab.attribute(css(".rider"), "data-stop") == "market_square"

  tab.click("Show me how")
  wait(3s)
  expect tab.attribute(css(".rider"), "data-stop") == "river_park"
  expect tab.attribute(css(".trail"), "points") == "120,272 120,200 50,226"
}

test "leaving a trip while it plays puts the rider back at the start" {
  tab = open_lesson(:day, :full, 5)
  answer(tab, ["9:54 am at Job Center", "10:17 am at Hospital"])
  wait(500ms)
  expect tab.attribute(css(".rider"), "data-stop") == "vet_center"
  tab.click("Next question")
  wait(3s)
  from = tab.texts(css(".appointment dd"))[2]
  expect tab.attribute(css(".rider"), "data-stop") == from.lower_ascii().replace(" ", "_")
}
