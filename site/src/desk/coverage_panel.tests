import test_tabs { css }
import ./helpers { desk_on }

with test_tabs

test "when everyone is covered, the panel says so and nothing on the map is hatched" {
  set_time_limit(120s)
  tab = desk_on(2, "16:45")
  expect tab.texts(css(".covered")) == ["100%"]
  expect tab.is_visible("All 103,400 residents are covered.")
  expect tab.count(css(".gap.open")) == 0
}
