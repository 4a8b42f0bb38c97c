import test_tabs { open_tab }
import ./helpers { break_line, desk_at, run_until }

with test_tabs

test "a row says when its crew's next break would start, or else when it would be lost" {
  tab = open_tab("/")
  expect break_line(tab, 1) == ["Break at 14:45"] and break_line(tab, 3) == ["Break by 16:00"]
}

// Medic 4 is free at 16:09, but can't have settled at Barley End by 16:15. It rests at 18:00.
test "a row goes on to the second break once the first is lost, and then says nothing" {
  set_time_limit(120s)
  tab = desk_at("16:09")
  expect break_line(tab, 4) == ["Break by 16:15"]
  run_until(tab, "16:15")
  expect break_line(tab, 4) == ["Break at 18:00"]
  run_until(tab, "18:01")
  expect break_line(tab, 4).is_empty()
}
