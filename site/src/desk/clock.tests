// These tests show how the orders differ in what they do to the clock.
import test_tabs { wait }
import ./helpers { desk_at, is_waiting_at, move_crew, order_break }

with test_tabs

// A big move is on show at 14:15, and the stops come on without her having run the clock past it.
test "a break order or a bridge stops the clock at once, and other orders on the next step" {
  tab = desk_at("14:15")
  tab.click("Stop for big ones")
  (order, stops_at_once) =
    each(("Hold", true), ("Close Mill Bridge", true), ("Move", false), ("Start a busy hour", false))
  match order {
    "Hold" => order_break(tab, 1, order)
    "Move" => move_crew(tab, 8, "Cider Press")
    else => tab.click(order)
  }

  expect is_waiting_at(tab, "14:15") == stops_at_once
  wait(1s)
  expect is_waiting_at(tab, "14:15")
}

// A day begins with the clock waiting, even if the stops are off.
test "a move runs a waiting clock on, but a bridge or a busy hour doesn't" {
  tab = desk_at("14:01")
  for label in ["Review", "Try this day again", "Abandon it"] { tab.click(label) }
  for label in ["Close Harbor Bridge", "Start a busy hour"] {
    tab.click(label)
    expect is_waiting_at(tab, "14:00")
  }

  move_crew(tab, 8, "Cider Press")
  expect tab.is_visible("Pause")
}
