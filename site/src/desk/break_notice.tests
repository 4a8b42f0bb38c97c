import test_tabs { BrowserTab, css, wait }
import ./helpers {
  break_line, desk_at, is_waiting_at, order_break, previewed_losses, run_until, turn_stops_on,
}

with test_tabs

fn headings(tab: BrowserTab) -> List<Text> { tab.texts(css(".notice b")) }

test "a notice gives a costly break's crew, time, cost and neighborhoods" {
  set_time_limit(120s)
  tab = desk_at("17:39")
  expect headings(tab) == ["Medic 1 starts its break at 17:40"]
  run_until(tab, "17:40")
  expect headings(tab) == ["Medic 1 starts its break at 17:40", "Medic 3 starts its break at 17:45"]
  expect tab.texts(css(".notice p")) == [
    "It costs 9,100 residents, in Oxley, Millbrook, Crow Fell and Larchwood.",
    "It costs 17,100 residents, in Old Town and Ropewalk.",
  ]
  run_until(tab, "17:41")
  expect headings(tab) == ["Medic 3 starts its break at 17:45"]
}

test "a notice offers both orders, and goes once either is given" {
  set_time_limit(120s)
  tab = desk_at("17:40")
  (label, status, line) = each(
    ("Hold Medic 3's break", "Standing by", "Break at 18:30, held"),
    ("Start now: Medic 3's break", "On a break", ""),
  )
  tab.press_in(label, "enter")
  expect headings(tab) == ["Medic 1 starts its break at 17:40"]
  expect tab.texts(css("[data-row='3'] b")) == [status] and break_line(tab, 3).join("") == line
}

test "a notice's Start now previews the cost, until the notice goes" {
  set_time_limit(120s)
  tab = desk_at("17:41")
  start = "Start now: Medic 3's break"
  tab.hover(start)
  expect previewed_losses(tab).size == 5
  tab.hover(css(".clock"))
  expect previewed_losses(tab).is_empty()
  tab.focus(start)
  expect previewed_losses(tab)
    == ["Cathedral Close", "Chandlers Row", "Guildhall", "Market Square", "St. Bride's"]
  run_until(tab, "18:01")
  expect tab.texts(css("[data-row='3'] b")) == ["Standing by"] and previewed_losses(tab).is_empty()
}

test "a double click on Hold doesn't answer the notice that slides under it" {
  set_time_limit(120s)
  tab = desk_at("17:40")
  tab.click("Pause")
  tab.double_click("Hold Medic 1's break")
  expect headings(tab) == ["Medic 3 starts its break at 17:45"]
}

test "the clock stops for a new notice, but not for one that was already on show" {
  set_time_limit(120s)
  tab = desk_at("17:39")
  turn_stops_on(tab)
  wait(1s)
  expect is_waiting_at(tab, "17:40") and headings(tab).size == 2
  tab.click("Not now")
  expect tab.is_visible("Pause")
  wait(1s)

  // Medic 1 has begun its break, so the clock stops again for a big move.
  expect is_waiting_at(tab, "17:40") and headings(tab) == ["Medic 3 starts its break at 17:45"]
  tab.click("Not now")
  run_until(tab, "17:41")
  expect headings(tab) == ["Medic 3 starts its break at 17:45"]
}

// Medic 1's notice appears at 17:35:10, when there's no big move.
fn stop_for_medic_1(tab: BrowserTab) {
  turn_stops_on(tab)
  wait(1s)
  expect is_waiting_at(tab, "17:35") and headings(tab) == ["Medic 1 starts its break at 17:40"]
}

test "a break order runs the clock on, unless a big move is waiting" {
  set_time_limit(120s)
  tab = desk_at("17:35")
  stop_for_medic_1(tab)
  (label, leaves_big_move) =
    each(("Hold Medic 1's break", false), ("Start now: Medic 1's break", true))
  tab.click(label)
  expect is_waiting_at(tab, "17:35") == leaves_big_move
    and tab.is_visible("Pause") != leaves_big_move
}

test "a release that brings up a notice stops the clock, unless that break has had one" {
  set_time_limit(120s)
  tab = desk_at("17:35")
  has_had_one = each(false, true)
  if has_had_one { stop_for_medic_1(tab) } else { turn_stops_on(tab) }
  order_break(tab, 1, "Hold")
  run_until(tab, "17:36")
  order_break(tab, 1, "Release")
  expect headings(tab) == ["Medic 1 starts its break at 17:40"]
  expect is_waiting_at(tab, "17:36") != has_had_one
}

test "a day that's tried again stops for its notices again" {
  set_time_limit(120s)
  tab = desk_at("17:35")
  stop_for_medic_1(tab)
  for label in ["Stop for big ones", "Review", "Try this day again", "Abandon it", "Run"] {
    tab.click(label)
  }

  run_until(tab, "17:35")
  stop_for_medic_1(tab)
}

test "a break that she starts stops the clock for a big move, as any crew that goes does" {
  tab = desk_at("14:15")
  turn_stops_on(tab)
  order = each("Hold", "Start now")
  order_break(tab, 1, order)
  expect is_waiting_at(tab, "14:15") == (order == "Start now")
}

test "a break order doesn't run a clock that she has paused" {
  tab = desk_at("14:15")
  tab.click("Pause")
  order_break(tab, 1, "Hold")
  wait(1s)
  expect tab.texts(css(".clock")) == ["14:15"]
}
