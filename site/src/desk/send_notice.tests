import test_tabs { BrowserTab, css, role, wait }
import ./helpers {
  break_line, crew_row, desk_at, desk_on, is_waiting_at, last_call_at, move_crew, order_break,
  radio, run_until, turn_stops_on,
}

with test_tabs

fn offers(tab: BrowserTab) -> List<Text> { tab.texts(css(".offer b")) }

fn warnings(tab: BrowserTab) -> List<Text> { tab.texts(css(".offer p")) }

const chandlers = "Medic 4 could reach Chandlers Row 11 min 30 s sooner than Medic 6"

test "a closed bridge brings up a nearer crew, which Send puts in the other's place" {
  tab = desk_at("14:27")
  expect offers(tab).is_empty()
  tab.click("Close Harbor Bridge")
  expect offers(tab) == [chandlers] and tab.texts(css(".offer button")) == ["Send"]
  expect tab.count(css(".offer ~ * .move")) == tab.count(css(".move")) > 0
  expect tab.texts(css(".covered")) == ["47.9%"]

  tab.click("Send Medic 4 to Chandlers Row")
  expect offers(tab).is_empty() and tab.texts(css(".covered")) == ["49.5%"]
  expect crew_row(tab, 6) == ["Returning", "To Customs House, 4 min"]
  expect break_line(tab, 6) == ["Break at 16:00"] and break_line(tab, 4) == ["Break by 16:15"]
  expect radio(tab)[..2]
    == ["14:27 Medic 6 is stood down.", "14:27 Medic 4 takes a call at Chandlers Row (urgent)."]

  run_until(tab, "14:34")
  expect radio(tab).has("14:33 Medic 4 reaches Chandlers Row, 10:20 after the call.")
}

test "a notice that isn't answered stays until it would save just two minutes" {
  tab = desk_at("14:27")
  tab.click("Close Harbor Bridge")
  run_until(tab, "14:33")
  expect offers(tab).size == 1
  run_until(tab, "14:34")
  expect offers(tab).is_empty()
  run_until(tab, "14:46")
  expect last_call_at(tab, "Chandlers Row").0 == "21:50"
}

test "a notice goes at once if the bridge reopens" {
  tab = desk_at("14:27")
  tab.click("Close Harbor Bridge")
  expect offers(tab) == [chandlers]
  tab.click("Reopen Harbor Bridge")
  expect offers(tab).is_empty()
}

test "a crew that's stood down goes to a vacant post if its own has been taken" {
  tab = desk_at("14:51")
  tab.click("Close Harbor Bridge")
  expect offers(tab) == ["Medic 8 could reach East Quay 8 min 50 s sooner than Medic 6"]
  move_crew(tab, 5, "Customs House")
  tab.click("Send Medic 8 to East Quay")
  expect crew_row(tab, 6) == ["Returning", "To West Quay, 2 min"]
  run_until(tab, "15:10")
  expect last_call_at(tab, "East Quay").0 == "11:50"
}

test "a notice goes as the saving falls to two minutes, or as its crew starts a break" {
  set_time_limit(120s)
  tab = desk_at("15:42")
  tab.click("Close Market Bridge")
  expect offers(tab) == ["Medic 5 could reach Market Square 2 min 20 s sooner than Medic 7"]
  if each(false, true) {
    order_break(tab, 5, "Start now")
  } else {
    // At this speed a step takes a third of a second.
    tab.click("30×")
    wait(500ms)
    expect offers(tab) == ["Medic 5 could reach Market Square 2 min 10 s sooner than Medic 7"]
    wait(250ms)
  }

  expect offers(tab).is_empty()
}

test "a crew can be sent from a less urgent call, which gets another at once" {
  set_time_limit(120s)
  tab = desk_on(6, "17:42")
  tab.click("Close Harbor Bridge")
  expect offers(tab) == ["Medic 1 could reach West Quay 3 min sooner than Medic 6"]
  tab.click("Send Medic 1 to West Quay")
  expect crew_row(tab, 6) == ["Returning", "To Customs House, 4 min"]
  expect radio(tab) == [
    "17:42 Medic 5 takes a call at Windmill (routine).",
    "17:42 Medic 6 is stood down.",
    "17:42 Medic 1 is diverted from Windmill (routine) to West Quay (urgent).",
  ]
  run_until(tab, "18:10")
  expect ["West Quay", "Windmill"].map(place => last_call_at(tab, place).0) == ["21:20", "26:20"]
}

test "the clock stops as a notice appears, and Send saves what that said" {
  set_time_limit(120s)
  tab = desk_on(3, "17:29")
  stop_for_lighthouse(tab)
  (label, waited) = each(("Send Medic 8 to Lighthouse", "18:50"), ("Not now", "25:20"))
  tab.click(label)
  tab.click("Stop for big ones")
  wait(3s)
  expect last_call_at(tab, "Lighthouse").0 == waited
}

// It's 17:29 on day 3, and the notice comes ten seconds later.
fn stop_for_lighthouse(tab: BrowserTab) {
  expect offers(tab).is_empty()
  tab.click("Stop for big ones")
  wait(1s)
  expect is_waiting_at(tab, "17:29")
  expect offers(tab) == ["Medic 8 could reach Lighthouse 6 min 30 s sooner than Medic 4"]
}

test "a day that's tried again stops for its calls' notices again" {
  set_time_limit(120s)
  tab = desk_on(3, "17:29")
  stop_for_lighthouse(tab)
  for label in ["Stop for big ones", "Review", "Try this day again", "Abandon it", "Run"] {
    tab.click(label)
  }

  run_until(tab, "17:29")
  stop_for_lighthouse(tab)
}

// The call at Market Square had its first notice at 15:15. Closing Mill Bridge at 15:35 brings up
// another, with a different crew, and leaves no big move.
test "a call's second notice doesn't stop the clock, even if its first came with the stops off" {
  set_time_limit(120s)
  tab = desk_at("15:35")
  turn_stops_on(tab)
  tab.click("Close Mill Bridge")
  expect offers(tab).size == 1 and tab.is_visible("Pause")
}

test "Send runs the clock on, unless a big move is waiting" {
  set_time_limit(120s)
  (time, leaves_big_move) = each(("15:42", false), ("15:45", true))
  tab = desk_at(time)
  turn_stops_on(tab)
  tab.click("Close Market Bridge")
  expect is_waiting_at(tab, time)
  tab.click("Send Medic 5 to Market Square")
  expect is_waiting_at(tab, time) == leaves_big_move and tab.is_visible("Pause") != leaves_big_move
}

test "Send stops a running clock for a big move, as any crew that comes or goes does" {
  tab = desk_at("14:27")
  tab.click("Close Harbor Bridge")
  turn_stops_on(tab)
  tab.click("Send Medic 4 to Chandlers Row")
  expect is_waiting_at(tab, "14:27")
}

test "Send doesn't stop the clock for a big move that she ran past, if the same crews are free" {
  set_time_limit(180s)
  free_crews = css(".crew .disc.free")
  tab = desk_on(35, "19:20")
  tab.click("Close Harbor Bridge")
  turn_stops_on(tab)
  were_free = tab.texts(free_crews)
  expect tab.texts(css(".gain")).has("+17,900 residents")

  tab.click("Send Medic 2 to West Circle")
  expect radio(tab).has("19:20 Medic 6 is stood down.")
  expect radio(tab)[0].starts_with("19:20 Medic 6 takes a call at Cathedral Close")
  expect tab.texts(free_crews) == were_free and tab.texts(css(".gain")).has("+17,900 residents")
  expect tab.is_visible("Pause") and tab.texts(css(".clock")) == ["19:20"]
}

test "a notice that came while she had paused never stops the clock, and Send doesn't run it" {
  tab = desk_at("14:27")
  for label in ["Pause", "Stop for big ones", "Close Harbor Bridge"] { tab.click(label) }
  (label, time) = each(("Run", "14:28"), ("Send Medic 4 to Chandlers Row", "14:27"))
  tab.click(label)
  tab.click("30×")
  wait(2500ms)
  expect tab.texts(css(".clock")) == [time] and not is_waiting_at(tab, time)
}

test "a double click on Send doesn't answer the notice that slides under it" {
  set_time_limit(120s)
  tab = desk_on(22, "15:45")
  tab.click("Pause")
  expect offers(tab) == [
    "Medic 4 could reach Net Lofts 5 min 10 s sooner than Medic 1",
    "Medic 4 could reach Salt Pans 17 min 20 s sooner than Medic 5",
  ]
  tab.double_click("Send Medic 4 to Net Lofts")
  expect offers(tab) == ["Medic 1 could reach Salt Pans 12 min 10 s sooner than Medic 5"]
}

test "a notice says how much longer the patient that its crew would leave would wait" {
  set_time_limit(120s)
  tab = desk_on(6, "17:42")
  tab.click("Close Harbor Bridge")
  expect offers(tab) == ["Medic 1 could reach West Quay 3 min sooner than Medic 6"]
  expect warnings(tab)
    == ["It would leave the routine call at Windmill, which would be reached 13 min 30 s later."]
  sends = each(true, false)
  if sends { tab.click("Send Medic 1 to West Quay") }
  run_until(tab, "18:10")
  expect last_call_at(tab, "Windmill").0 == if sends { "26:20" } else { "12:50" }
}

test "a free crew's notice says nothing of leaving a call" {
  tab = desk_at("14:27")
  tab.click("Close Harbor Bridge")
  expect offers(tab) == [chandlers] and warnings(tab).is_empty()
}

// Opens this day at 14:00 with a busy hour, and a clock that's running and doesn't stop.
fn busy_desk_on(day: Int) -> BrowserTab {
  tab = desk_on(day - 1, "14:01")
  for label in ["Review", "Start day {day}", "Abandon it", "Start a busy hour", "Run"] {
    tab.click(label)
  }

  tab
}

test "the call that's left may be reached sooner, and its line keeps up with the clock" {
  set_time_limit(120s)
  tab = busy_desk_on(5)
  (sent_at, waited) = each(("", "41:10"), ("14:56", "31:50"), ("15:01", "41:50"))
  for (time, ending) in [("14:56", "9 min 20 s sooner"), ("15:01", "40 s later")] {
    run_until(tab, time)
    if time == "14:56" {
      expect offers(tab).has("Medic 4 could reach Chandlers Row 12 min sooner than Medic 2")
    }

    expect warnings(tab)
      == ["It would leave the routine call at The Dunes, which would be reached {ending}."]
    if time == sent_at {
      tab.click("Send Medic 4 to Chandlers Row")
      break
    }
  }

  run_until(tab, "15:40")
  expect last_call_at(tab, "The Dunes").0 == waited
}

test "a notice's delay allows for the call that's left having to wait for a crew" {
  set_time_limit(120s)
  tab = busy_desk_on(4)
  for hour in 15..=18 {
    run_until(tab, "{hour}:00")
    tab.click("Start a busy hour")
  }

  run_until(tab, "18:59")
  tab.click("Close Harbor Bridge")
  expect offers(tab).has("Medic 1 could reach Lighthouse 5 min 20 s sooner than Medic 4")
  expect warnings(tab).has(
    "It would leave the routine call at Cathedral Close, which would be reached 11 min 10 s later."
  )
  sends = each(true, false)
  if sends { tab.click("Send Medic 1 to Lighthouse") }
  expect tab.texts(css(".open-call small")).has("Cathedral Close, no crew yet") == sends
  run_until(tab, "19:20")

  // There have been so many calls that this one is on the list's second page.
  for label in ["Review", role(:tab, "Calls"), "Next page"] { tab.click(label) }
  expect last_call_at(tab, "Cathedral Close").0 == if sends { "24:00" } else { "12:50" }
}
