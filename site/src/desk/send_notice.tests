import test_tabs { BrowserTab, css, wait }
import ./helpers { break_line, desk_at, desk_on, last_call_at, order_break, run_until, send }

with test_tabs

fn offers(tab: BrowserTab) -> List<Text> { tab.texts(css(".offer b")) }

fn row(tab: BrowserTab, crew: Int) -> Text {
  tab.texts(css("[data-row='{crew}'] .lines *")).join(": ")
}

fn radio(tab: BrowserTab) -> List<Text> { tab.texts(css(".radio li")) }

const chandlers = "Medic 4 could reach Chandlers Row 11 min 30 s sooner than Medic 6"

test "a closed bridge brings up a nearer crew, which Send puts in the other's place" {
  tab = desk_at("14:27")
  expect offers(tab).is_empty()
  tab.click("Close Harbor Bridge")
  expect offers(tab) == [chandlers] and tab.texts(css(".offer button")) == ["Send"]
  expect tab.count(css(".offer ~ .move")) == tab.count(css(".move")) > 0
  expect tab.texts(css(".covered")) == ["47.9%"]

  tab.click("Send Medic 4 to Chandlers Row")
  expect offers(tab).is_empty() and tab.texts(css(".covered")) == ["49.5%"]
  expect row(tab, 6).starts_with("Returning: To Customs House")
  expect break_line(tab, 6) == ["Break at 16:00"] and break_line(tab, 4) == ["Break by 16:15"]
  expect radio(tab)[..2]
    == ["14:27 Medic 6 is stood down.", "14:27 Medic 4 takes a call at Chandlers Row (urgent)."]

  run_until(tab, "14:34")
  expect radio(tab).has("14:33 Medic 4 reaches Chandlers Row, 10:20 after the call.")
}

test "a notice that isn't answered stays until it would save just two minutes" {
  tab = desk_at("14:27")
  tab.click("Close Harbor Bridge")
  run_until(tab, "14:33")
  expect offers(tab).size == 1
  run_until(tab, "14:34")
  expect offers(tab).is_empty()
  run_until(tab, "14:46")
  expect last_call_at(tab, "Chandlers Row").0 == "21:50"
}

test "a notice goes at once if the bridge reopens" {
  tab = desk_at("14:27")
  tab.click("Close Harbor Bridge")
  expect offers(tab) == [chandlers]
  tab.click("Reopen Harbor Bridge")
  expect offers(tab).is_empty()
}

test "a crew that's stood down goes to a vacant post if its own has been taken" {
  tab = desk_at("14:51")
  tab.click("Close Harbor Bridge")
  expect offers(tab) == ["Medic 8 could reach East Quay 8 min 50 s sooner than Medic 6"]
  send(tab, 5, "Customs House")
  tab.click("Send Medic 8 to East Quay")
  expect row(tab, 6).starts_with("Returning: To West Quay")
  run_until(tab, "15:10")
  expect last_call_at(tab, "East Quay").0 == "11:50"
}

test "a notice goes as the saving falls to two minutes, or as its crew starts a break" {
  set_time_limit(120s)
  tab = desk_at("15:42")
  tab.click("Close Market Bridge")
  expect offers(tab) == ["Medic 5 could reach Market Square 2 min 20 s sooner than Medic 7"]
  if each(false, true) {
    order_break(tab, 5, "Start now")
  } else {
    // At this speed a step takes a third of a second.
    tab.click("30×")
    wait(500ms)
    expect offers(tab) == ["Medic 5 could reach Market Square 2 min 10 s sooner than Medic 7"]
    wait(250ms)
  }

  expect offers(tab).is_empty()
}

test "a crew can be sent from a less urgent call, which gets another at once" {
  set_time_limit(120s)
  tab = desk_on(6, "17:42")
  tab.click("Close Harbor Bridge")
  expect offers(tab) == ["Medic 1 could reach West Quay 3 min sooner than Medic 6"]
  tab.click("Send Medic 1 to West Quay")
  expect row(tab, 6).starts_with("Returning: To Customs House")
  expect radio(tab) == [
    "17:42 Medic 5 takes a call at Windmill (routine).",
    "17:42 Medic 6 is stood down.",
    "17:42 Medic 1 is diverted from Windmill (routine) to West Quay (urgent).",
  ]
  run_until(tab, "18:10")
  expect ["West Quay", "Windmill"].map(place => last_call_at(tab, place).0) == ["21:20", "26:20"]
}
