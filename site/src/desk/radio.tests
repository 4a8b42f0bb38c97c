import test_tabs { css, open_tab, wait }
import ../rules/calls { Call }
import ./helpers { desk_at, radio }

test "the radio's newest report comes first" with test_tabs {
  tab = open_tab("/")
  expect tab.count(css(".briefing")) == 1
  tab.click("Run")
  wait(2500ms)
  expect radio(tab) == [
    "14:03 Medic 3 reaches Guildhall, 3:30 after the call.",
    "14:00 Medic 3 takes a call at Guildhall (urgent).",
  ]
}

test "a diversion names both calls" {
  fall = Call { number: 1, place: :dairy, urgency: :routine, received_at: 0 }
  crash = Call { number: 2, place: :quarry, urgency: :critical, received_at: 60 }
  expect report(Change { at: 60, crew: 1, was: :responding(fall), duty: :responding(crash) })
    == "is diverted from The Dairy (routine) to Quarry Gate (critical)"
}

// The call at Market Square comes in at 15:11:00, and loses its crews at 15:14 and 15:30. A third
// gets there at 15:51:40.
test "a call that has lost two crews is still timed from when it came in" with test_tabs {
  tab = desk_at("15:53")
  expect radio(tab).filter(line => line.contains("Market Square"))
    == ["15:51 Medic 7 reaches Market Square, 40:40 after the call."]
}

test "a break that's called off is reported as one" {
  crash = Call { number: 2, place: :quarry, urgency: :critical, received_at: 60 }
  expect report(Change { at: 60, crew: 1, was: :resting(900), duty: :responding(crash) })
    == "is called off its break to Quarry Gate (critical)"
}
