import test_tabs { css, open_tab, wait }
import ../rules/calls { Call }

test "the radio's newest report comes first" with test_tabs {
  tab = open_tab("/")
  expect tab.count(css(".briefing")) == 1
  tab.click("Run")
  wait(2500ms)
  expect tab.texts(css(".radio li")) == [
    "14:03 Medic 3 reaches Guildhall, 3:30 after the call.",
    "14:00 Medic 3 takes a call at Guildhall (urgent).",
  ]
}

test "a diversion names both calls" {
  fall = Call { number: 1, place: :dairy, urgency: :routine, received_at: 0 }
  crash = Call { number: 2, place: :quarry, urgency: :critical, received_at: 60 }
  expect report(Change { at: 60, crew: 1, was: :responding(fall), duty: :responding(crash) })
    == "is diverted from The Dairy (routine) to Quarry Gate (critical)"
}
