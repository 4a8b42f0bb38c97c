import test_tabs { BrowserTab, becomes_true, css, open_tab, role, wait }
import ./desk/helpers { crew_row, desk_at, is_waiting_at, radio, spot }
import ./rules/county { Place }

with test_tabs

test "the README's example from day 1 runs as shown" {
  figures = css(".clock, .covered")
  tab = open_tab("/")
  expect radio(tab)[0] == "14:00 Medic 3 takes a call at Guildhall (urgent)."
  expect tab.texts(figures) == ["14:00", "83.4%"] and tab.is_visible("17,100 are beyond that, in")
  expect tab.texts(css(".gain, .leg .disc, .way"))[..3]
    == ["+14,200 residents", "2", "Larch Green → Mill Lane"]

  tab.click("Accept the move to Mill Lane")
  expect becomes_true(10s, () => tab.texts(figures) == ["14:08", "97.1%"])
  expect becomes_true(10s, () => is_waiting_at(tab, "14:12"))
  expect radio(tab)[0] == "14:12 Medic 4 takes a call at Net Lofts (critical)."
  expect tab.texts(css(".covered, .gain"))[..2] == ["84.2%", "+10,600 residents"]

  tab.click("Review")
  expect tab.texts(css(".scores tbody td:nth-child(2)"))[..2] == ["90.2%", "83.4%"]
  expect tab.texts(css(".scores tbody td:nth-child(3)"))[..2] == ["83.4%", "70.5%"]
  tab.click("Run")
  expect tab.count(css(".desk")) == 1 and tab.is_visible("Pause")
}

test "the map names the neighborhoods that the first call leaves exposed" {
  tab = open_tab("/")
  expect tab.texts(css(".name.exposed")) == ["Old Town", "Ropewalk"]
}

test "the clock runs only when it's told to, and at the chosen speed" {
  tab = open_tab("/")
  wait(2s)
  expect tab.texts(css(".clock")) == ["14:00"]
  tab.click("Run")
  wait(2200ms)
  tab.click("Pause")
  wait(2s)
  expect tab.texts(css(".clock")) == ["14:03"]
  tab.click("30×")
  tab.click("Run")
  wait(2200ms)
  expect tab.texts(css(".clock")) == ["14:04"]
}

test "an ambulance drives from its station to the call, whose pin then goes" {
  tab = open_tab("/")
  medic = css("[data-crew='3']")
  expect tab.attribute(medic, "style")?.contains("translate(468px, 378px)") == true
  expect tab.attribute(css("[data-call='1']"), "transform") == "translate(398 398)"
  tab.click("Run")
  wait(2500ms)
  expect tab.attribute(medic, "style")?.contains("translate(398px, 398px)") == true
  expect tab.count(css("[data-call='1']")) == 0
}

// Old Town is 3,400 + 4,200 + 3,800 + 2,800, and Chandlers Row is Ropewalk's 2,900.
test "the panels agree with the map as the shift begins" {
  tab = open_tab("/")
  expect tab.texts(css(".covered")) == ["83.4%"] and tab.is_visible("17,100 are beyond that, in")
  expect tab.texts(css(".exposures li")) == ["Old Town 14,200", "Ropewalk 2,900"]
  expect tab.is_visible("7 of 8 free")
  expect crew_row(tab, 1) == ["Standing by", "Quarry Gate"]
  expect crew_row(tab, 3) == ["Responding", "To Guildhall, 4 min"]
  expect tab.texts(css(".open-call .lines *"))
    == ["Urgent: Chest pain", "Guildhall, Medic 3 in 4 min"]
}

test "a call's wait grows until its crew is on scene" {
  tab = open_tab("/")
  tab.click("Run")
  wait(1500ms)
  expect tab.texts(css(".open-call time")) == ["2:10"]
  wait(1s)
  expect tab.is_visible("Nobody is waiting.")
  expect crew_row(tab, 3) == ["On scene", "Guildhall"]
}

// From Barley End it's 170 seconds to West Circle, 220 to Brewery Yard and 240 to Guildhall.
test "a place's tooltip names the nearest free crew, and not the busy one that's nearer" {
  tab = open_tab("/")
  tab.hover(spot(:guildhall))
  wait(400ms)
  expect tab.texts(role(:tooltip))
    == ["Guildhall, Old Town: 3,800 residents. Medic 4 is 10:30 away."]
}

test "both screens fit a phone, a tablet and a laptop" {
  tab = open_tab("/")
  tab.resize(each(360, 820, 1280), 720)
  expect not tab.overflows_horizontally(css("html"))
  tab.click("Run")
  wait(2s)
  tab.click("Review")
  expect not tab.overflows_horizontally(css("html"))
    and not tab.overflows_horizontally(css(".report"))
    and not tab.overflows_horizontally(css(".report [role=tablist]"))
}

test "no order of clicks and keys breaks the page" {
  set_time_limit(180s)
  tab = open_tab("/")
  tab.set_frame_rate(4)
  tab.run_random_steps(150)
}

// Guildhall is at 398, 398, and is 10:30 from help. Medic 1 is at Quarry Gate, at 190, 160.
test "the roads are shaded, and the gaps hatched, from where the free crews are" {
  tab = open_tab("/")
  bands =
    ["quick", "timely", "late", "far"].map(band => tab.attribute(css(".road.{band}"), "d") else "")
  expect bands.map(path => path.contains("398.0 398.0")) == [false, false, true, false]
  expect bands.map(path => path.contains("190.0 160.0")) == [true, false, false, false]
  expect tab.count(css(".gap.open")) == 5
    and tab.count(css(".gap.open[data-place='Chandlers Row']")) == 1
  expect tab.count(css(".homes.exposed")) == 5
}

// The routine call at Market Square comes in at 15:11, and loses Medic 4 at 15:14.
test "a call that has lost its crew keeps its clock, and waits behind more urgent ones" {
  tab = desk_at("15:18")
  expect tab.texts(css(".open-call b")) == ["Urgent: Suspected stroke", "Routine: Back pain"]
  expect tab.texts(css(".open-call time")) == ["4:00", "7:00"]
  expect tab.texts(css(".routine .diverted")) == ["Medic 4 was diverted at 15:14"]
}

fn runs_between(path: Text?, from: Str, to: Str) -> Bool {
  path is some(drawn) and drawn.starts_with("M{from}") and drawn.ends_with(to)
}

// Medic 3 drives from Market Square to Guildhall, and Medic 2 is proposed from Larch Green to Mill
// Lane.
test "a route and an arrow each run from a crew to where it would go" {
  tab = open_tab("/")
  expect runs_between(tab.attribute(css(".route.responding"), "d"), "468.0 378.0", "398.0 398.0")
  expect runs_between(tab.attribute(css(".arrow"), "d"), "390.0 72.0", "438.0 240.0")
}

test "the browser asks before a reload throws a shift away, but not before she has begun" {
  tab = open_tab("/")
  tab.reload()
  expect tab.browser_messages().is_empty()

  tab.click(each("Run", "Accept the move to West Circle", "Close Mill Bridge"))
  wait(1s)
  tab.reload()
  expect tab.browser_messages() == ["Leave site?"]
}

const focused_tip = css(".place-cursor:focus")

fn tab_to_a_place(tab: BrowserTab) {
  for _ in 0..40 {
    if tab.count(focused_tip) == 0 { tab.press("tab") }
  }

  expect tab.count(focused_tip) == 1
}

test "the keyboard can bring up a place's tooltip" {
  tab = open_tab("/")
  tab_to_a_place(tab)
  wait(1s)
  expect tab.texts(role(:tooltip)) == ["Crow Pass, Crow Fell: 400 residents. Medic 1 is 4:00 away."]
}

test "the keyboard can bring up every tooltip on the map, at the desk and in the replay" {
  set_time_limit(120s)
  tab = open_tab("/")
  (key, in_review) = each(("right", false), ("left", true))
  tab.click("Close Mill Bridge")
  if in_review {
    tab.click("Run")
    wait(1s)
    tab.click("Review")
  }

  tab_to_a_place(tab)
  var seen = List<Text>()
  for _ in Place.all {
    tab.press(key)
    wait(400ms)
    seen.append(tab.texts(role(:tooltip)))
  }

  var by_pointer = List<Text>()
  for place in Place.all {
    // An ambulance may hide the place, so this doesn't go by where the pointer is.
    tab.fire_event(spot(place), "pointerenter")
    wait(400ms)
    by_pointer.append(tab.texts(role(:tooltip)))
  }

  expect seen.size == 58 and seen.sorted() == by_pointer.sorted()
}
