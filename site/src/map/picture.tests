import random
import test_tabs { BrowserTab, becomes_true, css, open_tab, role, wait }
import ../desk/helpers { desk_at, is_waiting_at, open_tip, pick, run_until, spot }
import ../desk/twins { run_both, toggle_in_both }
import ../rules/county { Place }
import ../rules/helpers as model
import ../rules/rerun
import ../rules/roads { Bridge }
import ../rules/shift { Shift }
import ../words

with test_tabs

fn tips(tab: BrowserTab) -> List<Text> { tab.texts(role(:tooltip)) }

test "an open tooltip stops naming a crew that has left on a call" {
  set_time_limit(120s)
  tab = open_tab("/")
  tab.click("Run")
  open_tip(tab, :granary, by_ring: each(false, true))
  wait(400ms)
  expect tips(tab) == ["Granary, Barley Flats: 800 residents. Medic 4 is 2:50 away."]
  wait(10s)
  expect is_waiting_at(tab, "14:12")
  expect tips(tab) == ["Granary, Barley Flats: 800 residents. Medic 1 is 15:20 away."]
}

test "a tooltip that's opened partway through a shift keeps up with the crews" {
  set_time_limit(120s)
  tab = desk_at("14:20")
  tab.click("30×")
  open_tip(tab, :cannery, by_ring: each(false, true))
  wait(400ms)
  expect tips(tab) == ["Cannery, Dockside: 2,500 residents. Medic 6 is 3:50 away."]
  wait(14s)
  expect tab.texts(css(".clock")) == ["14:27"]
  expect tips(tab) == ["Cannery, Dockside: 2,500 residents. Medic 8 is 8:40 away."]
}

// Tries every free crew, and returns what's true of the place.
fn truth_about(twin: Shift, place: Place) -> Text {
  drives = twin.crews
    .filter(crew => crew.duty is :standby)
    .map(crew => (twin.network.seconds(crew.position, place), crew.number))
  help = match drives.sorted().first() {
    some((seconds, crew)) => "Medic {crew} is {words.stopwatch(seconds)} away."
    none => "No crew is free."
  }

  "{place.title}, {place.neighborhood.title}: {place.residents.with_commas()} residents. {help}"
}

// Every quarter of an hour she closes or reopens a bridge, and turns to a place that's in the
// clear.
test "however it was opened, a place's tooltip is open and true of the county in every minute" {
  set_time_limit(300s)
  by_ring = each(false, true)
  tab = desk_at("14:00")
  var twin = rerun.opening(1), rng = random.new(1)
  for _ in 0..5 {
    toggle_in_both(tab, edit twin, Bridge.all[rng.below(3)])
    clear =
      Place.all.filter(it => twin.crews.all(crew => twin.network.seconds(crew.position, it) > 120))
    place = clear[rng.below(clear.size)]
    tab.press("escape")
    open_tip(tab, place, by_ring)
    for minute in 1..=15 {
      run_both(tab, edit twin, minutes: 1)
      if by_ring or minute > 3 { expect tips(tab) == [truth_about(twin, place)] }
    }
  }
}

// Medic 3 parks on Guildhall at 14:03, and so comes between the place and the pointer.
test "a tooltip stays open when an ambulance drives under the pointer" {
  set_time_limit(120s)
  tab = open_tab("/")
  tab.resize(1366, 768)
  expect tab.bounding_box(css(".map")).width > 0.0
  tab.click("Run")
  open_tip(tab, :guildhall, by_ring: false)
  expect becomes_true(7s, () => tab.count(css(".ambulance:hover")) == 1)
  wait(10s)
  expect is_waiting_at(tab, "14:12") and tab.count(css(".ambulance:hover")) == 1
  twin = model.unmoved_until(1, 12 * 60 + 10)
  expect tips(tab) == [truth_about(twin, :guildhall)]

  tab.hover(css("[data-crew='3']"))
  wait(1s)
  expect tips(tab) == [truth_about(twin, :guildhall)]
  tab.hover(css(each("[data-crew='7']", ".clock")))
  wait(1s)
  expect tips(tab).is_empty()
}

test "a tooltip stays open as she runs the clock with its key" {
  set_time_limit(120s)
  tab = open_tab("/")
  open_tip(tab, :granary, by_ring: each(false, true))
  wait(400ms)
  tab.press("p")
  wait(10s)
  expect tips(tab) == ["Granary, Barley Flats: 800 residents. Medic 1 is 15:20 away."]
}

test "the pointer has to rest for a tooltip, which then follows it and can be pointed at" {
  tab = open_tab("/")
  tab.hover(spot(:granary))
  wait(200ms)
  expect tips(tab).is_empty()
  wait(200ms)
  tab.hover(spot(:cannery))
  wait(20ms)
  expect tips(tab) == ["Cannery, Dockside: 2,500 residents. Medic 6 is 3:50 away."]
  tab.hover(role(:tooltip))
  wait(1s)
  expect tips(tab).size == 1
  tab.hover(css(".clock"))
  wait(200ms)
  expect tips(tab).is_empty()
}

test "a tooltip is for whichever of the pointer and the ring moved last, until that leaves" {
  tab = open_tab("/")
  open_tip(tab, :granary, by_ring: false)
  wait(400ms)
  open_tip(tab, :high_farm, by_ring: true)
  expect tips(tab).map(tip => tip.starts_with("High Farm")) == [true]
  tab.hover(spot(:cannery))
  wait(400ms)
  expect tips(tab).map(tip => tip.starts_with("Cannery")) == [true]
  tab.hover(css(".clock"))
  wait(400ms)
  expect tips(tab).map(tip => tip.starts_with("High Farm")) == [true]
  tab.focus("Run")
  expect tips(tab).is_empty()
}

test "Escape, a press or the wheel closes a tooltip, and Escape does nothing else" {
  set_time_limit(120s)
  tab = open_tab("/")
  pick(tab, 7)
  open_tip(tab, :granary, by_ring: each(false, true))
  wait(400ms)
  expect tips(tab).size == 1
  match each(0..3) {
    0 => tab.press("escape")
    1 => tab.pointer_down()
    else => tab.scroll_by(spot(:granary), 0.0, 10.0)
  }

  expect tips(tab).is_empty() and tab.count(css(".choice")) == 14
}

test "a tooltip in the replay keeps up with the slider" {
  tab = desk_at("14:20")
  tab.click("Review")
  tab.type("Replay", "12")
  open_tip(tab, :granary, by_ring: false)
  wait(400ms)
  expect tips(tab) == ["Granary, Barley Flats: 800 residents. Medic 4 is 2:50 away."]
  tab.press_in("Replay", "right")
  expect tips(tab) == ["Granary, Barley Flats: 800 residents. Medic 1 is 15:20 away."]
}
