import test_tabs { BrowserTab, becomes_true, css, open_tab, role, wait }
import ../desk/helpers { desk_at, is_waiting_at, open_tip, run_until }
import ../rules/county { Place }
import ../rules/rerun
import ../rules/roads { Bridge }
import ../rules/shift { Shift }
import ../words

with test_tabs

fn tips(tab: BrowserTab) -> List<Text> { tab.texts(role(:tooltip)) }

test "an open tooltip stops naming a crew that has left on a call" {
  tab = open_tab("/")
  tab.click("Run")
  open_tip(tab, :granary, by_ring: each(false, true))
  wait(400ms)
  expect tips(tab) == ["Granary, Barley Flats: 800 residents. Medic 4 is 2:50 away."]
  wait(10s)
  expect is_waiting_at(tab, "14:12")
  expect tips(tab) == ["Granary, Barley Flats: 800 residents. Medic 1 is 15:20 away."]
}

test "a tooltip that's opened later in the shift keeps up too" {
  tab = desk_at("14:20")
  tab.click("30×")
  open_tip(tab, :cannery, by_ring: each(false, true))
  wait(400ms)
  expect tips(tab) == ["Cannery, Dockside: 2,500 residents. Medic 6 is 3:50 away."]
  wait(14s)
  expect tab.texts(css(".clock")) == ["14:27"]
  expect tips(tab) == ["Cannery, Dockside: 2,500 residents. Medic 8 is 8:40 away."]
}

// Tries every free crew, and returns what's true of the place.
fn truth_about(twin: Shift, place: Place) -> Text {
  drives = twin.crews
    .filter(crew => crew.duty is :standby)
    .map(crew => (twin.network.seconds(crew.position, place), crew.number))
  help = match drives.sorted().first() {
    some((seconds, crew)) => "Medic {crew} is {words.stopwatch(seconds)} away."
    none => "No crew is free."
  }

  "{place.title}, {place.neighborhood.title}: {place.residents.with_commas()} residents. {help}"
}

test "however it was opened, a place's tooltip is open and true of the county in every minute" (
  place: Place,
  by_ring: Bool,
  closed: Bridge,
) {
  set_time_limit(120s)
  tab = desk_at("14:00")
  var twin = rerun.opening(1)
  tab.click("Close {closed.title}")
  twin.obey(:toggle(closed))
  open_tip(tab, place, by_ring)
  for minute in 4..=40 {
    run_until(tab, words.clock(minute * 60))
    while twin.now < minute * 60 { twin.step() }
    expect tips(tab) == [truth_about(twin, place)]
  }
}

// Medic 3 parks on Guildhall at 14:03, and so comes between the place and the pointer.
test "a tooltip stays open when an ambulance drives under the pointer" {
  tab = open_tab("/")
  tab.resize(1366, 768)
  expect tab.bounding_box(css(".map")).width > 0.0
  tab.click("Run")
  open_tip(tab, :guildhall, by_ring: false)
  expect becomes_true(7s, () => tab.count(css(".ambulance:hover")) == 1)
  wait(10s)
  expect is_waiting_at(tab, "14:12") and tab.count(css(".ambulance:hover")) == 1
  var twin = rerun.opening(1)
  while twin.now < 12 * 60 + 10 { twin.step() }
  expect tips(tab) == [truth_about(twin, :guildhall)]
}
