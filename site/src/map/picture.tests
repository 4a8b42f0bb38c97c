import test_tabs { BrowserTab, css, open_tab, role, wait }
import ../desk/helpers { desk_at, is_waiting_at, open_tip }

with test_tabs

fn tips(tab: BrowserTab) -> List<Text> { tab.texts(role(:tooltip)) }

test "an open tooltip stops naming a crew that has left on a call" {
  tab = open_tab("/")
  tab.click("Run")
  open_tip(tab, :granary, by_ring: each(false, true))
  wait(400ms)
  expect tips(tab) == ["Granary, Barley Flats: 800 residents. Medic 4 is 2:50 away."]
  wait(10s)
  expect is_waiting_at(tab, "14:12")
  expect tips(tab) == ["Granary, Barley Flats: 800 residents. Medic 1 is 15:20 away."]
}

test "a tooltip that's opened later in the shift keeps up too" {
  tab = desk_at("14:20")
  tab.click("30×")
  open_tip(tab, :cannery, by_ring: each(false, true))
  wait(400ms)
  expect tips(tab) == ["Cannery, Dockside: 2,500 residents. Medic 6 is 3:50 away."]
  wait(14s)
  expect tab.texts(css(".clock")) == ["14:27"]
  expect tips(tab) == ["Cannery, Dockside: 2,500 residents. Medic 8 is 8:40 away."]
}
