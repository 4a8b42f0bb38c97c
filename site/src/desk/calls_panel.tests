import test_tabs { BrowserTab, css }
import ./helpers { desk_at, desk_on }

with test_tabs

// Returns the lines under the heading of the call that's waiting at a place.
fn lines_for(tab: BrowserTab, place: Str) -> List<Text> {
  calls = List.filled_by(
    tab.count(css(".open-call")),
    i => tab.texts(css(".open-call:nth-child({i + 1}) small")),
  )
  calls.first_where(lines => lines[0].starts_with(place)) else panic("no call is waiting there")
}

test "after Send, the call that was left says so, and the one that was taken over doesn't" {
  set_time_limit(120s)
  tab = desk_on(6, "17:42")
  tab.click("Close Harbor Bridge")
  tab.click("Send Medic 1 to West Quay")
  expect lines_for(tab, "Windmill")
    == ["Windmill, Medic 5 in 23 min", "Medic 1 was diverted at 17:42"]
  expect lines_for(tab, "West Quay") == ["West Quay, Medic 1 in 19 min"]
}

test "a call that's taken over goes on showing its earlier diversion" {
  tab = desk_at("15:15")
  tab.click("Send Medic 2 to Market Square")
  expect lines_for(tab, "Market Square")[1..] == ["Medic 4 was diverted at 15:14"]
}
