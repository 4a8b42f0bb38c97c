import test_tabs { css, open_tab, wait }
import ./helpers { desk_at, run_until }

with test_tabs

// By Mill Bridge the drive is 150 + 190 + 220 + 220 seconds, and by Harbor Bridge it's 1,630.
test "a crew goes around a closed bridge, and takes it again when it reopens" {
  tab = open_tab("/")
  drive = css("[data-row='5'] small")
  tab.click("Accept the move to Market Square")
  tab.click("Pause")
  tab.click("Close Market Bridge")
  expect tab.texts(css(".bridge.closed text")) == ["Market Bridge closed"]
  expect tab.texts(drive) == ["To Market Square, 13 min"]
  tab.click("Close Mill Bridge")
  expect tab.texts(drive) == ["To Market Square, 28 min"]
  tab.click("Reopen Market Bridge")
  expect tab.texts(drive) == ["To Market Square, 12 min"]
}

test "a proposal is withdrawn once the bridges that it needs are closed" {
  tab = open_tab("/")
  expect tab.is_visible("Campus Gate → Market Square") and tab.is_visible("12 min")
  for name in ["Mill", "Market", "Harbor"] { tab.click("Close {name} Bridge") }
  expect not tab.is_visible("Campus Gate → Market Square")
}

test "a busy hour can't be started again until it's over" {
  tab = desk_at("14:00")
  tab.click("Start a busy hour")
  expect tab.is_disabled("Busy until 15:00")
  run_until(tab, "15:10")
  expect not tab.is_disabled("Start a busy hour")
}

test "a double click closes a bridge, and doesn't reopen it" {
  tab = open_tab("/")
  tab.double_click("Close Mill Bridge")
  expect tab.is_visible("Reopen Mill Bridge")
}

test "closing a bridge stops the clock if there's a big move to consider" {
  tab = open_tab("/")
  tab.click("Run")
  tab.click("Close Harbor Bridge")
  expect tab.is_visible("The clock is waiting for you.")
}

test "a busy hour that would outlast the shift is shown as ending with it" {
  set_time_limit(120s)
  tab = desk_at("19:30")
  tab.click("Start a busy hour")
  expect tab.is_disabled("Busy until 20:00")
}

test "a double click that starts the next day doesn't close the bridge that comes up under it" {
  set_time_limit(180s)
  tab = desk_at("20:00")
  tab.resize(1366, 768)
  expect tab.bounding_box("Start day 2").width > 0.0
  tab.double_click("Start day 2")
  expect tab.texts(css(".trouble button:hover")) == ["Close Harbor Bridge"]
  expect tab.is_visible("Wendle County, day 2") and tab.texts(css(".clock")) == ["14:00"]
  expect tab.count(css(".bridge.closed")) == 0 and tab.is_enabled("Start a busy hour")
}
