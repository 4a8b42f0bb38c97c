// A page's twin is the same shift, worked with the rules alone. These keep the two in step.
import test_tabs { BrowserTab, css }
import ../map/shading { Band }
import ../rules/coverage
import ../rules/helpers as model
import ../rules/rerun
import ../rules/roads { Bridge }
import ../rules/shift { Shift }
import ../words
import ./helpers { desk_at, run_until }

// Starts day 1 with every bridge closed, and a clock that doesn't stop.
pub fn hard_start() -> (BrowserTab, Shift) {
  tab = desk_at("14:00")
  var twin = rerun.opening(1)
  for bridge in Bridge.all { toggle_in_both(tab, edit twin, bridge) }
  (tab, twin)
}

pub fn run_both(tab: BrowserTab, edit twin: Shift, minutes: Int) {
  model.step_until(edit twin, twin.now + minutes * 60)
  run_until(tab, words.clock(twin.now))
}

// This goes by the keyboard, so that the pointer stays where it is.
pub fn toggle_in_both(tab: BrowserTab, edit twin: Shift, bridge: Bridge) {
  tab.press_in(css(".trouble button", showing: bridge.title), "enter")
  twin.obey(:toggle(bridge))
}

pub fn read_coverage(tab: BrowserTab, twin: Shift) {
  covered = coverage.covered(twin.network, twin.crews)
  gaps = coverage.gaps(twin.network, twin.crews)
  expect tab.texts(css(".covered")) == [words.percent(covered)]
  expect tab.count(css(".gap.open")) == gaps.size
  expect Band.all.map(band => tab.attribute(css(".road.{band.name}"), "d") else "")
    == shading.paths(twin.network, twin.crews)

  var named: List<Text> =
    coverage.exposures(gaps).map(it => "{it.neighborhood.title} {it.residents.with_commas()}")
  if named.size > 5 { named = named[..5] + ["and {named.size - 5} more"] }
  expect tab.texts(css(".exposures li")) == named
}
