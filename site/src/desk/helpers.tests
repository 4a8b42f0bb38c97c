import test_tabs { BrowserTab, css, open_tab, role, wait }
import ../rules/county { Place }
import ../words

// These are the minutes from 14:00 to 20:00, both included.
const times: List<Text> = List.filled_by(361, minute => words.clock(minute * 60))

// Opens day 1, and runs it with no orders until a time such as "14:37". The clock is left running
// at 600×, with "Stop for big ones" off.
pub fn desk_at(time: Str) -> BrowserTab {
  tab = open_tab("/")
  tab.set_frame_rate(4)
  tab.click("600×")
  tab.click("Stop for big ones")
  run_until(tab, time)
  tab
}

// This does the same for a later day.
pub fn desk_on(day: Int, time: Str) -> BrowserTab {
  tab = desk_at("14:01")
  for next in 2..=day {
    for label in ["Review", "Start day {next}", "Abandon it", "Run"] { tab.click(label) }
    run_until(tab, "14:01")
  }

  run_until(tab, time)
  tab
}

// The clock has to be running at 600×, and on the minute.
pub fn run_until(tab: BrowserTab, time: Str) {
  wait(100ms * (minute_of(time) - minute_of(tab.texts(css(".clock"))[0])))
  expect tab.texts(css(".clock")) == [time]
}

fn minute_of(time: Str) -> Int { times.find(time) else panic("that isn't in the shift") }

pub fn is_waiting_at(tab: BrowserTab, time: Str) -> Bool {
  tab.is_visible("The clock is waiting for you.") and tab.texts(css(".clock")) == [time]
}

// Turns the stops on, and runs the clock past any big move that's on show.
pub fn turn_stops_on(tab: BrowserTab) {
  for label in ["Pause", "Stop for big ones", "Run"] { tab.click(label) }
}

pub fn pick(tab: BrowserTab, crew: Int) { tab.click(css("[data-row='{crew}']")) }

// Returns what a crew's row says that it's doing, and where.
pub fn crew_row(tab: BrowserTab, crew: Int) -> List<Text> {
  tab.texts(css("[data-row='{crew}'] .lines *"))
}

pub fn radio(tab: BrowserTab) -> List<Text> { tab.texts(css(".radio li")) }

// Returns what a crew's row says of its next break.
pub fn break_line(tab: BrowserTab, crew: Int) -> List<Text> {
  tab.texts(css("[data-row='{crew}'] .due"))
}

pub fn break_menu(crew: Int) -> Text { "Orders for Medic {crew}'s break" }

// Returns the orders that a crew's row offers for its break.
pub fn break_orders(tab: BrowserTab, crew: Int) -> List<Text> {
  if not tab.is_visible(break_menu(crew)) { return [] }
  tab.click(break_menu(crew))
  orders = tab.texts(role(:menuitem))
  tab.press("escape")
  orders
}

pub fn order_break(tab: BrowserTab, crew: Int, order: Str) {
  tab.click(break_menu(crew))
  tab.click(css("[role=menuitem]", showing: order))
}

// These return the places that the map's preview shows as lost or gained, in the alphabet's order.
pub fn previewed_losses(tab: BrowserTab) -> List<Text> { previewed(tab, "lost") }

pub fn previewed_gains(tab: BrowserTab) -> List<Text> { previewed(tab, "gained") }

fn previewed(tab: BrowserTab, change: Str) -> List<Text> {
  if tab.count(css(".district.{change}")) == 0 { return [] }
  Place.all
    .map(place => Text(place.title))
    .filter(title => tab.count(css(".district.{change}[data-place=\"{title}\"]")) > 0)
    .sorted()
}

pub fn move_crew(tab: BrowserTab, crew: Int, post: Str) {
  pick(tab, crew)
  tab.press_in(css(".choice[aria-label^='Send to {post}']"), "enter")
}

// Returns the lines that a post shows for the crew that's picked.
pub fn post_label(tab: BrowserTab, post: Str) -> List<Text> {
  tab.texts(css(".choice[aria-label^='Send to {post}'] text"))
}

// Opens the review's list of calls, and returns the wait and the notes of the latest at a place.
pub fn last_call_at(tab: BrowserTab, place: Str) -> (Text, Text) {
  tab.click("Review")
  tab.click(role(:tab, "Calls"))
  cells = tab.texts(css(".part tbody td"))
  row = cells.chunks(5).list().last_where(it => it[1] == place) else panic("there's no call there")
  (row[2], row[3])
}

pub fn spot(place: Place) -> Text { css(".place[data-place=\"{place.title}\"]") }

// Brings up a place's tooltip, with the pointer or with the keyboard's ring.
pub fn open_tip(tab: BrowserTab, place: Place, by_ring: Bool) {
  if not by_ring { return tab.hover(spot(place)) }
  tab.focus(css("#place-cursor"))
  while not tab.name_of(css("#place-cursor")).starts_with(place.title) { tab.press("right") }
}
