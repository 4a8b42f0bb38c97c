import test_tabs { BrowserTab, css, open_tab, wait }
import ../words

const times: List<Text> = List.filled_by(360, minute => words.clock(minute * 60))

// Opens day 1, and runs it with no orders until a time such as "14:37".
pub fn desk_at(time: Str) -> BrowserTab {
  tab = open_tab("/")
  tab.set_frame_rate(4)
  tab.click("600×")
  tab.click("Stop for big ones")
  run_until(tab, time)
  tab
}

// The clock has to be running at 600×, and on the minute.
pub fn run_until(tab: BrowserTab, time: Str) {
  wait(100ms * (minute_of(time) - minute_of(tab.texts(css(".clock"))[0])))
  expect tab.texts(css(".clock")) == [time]
}

fn minute_of(time: Str) -> Int { times.find(time) else panic("that isn't in the shift") }

pub fn pick(tab: BrowserTab, crew: Int) { tab.click(css("[data-row='{crew}']")) }

// Returns what a crew's row says of its next break.
pub fn break_line(tab: BrowserTab, crew: Int) -> List<Text> {
  tab.texts(css("[data-row='{crew}'] .due"))
}

pub fn send(tab: BrowserTab, crew: Int, post: Str) {
  pick(tab, crew)
  tab.press_in(css(".choice[aria-label^='Send to {post}']"), "enter")
}

// Returns the lines that a post shows for the crew that's picked.
pub fn post_label(tab: BrowserTab, post: Str) -> List<Text> {
  tab.texts(css(".choice[aria-label^='Send to {post}'] text"))
}
