import test_tabs { BrowserTab, css, in_row, open_tab, role, wait }
import ../desk/helpers {
  break_line, break_orders, desk_at, desk_on, last_call_at, move_crew, order_break, pick,
  post_label, run_until,
}
import ../rules/county { Place }

with test_tabs

test "there's nothing to review before the clock has run" {
  tab = open_tab("/")
  tab.click("Review")
  expect tab.has_text(css(".empty"), "nothing to review yet")
}

// Accepts the three-minute move to West Circle, and opens the review just after 14:09. Those
// ten minutes cover 86,300 residents, then 85,200, then 87,100, and then 93,800 seven times. At
// 14:01:10 it dips to 84,700.
fn review_of_one_move() -> BrowserTab {
  tab = open_tab("/")
  tab.click("Accept the move to West Circle")
  tab.click("Stop for big ones")
  wait(6300ms)
  tab.click("Review")
  tab
}

test "the review sets the shift beside the same one with no moves" {
  tab = review_of_one_move()
  expect tab.is_visible("The shift up to 14:09")
  expect tab.texts(css(".scores tbody tr:nth-child(2) td"))
    == ["No moves", "83.4%", "83.4%", "1 of 1", "0", "0"]
  expect tab.texts(css(".scores tbody tr:nth-child(1) td"))
    == ["Your moves", "88.5%", "81.9%", "1 of 1", "1", "0"]
}

test "the replay shows the county as it was" {
  tab = review_of_one_move()
  tab.type("Replay", "0")
  expect tab.texts(css(".covered")) == ["83.4%"] and tab.count(css(".call")) == 1
  tab.type("Replay", "5")
  expect tab.texts(css(".replay time")) == ["14:05"]
  expect tab.texts(css(".covered")) == ["90.7%"] and tab.count(css(".call")) == 0
}

test "reviewing pauses the clock, and running it goes back to the desk" {
  tab = review_of_one_move()
  wait(5s)
  expect tab.texts(css(".clock")) == ["14:09"]
  tab.click("Run")
  expect tab.count(css(".desk")) == 1
}

test "the review opens by itself when the shift ends, and nothing more can be ordered" {
  set_time_limit(120s)
  tab = desk_at("20:00")
  expect tab.texts(css(".clock")) == ["20:00"]
    and tab.texts(css(".report h2")) == ["The shift is over"]
  tab.click("Dispatch")
  expect tab.is_disabled("Run")
    and tab.is_disabled("Close Mill Bridge")
    and tab.is_disabled("Start a busy hour")
  expect tab.count(css(".move")) == 0 and tab.count(css(".crew:enabled")) == 0
}

test "the chart draws each run from its own coverage" {
  tab = review_of_one_move()
  expect tab.attribute(css(".curve.as_worked"), "d") == "M0 16.5H1V17.6H2V15.8H3V9.3H10"
  expect tab.attribute(css(".curve.no_moves"), "d") == "M0 16.5H10"
}

// Medic 4 has left Oyster Hard behind by 14:01 and Windmill by 14:02, and reaches Ropewalk at
// 14:03.
test "the timeline shows when each neighborhood was exposed, and when each crew was driving" {
  tab = review_of_one_move()
  minutes = ["Old Town", "Ropewalk", "Saltmarsh", "Barley Flats", "Foundry"].flat_map(
    name => tab.texts(css("[data-lane='{name}'] .figure"))
  )
  expect minutes == ["10 min", "3 min", "9 min", "8 min", "0 min"]
  expect tab.attribute(css("[data-lane='Barley Flats'] rect"), "x") == "2"
  expect tab.attribute(css("[data-lane='Old Town'] rect[x='0']"), "opacity") == "1"
  expect tab.attribute(css("[data-lane='Old Town'] rect[x='3']"), "opacity") == "0.63"
  expect tab.attribute(css("[data-lane='Medic 4'] .moving"), "width") == "3"
  expect tab.attribute(css("[data-lane='Medic 3'] .treating"), "x") == "4"
}

test "the timeline shows how long a bridge was shut, and so does the replay" {
  tab = open_tab("/")
  tab.click("Close Harbor Bridge")
  tab.click("Run")
  wait(2300ms)
  tab.click("Reopen Harbor Bridge")
  if tab.is_visible("Not now") { tab.click("Not now") }
  wait(2s)
  tab.click("Review")
  expect tab.texts(css("[data-lane='Harbor Bridge shut'] .figure")) == ["4 min"]
  expect tab.count(css(".trouble")) == 1
  tab.type("Replay", "3")
  expect tab.texts(css(".bridge.closed text")) == ["Harbor Bridge closed"]
  tab.type("Replay", "4")
  expect tab.count(css(".bridge.closed")) == 0
}

test "dragging along the timeline moves the replay, but not past the present" {
  tab = review_of_one_move()
  scrubber = css(".scrubber")
  minute_width = tab.bounding_box(scrubber).width / 30.0
  tab.point_at(scrubber, minute_width * 4.5, 20.0)
  tab.pointer_down()
  expect tab.texts(css(".replay time")) == ["14:04"]
  tab.point_at(scrubber, minute_width * 25.0, 20.0)
  tab.pointer_up()
  tab.point_at(scrubber, 1.0, 20.0)
  expect tab.texts(css(".replay time")) == ["14:09"]
}

// Old Town has 14,200 exposed for two minutes, 11,400 for one and 7,600 for seven.
test "the worst gap is listed first, and its button replays it" {
  tab = review_of_one_move()
  tab.click(role(:tab, "Gaps"))
  expect tab.texts(css(".part tbody tr:nth-child(1) td"))
    == ["Old Town", "14:00", "10", "14,200", "93,000", "14:00"]
  expect tab.texts(css(".part tbody td:nth-child(1)"))
    == ["Old Town", "Saltmarsh", "Ropewalk", "Barley Flats"]
  tab.click(in_row("Saltmarsh", "Replay 14:02"))
  expect tab.texts(css(".replay time")) == ["14:02"] and tab.texts(css(".covered")) == ["84.2%"]
}

test "the lists of breaks and calls show a quiet start" {
  tab = review_of_one_move()
  tab.click("Lost breaks")
  expect tab.is_visible("No crew has lost a break.")
  tab.click("Breaks taken")
  expect tab.is_visible("No crew has taken a break.")
  tab.click(role(:tab, "Calls"))
  expect tab.texts(css(".part tbody td"))
    == ["Urgent: Chest pain", "Guildhall", "3:30", "", "14:00"]
}

// On day 1 with no moves, Medic 3 is out until after its window closes at 16:00. The
// ninth call loses two crews to more urgent ones.
test "a whole shift's lost breaks and diversions are listed, and agree with the timeline" {
  set_time_limit(120s)
  tab = desk_at("20:00")
  expect tab.texts(css(".lane.tall .figure"))
    == ["", "", "1 lost", "1 lost", "", "1 lost", "", "1 lost"]
  expect tab.attribute(css("[data-lane='Medic 3'] .missed"), "x") == "75"
  expect tab.attribute(css("[data-lane='Medic 3'] .missed"), "width") == "45"
  tab.click("Lost breaks")
  expect tab.texts(css(".part tbody td:first-child"))
    == ["Medic 3", "Medic 4", "Medic 8", "Medic 6"]
  expect tab.texts(css(".part tbody tr:first-child td"))
    == ["Medic 3", "15:15", "Out on a call", "16:00"]
  expect tab.texts(css(".scores tbody tr:first-child td:last-child")) == ["4"]
  tab.click("Breaks taken")
  expect tab.texts(css(".part tbody td:nth-child(3)")) == List.filled(16 - 4, "")
  expect tab.texts(css(".part tbody td:last-child"))[..3] == ["15:00", "15:10", "15:46"]
  tab.click(role(:tab, "Calls"))
  expect tab.texts(css(".part tbody tr:nth-child(9) :is(.danger, .note)"))
    == ["40:40", "Medic 4 diverted at 15:14. Medic 8 diverted at 15:30"]
}

test "a whole shift's calls sort by their waits, and its gaps come 25 to a page, worst first" {
  set_time_limit(120s)
  waits = css(".part tbody td:nth-child(3)")
  tab = desk_at("20:00")
  tab.click(role(:tab, "Calls"))
  tab.click("Waited")
  rising = tab.texts(waits)
  expect rising[..3] == ["0:10", "3:00", "3:30"] and rising[rising.size - 2..] == ["15:30", "40:40"]
  tab.click("Waited")
  expect tab.texts(waits)[..3] == ["40:40", "15:30", "13:40"]

  tab.click(role(:tab, "Gaps"))
  expect tab.has_text(css(".part"), "1–25 of 98")
  expect tab.texts(css(".part tbody tr:first-child td"))
    == ["Dockside", "14:24", "86", "9,000", "699,400", "14:24"]
}

// Runs the clock to this time, and returns the review's row for the break that's lost then.
fn break_lost_at(tab: BrowserTab, time: Str) -> List<Text> {
  run_until(tab, time)
  tab.click("Review")
  tab.click("Lost breaks")
  tab.texts(css(".part tbody tr:last-child td"))
}

test "a move isn't blamed for a break that a call had already put out of reach" {
  tab = desk_at("15:59")
  move_crew(tab, 3, "Mill Lane")
  expect break_lost_at(tab, "16:00") == ["Medic 3", "15:15", "Out on a call", "16:00"]
}

// At 15:10 Medic 1 is 20 seconds from its break.
test "a move is blamed for a break that it put out of reach, even if a call comes afterward" {
  (post, is_called_back, reason) = each(
    ("Market Square", false, "On a standby move"),
    ("Mill Lane", false, "Out on a call"),
    ("Market Square", true, "Out on a call"),
  )
  tab = desk_at("15:10")
  pick(tab, 1)
  expect post_label(tab, post).has("loses its break") == (post == "Market Square")
  tab.click("Cancel")
  move_crew(tab, 1, post)
  run_until(tab, "15:11")
  if is_called_back { move_crew(tab, 1, "Quarry Gate") }
  run_until(tab, "15:15")
  expect tab.texts(css("[data-row='1'] b")) == ["Responding"]
  expect break_lost_at(tab, "15:30") == ["Medic 1", "14:45", reason, "15:30"]
}

// At 16:31 Medic 8 is returning to Long Acre, and a call takes it at 16:36.
test "a closed bridge is blamed for a break that it put out of reach, unless it's reopened" {
  (reopens, reason) = each((false, "Held up by a closed bridge"), (true, "Out on a call"))
  tab = desk_at("16:31")
  for name in ["Mill", "Market", "Harbor"] { tab.click("Close {name} Bridge") }
  run_until(tab, "16:32")
  if reopens {
    for name in ["Mill", "Market", "Harbor"] { tab.click("Reopen {name} Bridge") }
  }

  run_until(tab, "16:37")
  expect tab.texts(css("[data-row='8'] b")) == ["Responding"]
  expect break_lost_at(tab, "17:15") == ["Medic 8", "16:30", reason, "17:15"]
}

test "a shift that isn't over is only abandoned if she's sure" {
  tab = review_of_one_move()
  tab.click("Try this day again")
  tab.press("escape")
  expect tab.is_visible("The shift up to 14:09")
  tab.click("Try this day again")
  tab.click("Abandon it")
  expect tab.is_visible("Wendle County, day 1") and tab.texts(css(".clock")) == ["14:00"]
  expect tab.texts(css("[data-row='4'] small")) == ["Barley End"]
}

test "the next day starts without a question once the shift is over" {
  set_time_limit(120s)
  tab = desk_at("20:00")
  tab.click("Start day 2")
  wait(2s)
  expect tab.is_visible("Wendle County, day 2") and tab.texts(css(".clock")) == ["14:00"]
  expect tab.count(css(".move")) == 3
}

test "an early review shows a busy hour that's under way, and a call that's still waiting" {
  tab = open_tab("/")
  tab.click("Start a busy hour")
  tab.click("Run")
  wait(1s)
  tab.click("Review")
  expect tab.texts(css("[data-lane='Busy hour'] .figure")) == ["2 min"]
  expect tab.texts(css(".scores tbody tr:first-child td"))[3] == "0 of 0"
  tab.click(role(:tab, "Calls"))
  expect tab.texts(css(".part tbody tr:first-child .note")) == ["Still waiting"]
  expect tab.count(css(".part .danger")) == 0
}

// Opens one of the review's lists of breaks, and returns this crew's rows in it.
fn rows_for(tab: BrowserTab, list: Str, crew: Int) -> List<Text> {
  tab.click("Review")
  tab.click(role(:tab, list))
  rows = tab.texts(css(".part tbody td")).chunks(4).map(cells => cells.join(" | "))
  rows.filter(row => row.starts_with("Medic {crew}"))
}

test "a break that she started is listed as hers, and its button replays it" {
  tab = desk_at("14:15")
  order_break(tab, 1, "Start now")
  run_until(tab, "14:30")
  expect rows_for(tab, "Breaks taken", 1) == ["Medic 1 | 14:45 | Started by you | 14:15"]
  tab.click(in_row("Medic 1", "Replay 14:15"))
  expect tab.texts(css(".replay time")) == ["14:15"] and tab.texts(css(".covered")) == ["62.1%"]
}

test "her break orders count in her own score alone, and not as crews moved" {
  set_time_limit(120s)
  tab = desk_at("16:09")
  order_break(tab, 4, "Start now")
  run_until(tab, "20:00")
  expect tab.texts(css(".scores tbody td:nth-child(2)")) == ["65.6%", "66.3%", "86.3%"]
  expect tab.texts(css(".scores tbody td:nth-child(5)"))[..2] == ["0", "0"]
  expect tab.texts(css(".scores tbody td:nth-child(6)")) == ["3", "4", "7"]
}

// Medic 3's second break would start at 17:45.
test "a break's note says Held only if a hold delayed it, and she didn't then start it" {
  set_time_limit(120s)
  tab = desk_at("17:40")
  order_break(tab, 3, "Hold")
  (time, order, row) = each(
    ("18:29", "", "Medic 3 | 17:45 | Held | 18:30"),
    ("17:50", "Release", "Medic 3 | 17:45 | Held | 17:50"),
    ("17:44", "Release", "Medic 3 | 17:45 |  | 17:45"),
    ("17:50", "Start now", "Medic 3 | 17:45 | Started by you | 17:50"),
  )
  run_until(tab, time)
  if order != "" { order_break(tab, 3, order) }
  wait(200ms)
  expect rows_for(tab, "Breaks taken", 3) == [row]
}

test "a hold is blamed for a break that it kept back until a call came, but not for the next one" {
  set_time_limit(120s)
  tab = desk_at("16:30")
  expect break_line(tab, 6) == ["Break at 16:34"]
  order_break(tab, 6, "Hold")
  run_until(tab, "16:35")
  expect tab.texts(css("[data-row='6'] b")) == ["Standing by"]
  expect tab.texts(css(".covered")) == ["84.8%"]
  run_until(tab, "16:39")
  expect tab.texts(css("[data-row='6'] b")) == ["Responding"]
  run_until(tab, "16:45")
  expect break_line(tab, 6) == ["Break by 19:15"]
  run_until(tab, "19:15")
  expect rows_for(tab, "Lost breaks", 6) == [
    "Medic 6 | 16:00 | Held, then out on a call | 16:45",
    "Medic 6 | 18:30 | Out on a call | 19:15",
  ]
}

// A call takes Medic 4 at 15:11, before its break is due.
test "a hold isn't blamed if it never kept the break from starting" {
  tab = desk_at("15:05")
  order_break(tab, 4, "Hold")
  expect break_lost_at(tab, "16:15") == ["Medic 4", "15:30", "Out on a call", "16:15"]
}

test "a move warns that it loses a held break, and is blamed for it" {
  tab = desk_at("15:06")
  expect break_line(tab, 1) == ["Break at 15:10"]
  order_break(tab, 1, "Hold")
  run_until(tab, "15:11")
  pick(tab, 1)
  expect post_label(tab, "Market Square").has("loses its break")
  tab.click("Cancel")
  move_crew(tab, 1, "Market Square")
  run_until(tab, "15:15")
  expect tab.texts(css("[data-row='1'] b")) == ["Responding"]
  expect break_lost_at(tab, "15:30") == ["Medic 1", "14:45", "On a standby move", "15:30"]
}

test "a break that she started is cut short only for a critical call, and then isn't taken" {
  set_time_limit(120s)
  tab = desk_at("18:19")
  expect break_orders(tab, 6)[0] == "Start now costs 16,500 residents"
  expect tab.texts(css(".covered")) == ["83.9%"]
  order_break(tab, 6, "Start now")
  expect tab.texts(css(".covered")) == ["67.9%"]
  run_until(tab, "18:20")
  expect tab.count(css(".open-call.urgent")) == 1
  run_until(tab, "18:32")
  expect tab.texts(css("[data-row='6'] b")) == ["On a break"]
  run_until(tab, "18:35")
  expect rows_for(tab, "Lost breaks", 6)
    == ["Medic 6 | 18:30 | Called off for a critical call | 18:33"]
  expect rows_for(tab, "Breaks taken", 6) == ["Medic 6 | 16:00 |  | 16:34"]
}

// On day 5 a critical call takes Medic 1 at 16:51, and its second break isn't due until 17:15.
test "the timeline marks a break that's cut short before it's due, at the time when it was" {
  set_time_limit(120s)
  tab = desk_on(5, "16:50")
  order_break(tab, 1, "Start now")
  expect break_lost_at(tab, "16:55")
    == ["Medic 1", "17:15", "Called off for a critical call", "16:51"]
  tab.click("Timeline")
  expect tab.count(css("[data-lane='Medic 1'] .missed[x='171']")) == 1
}

test "Send counts in her own score alone, not as a crew moved, and is in the call's note" {
  set_time_limit(120s)
  tab = desk_at("14:27")
  tab.click("Close Harbor Bridge")
  tab.click("Send Medic 4 to Chandlers Row")
  run_until(tab, "14:34")
  expect last_call_at(tab, "Chandlers Row") == ("10:20", "Medic 4 took over at 14:27")

  tab.click("Run")
  run_until(tab, "20:00")
  expect tab.is_visible("The shift is over")
  expect tab.texts(css(".scores tbody td:nth-child(2)"))[..2] == ["64.6%", "64.0%"]
  expect tab.texts(css(".scores tbody td:nth-child(4)"))[..2] == ["16 of 24", "14 of 24"]
  expect tab.texts(css(".scores tbody td:nth-child(5)"))[..2] == ["0", "0"]
}

// The call at Market Square loses Medic 4 at 15:14, and Medic 2 is offered for it a minute later.
test "a call's notes give its diversions and takeovers in order" {
  set_time_limit(120s)
  tab = desk_at("15:15")
  tab.click("Send Medic 2 to Market Square")
  run_until(tab, "16:00")
  expect last_call_at(tab, "Market Square").1
    == "Medic 4 diverted at 15:14. Medic 2 took over at 15:15"
}

fn replay_of(tab: BrowserTab) -> List<Text> { tab.texts(css(".replay time, .replay .covered")) }

test "Lowest counts the present step, and the replay opens on it" {
  tab = open_tab("/")
  tab.click("Run")
  wait(10s)
  expect tab.texts(css(".clock")) == ["14:12"] and tab.texts(css(".covered")) == ["70.5%"]
  tab.click("Review")
  expect tab.texts(css(".scores tbody td:nth-child(2)"))[..2] == ["83.4%", "83.4%"]
  expect tab.texts(css(".scores tbody td:nth-child(3)"))[..2] == ["70.5%", "70.5%"]
  expect replay_of(tab) == ["14:12:10", "70.5%"] and has_pin(tab, :net_lofts)
}

fn has_pin(tab: BrowserTab, place: Place) -> Bool {
  tab.count(css(".call[transform='translate({place.x} {place.y})']")) == 1
}

test "Lowest counts a dip that's over within the minute" {
  set_time_limit(120s)
  tab = desk_on(36, "20:00")
  expect tab.texts(css(".scores tbody td:nth-child(3)"))[..2] == ["0.0%", "0.0%"]
  expect replay_of(tab) == ["14:49:30", "0.0%"] and tab.count(css(".ambulance.free")) == 0
}

test "a call's or a break's button replays the very step at which it happened" {
  set_time_limit(120s)
  tab = desk_at("20:00")
  expect replay_of(tab) == ["15:30:20", "0.0%"]
  tab.click(role(:tab, "Calls"))
  tab.click("Replay 15:03")
  expect replay_of(tab)[0] == "15:03:50" and has_pin(tab, :market)
  tab.click("Breaks taken")
  tab.click("Replay 15:10")
  expect replay_of(tab)[0] == "15:10:20" and tab.count(css(".resting[data-crew='1']")) == 1

  // The slider goes by minutes, even when the replay is between two.
  expect tab.value("Replay") == "70"
  tab.press("right")
  expect replay_of(tab)[0] == "15:11"
}

test "the button for a call that came in the shift's last minute replays that very step" {
  set_time_limit(120s)
  tab = desk_on(6, "20:00")
  tab.click(role(:tab, "Calls"))
  tab.click("Replay 19:59")
  expect replay_of(tab) == ["19:59:20", "56.0%"] and has_pin(tab, :tannery)
}

test "the slider stays where it is as the replay's seconds come and go" {
  tab = review_of_one_move()
  box = tab.bounding_box("Replay")
  expect tab.texts(css(".replay time")) == ["14:01:10"]
  tab.type("Replay", "5")
  expect tab.texts(css(".replay time")) == ["14:05"] and tab.bounding_box("Replay") == box
}
