import test_tabs { BrowserTab, css, open_tab, wait }
import ./helpers { crew_row, desk_at, move_crew, run_until }

with test_tabs

const relay = "Accept the move to Market Square"
const waiting = "The clock is waiting for you."

test "each proposal says what it gains, who drives where and for how long" {
  tab = open_tab("/")
  expect tab.texts(css(".gain")) == ["+14,200 residents", "+13,500 residents", "+7,500 residents"]
  expect tab.texts(css(".outcome"))[..2] == [
    "At 14:07: 83.4% without this move, 97.1% with it",
    "At 14:12: 83.4% without this move, 96.5% with it",
  ]
  expect tab.texts(css(".way")) == [
    "Larch Green → Mill Lane",
    "Campus Gate → Market Square",
    "Observatory → Campus Gate",
    "Barley End → West Circle",
  ]
  expect tab.texts(css(".leg time")) == ["8 min", "12 min", "10 min", "3 min"]
  expect tab.texts(css(".effect"))[1]
    == "Gains in Old Town and Ropewalk. Losses in Eastfield, Juniper Hills and 1 more."
  expect tab.texts(css(".relay")) == ["Two crews spare Medic 7 a 22 min drive."]
}

test "pointing at a proposal shows its routes, and what it covers and exposes" {
  tab = open_tab("/")
  expect tab.count(css(".arrow")) == 1
  tab.hover(relay)
  expect tab.count(css(".arrow")) == 2 and tab.count(css(".district.gained")) == 5
  expect tab.count(css(".district.lost[data-place='Observatory']")) == 1
  expect tab.count(css(".district.lost[data-place='Campus Gate']")) == 0
}

test "an accepted move brings the coverage that it promised" {
  tab = open_tab("/")
  expect tab.is_visible(waiting)
  expect tab.texts(css(".outcome"))[2] == "At 14:02: 83.4% without this move, 90.7% with it"
  tab.click("Accept the move to West Circle")
  expect crew_row(tab, 4) == ["Moving up", "To West Circle, 3 min"]
  if tab.is_visible(waiting) { tab.click("Not now") }
  wait(2100ms)
  expect crew_row(tab, 4) == ["Standing by", "West Circle"]
  expect tab.texts(css(".covered")) == ["90.7%"]
}

test "accepting a relay sends both crews, and starts the clock" {
  tab = open_tab("/")
  tab.click(relay)
  expect crew_row(tab, 5) == ["Moving up", "To Market Square, 12 min"]
  expect crew_row(tab, 7) == ["Moving up", "To Campus Gate, 10 min"]
  expect tab.is_visible("Pause") and not tab.is_visible(waiting)
}

test "a double click doesn't accept the card that slides under it" {
  tab = open_tab("/")
  tab.double_click("Accept the move to West Circle")
  expect tab.count(css(".crew.moving")) == 1
}

test "the clock waits again when the next call opens a big gap, unless it's told not to" {
  stops = each(true, false)
  tab = open_tab("/")
  tab.click(if stops { "Not now" } else { "Stop for big ones" })
  wait(10100ms)
  expect tab.is_visible(waiting) == stops
  expect tab.texts(css(".clock")) == [if stops { "14:12" } else { "14:15" }]
}

// At 14:53 Medics 3, 5 and 8 are proposed, and Medic 2 twice. Only Medic 2's break, at 15:00, is
// near enough to suffer.
test "a proposal says when it would make a crew's break late" {
  tab = desk_at("14:00")
  expect tab.count(css(".cost")) == 0
  run_until(tab, "14:53")
  expect tab.texts(css(".cost"))
    == ["Medic 2 would get its break late.", "Medic 2 would get its break late."]
}

// At 15:49:50 a move that gains 11,000 first passes the check, though no crew has come or gone.
test "the clock waits for a big move that turns up while the same crews are free" {
  tab = desk_at("15:49")

  // The cards that are on show as this minute begins have gone by 15:49:30.
  wait(30s / 600)
  expect tab.count(css(".move")) == 0
  tab.click("Stop for big ones")
  wait(2s)
  expect tab.is_visible(waiting) and tab.texts(css(".clock")) == ["15:49"]
  expect tab.texts(css(".gain"))[0] == "+11,000 residents"
}

// A day always begins with the clock waiting.
test "with its stops turned off, the clock doesn't go on waiting for a second move" {
  tab = open_tab("/")
  tab.click("Stop for big ones")
  wait(1s)
  for label in ["Review", "Try this day again", "Abandon it"] { tab.click(label) }
  move_crew(tab, 8, "Cider Press")
  expect tab.texts(css(".gain"))[0] == "+17,100 residents"
  expect tab.is_visible("Pause") and not tab.is_visible(waiting)
}

test "the clock goes on waiting if a move of 8,000 is left, but not for one of 7,800" {
  (crew, left, waits) = each((1, "+8,000 residents", true), (8, "+7,800 residents", false))
  tab = open_tab("/")
  tab.click("Close Harbor Bridge")
  move_crew(tab, crew, "Market Square")
  expect tab.texts(css(".gain")).has(left) and tab.is_visible(waiting) == waits
}

// Medic 3 is about to come free, and will cover most of what Medic 2 would from Mill Lane.
test "the cards are ranked, and their gains counted, as of when each move is done" {
  tab = desk_at("14:37")
  expect tab.texts(css(".covered")) == ["60.5%"]
  expect tab.texts(css(".gain"))[0] == "+9,400 residents"
  expect tab.texts(css(".outcome"))[0] == "At 14:42: 85.9% without this move, 95.0% with it"
  expect tab.texts(css(".leg .disc"))[0] == "8" and tab.texts(css(".way b"))[0] == "Cider Press"
}

test "a move that would gain only 400 gets no card, and none is big enough to stop the clock" {
  tab = desk_at("14:46")
  alone = tab.texts(css(".move")).filter(card => not card.contains("Two crews"))
  expect not alone.any(card => card.contains("8 Long Acre → Cider Press"))
  gains = tab.texts(css(".gain")).map(gain => gain.cut(' ').0.replace(",", "").to_int())
  expect not gains.is_empty() and gains.all(gain => gain is some(n) and 1000 <= n < 8000)
}

// Medic 7 would settle at the Observatory at 16:33, and at Customs House at 16:20.
test "a card doesn't warn of a break that it brings forward" {
  tab = desk_at("16:09")
  expect tab.texts(css(".gain"))[0] == "+14,800 residents"
  expect tab.texts(css(".outcome"))[0] == "At 16:15: 68.5% without this move, 82.8% with it"
  expect tab.texts(css(".leg .disc"))[0] == "7" and tab.texts(css(".way b"))[0] == "Customs House"
  expect not tab.texts(css(".move"))[0].contains("break")
}

// Medic 7 is on Market Bridge, on its way back to the Observatory.
test "a card starts a crew that's on the road from the junction that it will reach next" {
  expect desk_at("16:09").texts(css(".way"))[0] == "Near Union Street → Customs House"
}

test "of two cards the map shows the one that she turned to last, and then the other again" {
  tab = open_tab("/")
  tab.focus(relay)
  tab.hover("Accept the move to West Circle")
  expect tab.texts(css(".move.shown .gain")) == ["+7,500 residents"]
  tab.hover(css(".clock"))
  expect tab.texts(css(".move.shown .gain")) == ["+13,500 residents"]
  tab.focus("Run")
  expect tab.texts(css(".move.shown .gain")) == ["+14,200 residents"]
  expect tab.count(css(".arrow")) == 1 and tab.count(css(".gained, .lost")) == 0
}

test "when there's no card, the panel says why" {
  set_time_limit(120s)
  status = css(".prompt p")
  tab = desk_at("15:31")
  expect tab.texts(status) == ["No crew is free to move."]
  run_until(tab, "15:53")
  expect tab.texts(status) == ["No move is worth proposing just now."]
  run_until(tab, "20:00")
  tab.click("Dispatch")
  expect tab.texts(status) == ["The shift is over."]
}
