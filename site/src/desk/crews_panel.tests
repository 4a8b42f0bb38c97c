import test_tabs { css, open_blank_tab, open_tab, role, wait }
import ./helpers {
  break_line, break_menu, break_orders, crew_row, desk_at, move_crew, order_break, pick, post_label,
  previewed_losses, radio, run_until,
}

with test_tabs

test "a row says when its crew's next break would start, or else when it would be lost" {
  tab = open_tab("/")
  expect break_line(tab, 1) == ["Break at 14:45"] and break_line(tab, 3) == ["Break by 16:00"]
}

// Medic 4 is free at 16:09, but can't have settled at Barley End by 16:15. It rests at 18:00.
test "a row goes on to the second break once the first is lost, and then says nothing" {
  set_time_limit(120s)
  tab = desk_at("16:09")
  expect break_line(tab, 4) == ["Break by 16:15"]
  run_until(tab, "16:15")
  expect break_line(tab, 4) == ["Break at 18:00"]
  run_until(tab, "18:01")
  expect break_line(tab, 4).is_empty()
}

test "a break can be started from 30 minutes before it's due, at the cost that's shown" {
  tab = desk_at("14:14")
  expect break_orders(tab, 1).is_empty()
  run_until(tab, "14:15")
  expect break_orders(tab, 1) == ["Start now costs 8,600 residents", "Hold"]
  expect tab.texts(css(".covered")) == ["70.5%"]
  order_break(tab, 1, "Start now")
  expect tab.texts(css(".covered")) == ["62.1%"] and break_orders(tab, 1).is_empty()
  expect radio(tab)[0] == "14:15 Medic 1 is on a break until 14:30."
  run_until(tab, "14:30")
  expect tab.texts(css("[data-row='1'] b")) == ["Standing by"]
  expect break_line(tab, 1) == ["Break at 17:15"]
}

test "pointing at Start now previews its cost, and the crew then rests where it is on the road" {
  tab = desk_at("16:09")
  expect crew_row(tab, 4) == ["Returning", "To Barley End, 9 min"]
  tab.click(break_menu(4))
  tab.hover("Start now costs 7,100 residents")
  expect previewed_losses(tab) == ["Tollhouse", "Weavers Court", "West Circle"]
  tab.hover("Hold")
  expect previewed_losses(tab).is_empty() and tab.texts(css(".covered")) == ["67.4%"]
  tab.click("Start now costs 7,100 residents")
  expect previewed_losses(tab).is_empty() and tab.texts(css(".covered")) == ["60.5%"]
  run_until(tab, "16:23")
  expect crew_row(tab, 4) == ["On a break", "Near Tollhouse, until 16:24"]
  run_until(tab, "16:24")
  expect crew_row(tab, 4) == ["Returning", "To Barley End, 9 min"]
}

// A call takes Medic 4 at 15:11.
test "the preview goes when the menu is closed, or when a call takes the crew" {
  tab = desk_at("15:10")
  tab.press_in(break_menu(4), "enter")
  expect not previewed_losses(tab).is_empty()
  if each(false, true) { tab.press("escape") } else { run_until(tab, "15:12") }
  expect previewed_losses(tab).is_empty()
}

test "a busy crew's break can be held and released, but not started" {
  tab = desk_at("15:05")
  order_break(tab, 4, "Hold")
  expect break_line(tab, 4) == ["Break at 16:15, held"] and break_orders(tab, 4)[1..] == ["Release"]
  run_until(tab, "15:12")
  expect break_line(tab, 4) == ["Break by 16:15, held"] and break_orders(tab, 4) == ["Release"]
  order_break(tab, 4, "Release")
  expect break_line(tab, 4) == ["Break by 16:15"] and break_orders(tab, 4) == ["Hold"]
}

test "a move's figure allows for a hold" {
  set_time_limit(120s)
  tab = desk_at("17:40")
  pick(tab, 4)
  expect post_label(tab, "Market Square")[0] == "+3,800"
  order_break(tab, 3, "Hold")
  expect break_line(tab, 3) == ["Break at 18:30, held"]
  pick(tab, 4)
  expect post_label(tab, "Market Square")[0] == "−13,300"
}

test "a crew that's picked for a move is let go when its break is started" {
  tab = desk_at("14:15")
  pick(tab, 1)
  expect tab.count(css(".choice")) == 14
  order_break(tab, 1, "Start now")
  expect tab.count(css(".choice")) == 0
}

test "each order can be given with the keyboard" {
  tab = desk_at("14:15")
  for line in ["Break at 15:30, held", "Break at 14:45"] {
    tab.press_in(break_menu(1), "enter")
    for key in ["down", "enter"] { tab.press(key) }
    expect break_line(tab, 1) == [line] and tab.is_focused(break_menu(1))
  }

  for key in ["enter", "enter"] { tab.press(key) }
  expect tab.texts(css("[data-row='1'] b")) == ["On a break"]
  expect tab.is_focused(css("[aria-label=Crews]"))
}

test "the orders work by touch on a phone, and a hold doesn't make its row any taller" {
  tab = open_blank_tab()
  tab.add_touch_screen()
  tab.resize(each(360, 660, 1280), 720)
  tab.visit("/")
  tab.set_frame_rate(4)
  for label in ["600×", "Stop for big ones"] { tab.tap(label) }
  run_until(tab, "14:15")
  height = tab.bounding_box(css("[data-row='1']")).height
  for label in [break_menu(1), "Hold"] { tab.tap(label) }
  expect break_line(tab, 1) == ["Break at 15:30, held"]
  expect tab.bounding_box(css("[data-row='1']")).height == height
  expect not tab.overflows_horizontally(css("html"))
    and not tab.overflows_horizontally(css(".roster"))
  for label in [break_menu(1), "Start now costs 8,600 residents"] { tab.tap(label) }
  expect tab.texts(css(".covered")) == ["62.1%"]
}

test "typing R in a break's menu finds Release, and doesn't open the review" {
  tab = desk_at("14:15")
  order_break(tab, 1, "Hold")
  tab.press_in(break_menu(1), "enter")
  for key in ["r", "enter"] { tab.press(key) }
  expect break_line(tab, 1) == ["Break at 14:45"]
}

test "a crew's row and the radio follow its patient to the hospital, until it's free again" {
  tab = desk_at("14:16")
  expect crew_row(tab, 3) == ["Transporting", "To St. Bride's, 4 min"]
  expect radio(tab).has("14:15 Medic 3 is taking its patient to St. Bride's.")
  run_until(tab, "14:20")
  expect crew_row(tab, 3) == ["At hospital", "St. Bride's"]
  expect radio(tab).has("14:19 Medic 3 is waiting to hand over at the hospital.")
  run_until(tab, "14:35")
  expect crew_row(tab, 3) == ["Restocking", "St. Bride's, until 14:40"]
  expect radio(tab).has("14:34 Medic 3 has handed over, and is restocking.")
  run_until(tab, "14:41")
  expect crew_row(tab, 3) == ["Returning", "To Market Square, 7 min"]
  expect radio(tab).has("14:40 Medic 3 is free again.")
}
