import test_tabs { BrowserTab, css, wait }
import ./helpers { break_line, desk_at, previewed_losses, run_until }

with test_tabs

fn headings(tab: BrowserTab) -> List<Text> { tab.texts(css(".notice b")) }

test "a notice gives a costly break's crew, time, cost and neighborhoods" {
  set_time_limit(120s)
  tab = desk_at("17:39")
  expect headings(tab) == ["Medic 1 starts its break at 17:40"]
  run_until(tab, "17:40")
  expect headings(tab) == ["Medic 1 starts its break at 17:40", "Medic 3 starts its break at 17:45"]
  expect tab.texts(css(".notice p")) == [
    "It costs 9,100 residents, in Oxley, Millbrook, Crow Fell and Larchwood.",
    "It costs 17,100 residents, in Old Town and Ropewalk.",
  ]
  run_until(tab, "17:41")
  expect headings(tab) == ["Medic 3 starts its break at 17:45"]
}

test "a notice offers both orders, and goes once either is given" {
  set_time_limit(120s)
  tab = desk_at("17:40")
  (label, status, line) = each(
    ("Hold Medic 3's break", "Standing by", "Break at 18:30, held"),
    ("Start now: Medic 3's break", "On a break", ""),
  )
  tab.press_in(label, "enter")
  expect headings(tab) == ["Medic 1 starts its break at 17:40"]
  expect tab.texts(css("[data-row='3'] b")) == [status] and break_line(tab, 3).join("") == line
}

test "a notice's Start now previews the cost, until the notice goes" {
  set_time_limit(120s)
  tab = desk_at("17:41")
  start = "Start now: Medic 3's break"
  tab.hover(start)
  expect previewed_losses(tab).size == 5
  tab.hover(css(".clock"))
  expect previewed_losses(tab).is_empty()
  tab.focus(start)
  expect previewed_losses(tab)
    == ["Cathedral Close", "Chandlers Row", "Guildhall", "Market Square", "St. Bride's"]
  run_until(tab, "18:01")
  expect tab.texts(css("[data-row='3'] b")) == ["Standing by"] and previewed_losses(tab).is_empty()
}

test "a double click doesn't answer the notice that slides under it" {
  set_time_limit(120s)
  tab = desk_at("17:40")
  tab.click("Pause")
  tab.double_click("Hold Medic 1's break")
  expect headings(tab) == ["Medic 3 starts its break at 17:45"]
}
