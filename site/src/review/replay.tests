// These tests read the replay back against each step of a shift that was worked by the rules alone.
import random
import test_tabs { css, role }
import ../desk/helpers { order_break, run_until }
import ../desk/twins { hard_start, read_coverage, run_both, toggle_in_both }
import ../rules/findings
import ../rules/roads { Bridge }
import ../rules/shift { Shift }

with test_tabs

test "the replay shows what the desk did, with the bridges that were closed" {
  set_time_limit(120s)
  var (tab, twin) = hard_start()
  var past = List<Shift>()
  for _ in 0..8 {
    past.push(twin)
    run_both(tab, edit twin, minutes: 5)
  }

  tab.click("Review")
  for moment in past {
    tab.type("Replay", "{moment.now / 60}")
    read_coverage(tab, moment)
  }
}

// The shift is reviewed on the minute, just as a break is lost, and has no frame for that minute.
test "each button in the review's lists replays its own step, after the orders given then" {
  set_time_limit(120s)
  var (tab, twin) = hard_start()
  var rng = random.new(1), past = List<Shift>()
  tab.click("Start a busy hour")
  twin.obey(:busy_hour)
  while twin.now < 105 * 60 {
    for _ in 0..6 {
      past.push(twin)
      twin.step()
    }

    run_until(tab, words.clock(twin.now))
    crew = rng.between(1, 8)
    if twin.crew(crew).can_obey(:start, twin.now) {
      order_break(tab, crew, "Start now")
      twin.obey(:for_break(crew, :start))
    }

    if rng.below(3) == 0 { toggle_in_both(tab, edit twin, Bridge.all[rng.below(3)]) }
  }

  past.push(twin)
  lists: List<(Text, List<Int>)> = [
    ("Calls", twin.calls.map(call => call.received_at)),
    ("Lost breaks", findings.lost_breaks(twin).map(it => it.lost_at)),
    ("Breaks taken", findings.taken_breaks(twin).map(it => it.started_at)),
  ]
  expect lists.all(((_, times)) => not times.is_empty()) and lists[1].1.has(twin.now)
  tab.click("Review")
  for (list, times) in lists {
    tab.click(role(:tab, list))
    for row, time in times.sorted() {
      tab.press_in(css(".part tbody tr:nth-child({row + 1}) button"), "enter")
      moment = past[time / 10]
      expect tab.texts(css(".replay time")) == [words.exact_clock(time)]
      expect tab.count(css(".call")) == moment.open_calls().size
      for call in moment.open_calls() { expect tab.count(css("[data-call='{call.number}']")) == 1 }
      for crew in moment.crews {
        expect tab.count(css(".{words.status_of(crew).name}[data-crew='{crew.number}']")) == 1
      }

      read_coverage(tab, moment)
    }
  }
}
