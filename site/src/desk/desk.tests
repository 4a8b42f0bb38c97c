// These tests work the same shift twice, on the page and with the rules alone, and read the page
// back against the rules. So they check that each part is given the right crews, roads and time.
import random
import test_tabs { BrowserTab, becomes_true, css, open_tab, role, wait }
import ../rules/advice
import ../rules/county { Place }
import ../rules/dispatch
import ../rules/helpers as model
import ../rules/notices
import ../rules/rerun
import ../rules/roads { Bridge }
import ../rules/shift { Shift }
import ../rules/standby { Effect, Move }
import ../words
import ./helpers {
  desk_at, move_crew, order_break, pick, previewed_gains, previewed_losses, run_until,
}
import ./twins { hard_start, read_coverage, run_both, toggle_in_both }

with test_tabs

fn read_calls(tab: BrowserTab, twin: Shift) {
  open = dispatch.in_order(twin.open_calls())
  expect tab.texts(css(".open-call time"))
    == open.map(call => words.stopwatch(twin.now - call.received_at))
  expect tab.texts(css(".open-call small")).count(line => line.ends_with("no crew yet"))
    == open.size - twin.crews.count(crew => crew.duty is :responding(_))
  expect tab.texts(css(".open-call .diverted"))
    == open
      .filter_map(call => twin.diversions(call).max_by(change => change.at))
      .map(change => "Medic {change.crew} was diverted at {words.clock(change.at)}")
}

fn read_offers(tab: BrowserTab, twin: Shift) {
  expect tab.texts(css(".offer b")) == twin.offers().map(
    it => "Medic {it.crew} could reach {it.call.place.title} {words.span(it.saving)} sooner than Medic {it.relieved}"
  )
  expect tab.texts(css(".offer p"))
    == twin.offers().filter_map(it => model.expected_delay(twin, it)).map(((call, delay)) => {
      (minutes, seconds) = (delay.abs() / 60, delay.abs() % 60)
      var parts = List<Text>()
      if minutes > 0 { parts.push("{minutes} min") }
      if seconds > 0 { parts.push("{seconds} s") }
      parts.push(if delay > 0 { "later" } else if delay < 0 { "sooner" } else { "just as soon" })
      "It would leave the {call.urgency.name} call at {call.place.title}, which would be reached {parts.join(" ")}."
    })
}

fn read_cards(tab: BrowserTab, twin: Shift) {
  cards = advice.suggestions(twin.network, twin.crews, twin.now).map(it => it.proposal)
  moves = cards.flat_map(card => card.moves)
  expect tab.texts(css(".gain")) == cards.map(
    card => "+{(card.outlook.with_moves - card.outlook.without).with_commas()} residents"
  )
  expect tab.texts(css(".outcome")) == cards.map(card => {
    (without, with_it) =
      (words.percent(card.outlook.without), words.percent(card.outlook.with_moves))
    "At {words.clock(card.outlook.done_at)}: {without} without this move, {with_it} with it"
  })

  expect tab.texts(css(".way")) == moves.map(move => "{start_of(twin, move)} → {move.to.title}")
  expect tab.texts(css(".leg time")) == moves.map(
    move => words.minutes(twin.network.seconds(twin.crew(move.crew).position, move.to))
  )
  expect tab.texts(css(".move .cost")) == moves.filter_map(move => warning(twin, move))
}

// Drives the crew on toward its post, until it's at a junction.
fn start_of(twin: Shift, move: Move) -> Text {
  crew = twin.crew(move.crew)
  if crew.position.is_at(crew.post) { return crew.post.title }
  var position = copy crew.position
  while not position.is_at(position.ahead) { position = twin.network.step(position, crew.post) }
  "Near {position.ahead.title}"
}

fn warning(twin: Shift, move: Move) -> Text? {
  match try advice.break_cost(twin.network, twin.crew(move.crew), move.to, twin.now) {
    :lost => "Medic {move.crew} would lose its break."
    :delayed => "Medic {move.crew} would get its break late."
  }
}

// The shift has to be hard enough for each of these to show.
const rare_phrases: List<Text> = [
  "no crew yet",
  "was diverted",
  "would lose its break",
  "would get its break late",
  "No crew is free",
  "Near ",
  "sooner than",
]

test "through a hard shift, the desk shows the coverage, calls and cards that the rules give" {
  set_time_limit(120s)
  var (tab, twin) = hard_start()
  var seen = Set<Text>()
  while twin.now < 4 * 3600 {
    if twin.now % 3600 == 0 {
      tab.click("Start a busy hour")
      twin.obey(:busy_hour)
    }

    run_both(tab, edit twin, minutes: 5)
    read_coverage(tab, twin)
    read_calls(tab, twin)
    read_offers(tab, twin)
    read_cards(tab, twin)
    screen = tab.screen()
    for phrase in rare_phrases {
      if screen.contains(phrase) { seen.add(phrase) }
    }
  }

  expect rare_phrases.all(phrase => seen.has(phrase))
}

test "through a busy shift with bridges that come and go, each notice owns up to the call it'd leave" {
  set_time_limit(120s)
  tab = desk_at("14:00")
  var twin = rerun.opening(1), rng = random.new(36), lines = List<Text>()
  while twin.now < 6 * 3600 - 60 {
    if not twin.is_busy() {
      tab.click("Start a busy hour")
      twin.obey(:busy_hour)
    }

    if rng.below(4) == 0 { toggle_in_both(tab, edit twin, Bridge.all[rng.below(3)]) }

    run_both(tab, edit twin, minutes: 1)
    read_offers(tab, twin)
    lines.append(tab.texts(css(".offer p")))
  }

  expect ["later.", "sooner.", "just as soon."].all(end => lines.any(line => line.ends_with(end)))
}

fn has_big_card(shift: Shift) -> Bool {
  advice.suggestions(shift.network, shift.crews, shift.now).any(it => it.proposal.gain() >= 8000)
}

// She turns down every move, so she should be asked once for each set of free crews that has one.
test "all through a shift, the clock stops for each new notice, and each big move not turned down" {
  set_time_limit(180s)
  tab = open_tab("/")
  var twin = rerun.opening(1), was_asked = true, noticed = Set<(Int, Int)>(), offered = Set<Int>()
  tab.set_frame_rate(4)
  if each(false, true) {
    tab.click("Close Mill Bridge")
    twin.obey(:toggle(:mill))
  }

  tab.click("600×")
  while twin.now < 4 * 3600 {
    were_free = twin.crews.map(crew => crew.is_free())
    twin.step()
    if twin.crews.map(crew => crew.is_free()) != were_free { was_asked = false }
    shown = notices.notices(twin.network, twin.crews, twin.now)
    count_before = noticed.size + offered.size
    for notice in shown { noticed.add((notice.crew, notice.due_at)) }
    for offer in twin.offers() { offered.add(offer.call.number) }
    is_new = noticed.size + offered.size > count_before
    if not is_new and (was_asked or not has_big_card(twin)) { continue }

    was_asked = has_big_card(twin)
    tab.click("Not now")
    expect becomes_true(30s, () => tab.is_visible("The clock is waiting for you."))
    expect tab.texts(css(".clock")) == [words.clock(twin.now)]
    read_cards(tab, twin)
    read_offers(tab, twin)
    expect tab.texts(css(".notice b"))
      == shown.map(it => "Medic {it.crew} starts its break at {words.clock(it.starts_at)}")
  }

  expect noticed.size >= 3 and offered.size >= 1
}

test "the figures on her own moves allow for closed bridges, and for crews on the road" {
  var (tab, twin) = hard_start()
  move_crew(tab, 5, "Market Square")
  twin.obey(:moves([Move { crew: 5, to: :market }]))
  run_both(tab, edit twin, minutes: 5)
  crew = twin.crew(each(2, 5))
  pick(tab, crew.number)

  expect tab.texts(css(".choice text"))
    == county.posts.filter(post => post != crew.post).flat_map(post => {
      moves = [Move { crew: crew.number, to: post }]
      gain = standby.outlook_of(twin.network, twin.crews, moves, twin.now).gain()
      [words.signed(gain), words.minutes(twin.network.seconds(crew.position, post))]
    })
}

// The clock is stopped, so a crew that has to turn around hasn't yet done so.
test "a card says where a crew is, even if it has just been sent the other way" {
  tab = desk_at("16:09")
  var twin = model.unmoved_until(1, 129 * 60)
  (post, start) = each((Place.quarry, "Near Market Square"), (Place.long_acre, "Near Union Street"))
  move_crew(tab, 7, post.title)
  twin.obey(:moves([Move { crew: 7, to: post }]))
  read_cards(tab, twin)
  expect tab.texts(css(".way")).any(way => way.starts_with(start))
}

test "the meter is as full as the county is covered" {
  expect open_tab("/").attribute(css(".meter div"), "style")?.contains("width: 83.46") == true
}

// `control` is the part of it that's pointed at or given the focus.
data Previewable { selector: Text, control: Text, effect: Effect }

// Returns each card, each notice's Start now and each post that's on show, with what it would do.
fn previewables(twin: Shift, picked: Int?) -> List<Previewable> {
  var found = List<Previewable>()
  for card in advice.suggestions(twin.network, twin.crews, twin.now) {
    control = "[aria-label='Accept the move to {card.target.title}']"
    found.push(Previewable {
      selector: ".move:has({control})",
      control,
      effect: card.proposal.outlook.effect,
    })
  }

  for notice in notices.notices(twin.network, twin.crews, twin.now) {
    control = ".notice [aria-label^='Start now: Medic {notice.crew}']"
    found.push(Previewable { selector: control, control, effect: Effect { lost: notice.places } })
  }

  crew = picked else return found
  for to in county.posts.filter(post => post != twin.crew(crew).post)[..3] {
    control = ".choice[aria-label^='Send to {to.title}']"
    effect = standby.outlook_of(twin.network, twin.crews, [Move { crew, to }], twin.now).effect
    found.push(Previewable { selector: control, control, effect })
  }

  found
}

// Asks the browser what has the pointer and the focus, and expects the map to show one of those.
fn read_preview(tab: BrowserTab, shown: [Previewable]) {
  var pointed = shown.filter(it => tab.count(css("{it.selector}:is(:hover, :focus-within)")) > 0)
  if pointed.any(it => it.selector.starts_with(".choice")) {
    pointed.retain(it => not it.selector.starts_with(".move"))
  }

  effects: List<Effect> = if pointed.is_empty() {
    [Effect {}]
  } else {
    pointed.map(it => it.effect)
  }

  drawn = (tab.count(css(".arrow")), previewed_gains(tab), previewed_losses(tab))
  expect effects.map(it => (it.moves.size, titles(it.gained), titles(it.lost))).has(drawn)
}

fn titles(places: [Place]) -> List<Text> { places.map(place => Text(place.title)).sorted() }

test "wherever the pointer and the focus go as the clock runs, the map previews what has them" {
  set_time_limit(300s)
  (start, seed) = each((0, 1), (50, 2), (210, 3))
  tab = desk_at(words.clock(start * 60))
  var twin = model.unmoved_until(1, start * 60), picked: Int? = none, rng = random.new(seed)
  for _ in 0..120 {
    controls: List<Text> = previewables(twin, picked).map(it => it.control) + [".run"]
    control = css(controls[rng.below(controls.size)])
    free = twin.crews.filter(crew => crew.is_free())
    match rng.below(8) {
      0..=2 => tab.hover(control)
      3..=5 => tab.focus(control)
      6 if not free.is_empty() => {
        crew = free[rng.below(free.size)].number
        tab.press_in(css("[data-row='{crew}']"), "enter")
        picked = if picked == crew { none } else { crew }
      }
      _ if picked is not none => {
        tab.press("escape")
        picked = none
      }
      else => for _ in 0..rng.below(10) {
        run_both(tab, edit twin, minutes: 1)
        read_preview(tab, previewables(twin, picked))
      }
    }

    read_preview(tab, previewables(twin, picked))
  }
}
