// The shift that's being worked, its clock, and what the dispatcher can do to it.
import router
import widgets/dialog
import widgets/toasts
import ./rules/advice
import ./rules/breaks { BreakOrder }
import ./rules/county { Place }
import ./rules/notices
import ./rules/pacing { Event, Pacing, Subject }
import ./rules/rerun
import ./rules/roads { Bridge, step_seconds }
import ./rules/standby { Move, Outlook }
import ./rules/takeover { Offer }

// A speed's rate is the number of the county's seconds that pass in a real one.
pub table Speed | title: Str | rate: F64 {
  slow          | "30×"      | 30.0
  steady        | "90×"      | 90.0
  fast          | "600×"     | 600.0
}

pub table Screen | title: Str {
  desk           | "Dispatch"
  review         | "Review"
}

pub var today = rerun.opening(1)
pub var screen = Screen.desk
pub var speed = Speed.steady

var clock = Pacing(stops_for_big_ones: true)
pub live pace = @clock.pace
pub live stops_for_big_ones = @clock.stops_for_big_ones

// This is the crew for which a post is being picked. No time passes meanwhile, so it stays free.
pub var picked: Int? = none

pub live suggestions = if @today.is_over() {
  []
} else {
  advice.suggestions(@today.network, @today.crews, @today.now)
}

pub live break_notices = notices.notices(@today.network, @today.crews, @today.now)
pub live offers = @today.offers()

// Returns what a move of her own would do.
pub fn outlook_of(crew: Int, post: Place) -> Outlook {
  standby.outlook_of(@today.network, @today.crews, [Move { crew, to: post }], @today.now)
}

pub fn can_pick(crew: Int) -> Bool { @today.crew(crew).is_free() and not @today.is_over() }

// Picking the same crew again lets it go.
pub fn pick(crew: Int?) {
  @picked = if crew is some(number) and can_pick(number) and crew != @picked { crew } else { none }
}

pub fn move_picked(post: Place) {
  crew = @picked else return
  @today.obey(:moves([Move { crew, to: post }]))
  after(:move)
}

pub fn accept(moves: [Move]) {
  if @today.accept(moves) { after(:move) } else { toasts.show("That move would no longer help.") }
}

pub fn accept_best() {
  if @screen == :desk and @suggestions.first() is some(best) { accept(best.proposal.moves) }
}

pub fn order_break(crew: Int, order: BreakOrder) {
  @today.obey(:for_break(crew, order))
  after(:break_order)
}

pub fn take_over(offer: Offer) {
  @today.obey(:take_over(offer.call.number, offer.crew))
  after(:take_over)
}

pub fn toggle_bridge(bridge: Bridge) {
  @today.obey(:toggle(bridge))
  after(:bridge)
}

pub fn start_busy_hour() { @today.obey(:busy_hour) }

fn after(event: Event) {
  if event.is_decision { @picked = none }
  subjects = @break_notices.map(notice => Subject.rest(notice.crew, notice.due_at))
    + @offers.map(offer => Subject.call(offer.call.number))
  @clock.follow(event, @today, subjects, has_big_move)
}

fn has_big_move() -> Bool { @suggestions.any(pacing.is_big) }

pub fn set_stops_for_big_ones(is_on: Bool) { @clock.set_stops(is_on, @today, has_big_move()) }

pub fn toggle_clock() {
  if @today.is_over() { return }
  show(:desk)
  if @pace == :running { pause() } else { @clock.run(@today, has_big_move()) }
}

pub fn pause() { @clock.pause() }

// The clock never runs behind the review.
pub fn show(chosen: Screen) {
  @picked = none
  @screen = chosen
  if chosen == :review { pause() }
}

pub fn set_speed(chosen: Speed) { @speed = chosen }

pub action start_day(day: Int) {
  skip if running

  if not @today.is_over() {
    is_sure = await dialog.confirm(
      "Abandon this shift?",
      detail: "It isn't over, and its review will be lost.",
      accept: "Abandon it",
      is_destructive: true,
    )
    if not is_sure { return }
  }

  @today = rerun.opening(day)
  @clock = Pacing(@stops_for_big_ones)
  show(:desk)
}

// Nothing is saved, so leaving the page loses the shift and its review.
task guard_shift {
  run while @today.now > 0 or not @today.orders.is_empty()

  await router.ask_before_leaving("Leave this shift? It isn't saved.")
}

task run_clock {
  run while @pace == :running and @picked is none

  var last_frame = await Window.next_frame(), owed = 0.0
  loop {
    frame = await Window.next_frame()

    // A hidden tab gets no frames, so a long gap counts as a short one.
    owed += min(frame - last_frame, 250.0) / 1000.0 * @speed.rate
    last_frame = frame
    while owed >= F64(step_seconds) and @pace == :running {
      owed -= F64(step_seconds)
      step()
    }
  }
}

fn step() {
  @today.step()
  after(:step)
  if @today.is_over() { show(:review) }
}
