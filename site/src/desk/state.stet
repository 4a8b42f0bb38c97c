// The shift that's being worked, and its clock.
import ../rules/demand
import ../rules/roads { step_seconds }
import ../rules/shift { Shift }

// A speed's rate is the number of the county's seconds that pass in a real one.
pub table Speed | title: Str | rate: F64 {
  slow          | "30×"      | 30.0
  steady        | "90×"      | 90.0
  fast          | "600×"     | 600.0
}

pub var today = Shift(1, [demand.opening_call])
pub var speed = Speed.steady
pub var is_running = false

pub fn toggle_clock() { @is_running = not @is_running and not @today.is_over() }

pub fn set_speed(chosen: Speed) { @speed = chosen }

task run_clock {
  run while @is_running

  var last_frame = await Window.next_frame(), owed = 0.0
  loop {
    frame = await Window.next_frame()

    // A hidden tab gets no frames, so a long gap counts as a short one.
    owed += min(frame - last_frame, 250.0) / 1000.0 * @speed.rate
    last_frame = frame
    while owed >= F64(step_seconds) and @is_running {
      owed -= F64(step_seconds)
      step()
    }
  }
}

fn step() {
  @today.step()
  if @today.is_over() { @is_running = false }
}
