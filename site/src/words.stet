// How the page puts times, figures and duties into words.
import ./rules/county
import ./rules/crew { Crew }

// The shift begins at 14:00.
pub fn clock(seconds: Int) -> Text { "{14 + seconds / 3600}:{(seconds / 60 % 60).zero_pad(2)}" }

// This has seconds if it isn't on the minute.
pub fn exact_clock(seconds: Int) -> Text {
  if seconds % 60 == 0 { clock(seconds) } else { "{clock(seconds)}:{(seconds % 60).zero_pad(2)}" }
}

pub fn stopwatch(seconds: Int) -> Text { "{seconds / 60}:{(seconds % 60).zero_pad(2)}" }

// This rounds up, so that nothing is promised sooner than it can happen.
pub fn minutes(seconds: Int) -> Text { "{seconds.ceil_div(60)} min" }

// This is exact, and leaves out the minutes or the seconds if there are none.
pub fn span(seconds: Int) -> Text {
  if seconds < 60 { return "{seconds} s" }
  if seconds % 60 == 0 { minutes(seconds) } else { "{seconds / 60} min {seconds % 60} s" }
}

// This rounds down, so that it never says 100% while anyone is left out.
pub fn percent(residents: Int) -> Text {
  tenths = residents * 1000 / county.population
  if tenths == 1000 { "100%" } else { "{tenths / 10}.{tenths % 10}%" }
}

pub fn signed(number: Int) -> Text {
  if number < 0 { "−{(-number).with_commas()}" } else { "+{number.with_commas()}" }
}

pub fn medic(number: Int) -> Text { "Medic {number}" }

pub fn listing(names: [Str]) -> Text {
  if names.size <= 2 { return names.join(" and ") }
  "{names[..names.size - 1].join(", ")} and {names[names.size - 1]}"
}

// This is a crew's duty as the page shows it, which sets its color too.
pub table Status | title: Str {
  ready          | "Standing by"
  moving         | "Moving up"
  returning      | "Returning"
  responding     | "Responding"
  treating       | "On scene"
  transporting   | "Transporting"
  waiting        | "At hospital"
  restocking     | "Restocking"
  resting        | "On a break"
}

pub fn status_of(crew: Crew) -> Status {
  match crew.duty {
    :standby if crew.position.is_at(crew.post) => :ready
    :standby => if crew.is_moving_up { :moving } else { :returning }
    :responding(_) => :responding
    :treating(_, _) => :treating
    :transporting(_, _) => :transporting
    :handing_over(_, _) => :waiting
    :restocking(_) => :restocking
    :resting(_) => :resting
  }
}

expect [0, 59, 3660, 21_600].map(clock) == ["14:00", "14:00", "15:01", "20:00"]
expect [0, 730, 21_600].map(exact_clock) == ["14:00", "14:12:10", "20:00"]
expect [0, 65, 4000].map(stopwatch) == ["0:00", "1:05", "66:40"]
expect [60, 70].map(minutes) == ["1 min", "2 min"]
expect [40, 60, 130, 180, 3690].map(span) == ["40 s", "1 min", "2 min 10 s", "3 min", "61 min 30 s"]
expect [0, 51_700, 103_399, 103_400].map(percent) == ["0.0%", "50.0%", "99.9%", "100%"]
expect [-1200, 0, 1200].map(signed) == ["−1,200", "+0", "+1,200"]
expect [1, 2, 3].map(count => listing(["A", "B", "C"][..count])) == ["A", "A and B", "A, B and C"]
