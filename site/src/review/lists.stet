// The review's four lists. Each row has a button that moves the replay to a time, in seconds.
import fields
import icons { Icon }
import extra/data_table { Column, column }
import ../rules/calls { Call }
import ../rules/findings { Gap, LostBreak, TakenBreak }
import ../rules/rerun { Run }
import ../rules/shift { Shift }
import ../words

data GapRow { neighborhood: Text, from: Int, minutes: Int, most: Int, total: Int, worst: Int }
GapRow is fields.Fields

fn gap_row(gap: Gap) -> GapRow {
  GapRow {
    neighborhood: gap.neighborhood.title,
    from: gap.opened_at,
    minutes: gap.minutes,
    most: gap.most_exposed,
    total: gap.resident_minutes,
    worst: gap.worst_at,
  }
}

const gap_columns: List<Column> = [
  column("neighborhood", "Neighborhood"),
  column("from", "Opened"),
  column("minutes", "Minutes", numeric: true),
  column("most", "Most exposed", numeric: true),
  column("total", "Resident-minutes", numeric: true),
  column("worst", "Worst at"),
]

pub view GapList(run: Run, on.seek: Int) {
  live rows = findings.gaps(run.frames).map(gap_row)
  live table = data_table.table(
    @rows,
    row => "{row.neighborhood} {row.from}",
    gap_columns,
    default_sort: "-total",
  )

  <data_table.Table table={@table} label="Gaps" empty="Everyone has been covered all along.">
    view cell(row, field) {
      match field {
        "from" => "{words.clock(row.from)}"
        "most" => "{row.most.with_commas()}"
        "total" => "{row.total.with_commas()}"
        "worst" => <ReplayButton at={row.worst} on.seek={on.seek(value)}/>
        else => "{@table.cell_text(row, field)}"
      }
    }
  </data_table.Table>
  <data_table.Footer table={@table}/>
}

// `at` is when the break was lost or started.
data BreakRow { crew: Text, due: Int, note: Text, at: Int }
BreakRow is fields.Fields

fn break_columns(note_title: Str, at_title: Str) -> List<Column> {
  [
    column("crew", "Crew"),
    column("due", "Due from"),
    column("note", note_title),
    column("at", at_title),
  ]
}

fn lost_row(lost: LostBreak) -> BreakRow {
  BreakRow {
    crew: words.medic(lost.crew),
    due: lost.due_at,
    note: lost.loss.reason,
    at: lost.lost_at,
  }
}

pub view LostBreakList(run: Run, on.seek: Int) {
  <BreakTable
    label="Lost breaks"
    empty="No crew has lost a break."
    columns={break_columns("Why it was lost", "Lost at")}
    rows={findings.lost_breaks(run.shift).map(lost_row)}
    on.seek={on.seek(value)}
  />
}

fn taken_row(taken: TakenBreak) -> BreakRow {
  BreakRow {
    crew: words.medic(taken.crew),
    due: taken.due_at,
    note: taken.timing.note,
    at: taken.started_at,
  }
}

pub view TakenBreakList(run: Run, on.seek: Int) {
  <BreakTable
    label="Breaks taken"
    empty="No crew has taken a break."
    columns={break_columns("Notes", "Started at")}
    rows={findings.taken_breaks(run.shift).map(taken_row)}
    on.seek={on.seek(value)}
  />
}

view BreakTable(label: Str, empty: Str, columns: [Column], rows: List<BreakRow>, on.seek: Int) {
  live table = data_table.table(rows, row => "{row.crew} {row.due}", columns, default_sort: "at")

  <data_table.Table table={@table} label={label} empty={empty}>
    view cell(row, field) {
      match field {
        "due" => "{words.clock(row.due)}"
        "at" => <ReplayButton at={row.at} on.seek={on.seek(value)}/>
        else => "{@table.cell_text(row, field)}"
      }
    }
  </data_table.Table>
}

data CallRow {
  call: Text,
  place: Text,
  waited: Int,
  is_late: Bool,
  note: Text,
  received: Int,
  number: Int,
}

CallRow is fields.Fields

fn call_row(shift: Shift, call: Call) -> CallRow {
  var notes: List<Text> = shift.crew_changes(call)
    .map(change => "{words.medic(change.crew)} {change.handoff.note} at {words.clock(change.at)}")
  if not shift.reached.has(call.number) { notes.push("Still waiting") }
  CallRow {
    call: "{call.urgency.title}: {call.complaint}",
    place: call.place.title,
    waited: shift.waited(call),
    is_late: findings.is_timely(shift, call) == false,
    note: notes.join(". "),
    received: call.received_at,
    number: call.number,
  }
}

const call_columns: List<Column> = [
  column("call", "Call"),
  column("place", "Place"),
  column("waited", "Waited", numeric: true),
  column("note", "Notes"),
  column("received", "Came in"),
]

pub view CallList(run: Run, on.seek: Int) {
  live rows = run.shift.calls.map(call => call_row(run.shift, call))
  live table =
    data_table.table(@rows, row => "{row.number}", call_columns, default_sort: "received")

  <data_table.Table table={@table} label="Calls">
    view cell(row, field) {
      match field {
        "waited" => <span class.danger={row.is_late}>{words.stopwatch(row.waited)}</span>
        "note" => <span class="note">{row.note}</span>
        "received" => <ReplayButton at={row.received} on.seek={on.seek(value)}/>
        else => "{@table.cell_text(row, field)}"
      }
    }
  </data_table.Table>
  <data_table.Footer table={@table}/>
}

view ReplayButton(at: Int, on.seek: Int) {
  <button class="small ghost" aria-label="Replay {words.clock(at)}" on.click={on.seek(at)}>
    <Icon name={icons.map}/>{words.clock(at)}
  </button>
}
