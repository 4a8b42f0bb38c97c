// One row of the timeline.

// The time axis is `span` minutes long.
pub type Axis { pub readonly span: Int }

pub fn Axis.new(minutes: Int) -> Axis { Axis { span: max(minutes.ceil_div(30), 1) * 30 } }

pub fn Axis.percent(self, minute: Int) -> F64 { F64(minute) * 100.0 / F64(@span) }

pub fn Axis.ticks(self) -> List<Int> {
  gap = if @span <= 60 { 10 } else if @span <= 180 { 30 } else { 60 }
  List.filled_by(@span / gap + 1, i => i * gap)
}

expect Axis(10).ticks() == [0, 10, 20, 30]
expect Axis(200).ticks() == [0, 60, 120, 180]

// The children are drawn in a box that's one unit high, and a unit wide for each minute.
pub view Lane(label: Str, figure: Str, axis: Axis, children: view(), ...div) {
  <div class="lane" data-lane={label} ...>
    <span class="label">{label}</span>
    <svg viewBox="0 0 {axis.span} 1" preserveAspectRatio="none" aria-hidden="true">children()</svg>
    <span class="figure">{figure}</span>
  </div>
}
