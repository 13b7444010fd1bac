// A timeline's scale, which runs from 0 to a round time.
const hour = 3600
const short_steps = [1, 2, 5, 10, 15, 20, 30, 60, 120, 300, 600, 900, 1200, 1800]

pub type Axis { left: Int, width: Int, step: Int, step_count: Int }

// Covers `seconds` in `width` pixels, with ticks at least `spacing` pixels apart. There's always
// one at each end.
pub fn Axis.new(left: Int, width: Int, seconds: Int, spacing: Int) -> Axis {
  span = max(seconds, 1)  // A plan may take no time at all.
  step = round_step(span.ceil_div(max(width / spacing, 1)))
  Axis { left, width, step, step_count: span.ceil_div(step) }
}

// The first round number of seconds, minutes or hours that's at least this many seconds.
fn round_step(least: Int) -> Int {
  if short_steps.first_where(step => step >= least) is some(step) { return step }
  var unit = hour
  loop {
    for count in [1, 2, 3, 5] {
      if count * unit >= least { return count * unit }
    }

    unit *= 10
  }
}

pub fn Axis.ticks(self) -> List<Int> { List.filled_by(@step_count + 1, tick => tick * @step) }

pub fn Axis.x(self, seconds: Int) -> Int {
  offset = seconds.mul_div(@width, @step * @step_count, :half_even) else panic("it's on the axis")
  @left + offset
}
