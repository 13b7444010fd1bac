// Draws a trim's plan, with a row and a bar for each update.
import markup
import ./axis { Axis }
import ./car { Car }
import ./geometry { margin }
import ./lettering
import ./pen { Font }
import ./plan { Plan, Row }
import ./schedule { Times }
import ./tables { above_heading, font_size, line_height, row_padding, swatch_width }
import ./wording { Outcome, clock }

const gap = 16  // between one time and the next
const min_bar_width = 3
const row_middle = 13  // from a row's top to the middle of its first line

// They differ in thickness too, so they can be told apart without color.
table Phase  | color: Str | thickness: Int {
  sending    | "#155e75"  | 14
  restarting | "#e8890c"  | 8
}

fn Phase.bar(self, left: Int, right: Int, y: Int) -> Html {
  """
    <rect class="{@name}" x="{left}" y="{y - @thickness / 2}" width="{right - left}" height="{@thickness}" fill="{@color}"/>

    """
}

// From the left, there are the names, the three times and the bars.
data Columns { name_width: Int, time_xs: List<Int>, axis: Axis, right: Int }

fn Columns.new(car: Car, plan: Plan, right: Int) -> Columns {
  time_width = lettering.width(clock(plan.total()), font_size) + gap

  // The last label is centered on the end of the axis, and a widened bar may pass it.
  axis_right = right - time_width / 2

  // The names get what they need, so long as the bars get more.
  room = axis_right - 2 * margin - 3 * time_width - gap
  var widest = lettering.width("Controller", font_size)
  for row in plan.rows {
    widest = max(widest, lettering.width(wording.name(car, row.job.update.controller), font_size))
  }

  name_width = min(widest, room * 2 / 5)
  axis_width = room - name_width
  Columns {
    name_width,
    time_xs: List.filled_by(3, column => 2 * margin + name_width + column * time_width),
    axis: Axis(axis_right - axis_width, axis_width, plan.total(), time_width),
    right,
  }
}

// Grows down the page as things are added to it.
pub type Timeline {
  pub readonly parts: List<Html> = [],
  pub readonly bottom: Int,
  columns: Columns,
}

pub fn Timeline.new(car: Car, plan: Plan, top: Int, width: Int) -> Timeline {
  var timeline = Timeline { bottom: top, columns: Columns(car, plan, width - margin) }
  timeline.add_title()
  timeline.add_headings()
  for row in plan.rows { timeline.add_row(car, row) }
  timeline.add_outcome(wording.outcome(car, plan))
  timeline
}

// The key to the bars is on the same line.
fn Timeline.add_title(edit self) {
  @bottom += above_heading
  var parts: List<Html> = [tables.heading(@bottom, "Update campaign")]
  var x = @columns.axis.x(0)
  for phase in Phase.all {
    parts.push(phase.bar(x, x + swatch_width, @bottom - 4))
    parts.push(tables.key_label(edit x, @bottom, phase.name))
    x += margin
  }

  @parts.push("<g class='title'>\n{parts}</g>\n")
  @bottom += row_padding
}

// The axis's labels are the bars' heading.
fn Timeline.add_headings(edit self) {
  y = @bottom + line_height
  font = Font { size: font_size, color: pen.soft_ink }
  headings =
    [pen.text(margin, y, "Controller", font)] + @time_cells(["Start", "Sent", "Done"], font)
  axis = @columns.axis
  labels = axis.ticks()
    .map(tick => pen.text(axis.x(tick), y, clock(tick), Font { ..font, is_centered: true }))
  @bottom += tables.row_height(1)
  @parts.push("<g class='headings'>\n{headings}</g>\n")
  @parts.push("<g class='axis'>\n{labels}{@grid(@bottom - 4, 4, pen.idle)}</g>\n")
}

fn Timeline.time_cells(self, cells: [Text], font: Font) -> List<Html> {
  List.filled_by(
    cells.size,
    at => pen.text(@columns.time_xs[at], @bottom + line_height, cells[at], font),
  )
}

// An upright hairline at each tick.
fn Timeline.grid(self, top: Int, height: Int, color: Str) -> List<Html> {
  @columns.axis.ticks().map(tick => pen.upright_rule(@columns.axis.x(tick), top, height, color))
}

fn Timeline.add_row(edit self, car: Car, row: Row) {
  lines = wording.list(car, [row.job.update.controller]).lines(font_size, @columns.name_width)
  height = tables.row_height(lines.size)
  rule = pen.rule(margin, @columns.right, @bottom)
  name = tables.cell(margin, @bottom, @columns.name_width, lines, pen.ink)
  Times { start, sent, done } = row.times
  times = @time_cells([start, sent, done].map(clock), Font { size: font_size })
  grid = @grid(@bottom, height, pen.hairline)
  @parts.push("<g class='update'>\n{rule}{grid}{name}{times}{@bars(row.times)}</g>\n")
  @bottom += height
}

// A phase that's too brief to see is widened, and pushes the next one along.
fn Timeline.bars(self, times: Times) -> List<Html> {
  axis = @columns.axis
  y = @bottom + row_middle
  left = axis.x(times.start)
  middle = max(axis.x(times.sent), left + min_bar_width)
  var bars: List<Html> = [Phase.sending.bar(left, middle, y)]
  if times.done > times.sent {
    bars.push(Phase.restarting.bar(middle, max(axis.x(times.done), middle + min_bar_width), y))
  }

  bars
}

fn Timeline.add_outcome(edit self, outcome: Outcome) {
  var parts: List<Html> = [pen.rule(margin, @columns.right, @bottom)]
  width = @columns.right - margin
  for warning in outcome.warnings {
    lines = warning.lines(font_size, width)
    parts.append(tables.cell(margin, @bottom, width, lines, pen.alarm))
    @bottom += tables.row_height(lines.size)
  }

  @bottom += line_height
  parts.push(pen.text(margin, @bottom, outcome.total, Font { size: font_size, is_bold: true }))
  @parts.push("<g class='outcome'>\n{parts}</g>\n")
}
