// Draws a shot's timing chart as SVG. The traces come from the tables themselves, so the chart
// shows what the devices will really do.
import markup
import ./fraction
import ./hardware { Channel }
import ./layer { Label, Layer, pixels }
import ./quantity
import ./scale { Scale }
import ./schedule { Event }
import ./setpoint { Code, Setpoint }
import ./shot { Program, Shot, Stage }
import ./time_axis { TimeAxis }

const margin = 12.0
const lane_indent = 24.0
const least_axis_left = 230.0
const stages_top = 64.0
const stage_height = 38.0
const device_height = 26.0
const digital_height = 40.0
const analog_height = 84.0
const lane_padding = 9.0

const style: Html = embed "chart_style.html"

// The stages and the devices are drawn on `body` from the top down, and `y` is how far that has
// got.
type Chart { shot: read Shot, axis: TimeAxis, body: Layer, y: F64 = stages_top }

pub fn draw(name: Str, shot: Shot) -> Text {
  var times: List<fraction.Fraction> = [shot.lead_in.neg(), fraction.whole(0), shot.end]
  for stage in shot.stages { times.extend([stage.start, stage.end]) }

  var chart = Chart {
    shot,
    axis: TimeAxis(times, axis_left(shot), stage_room(shot)),
    body: Layer(),
  }

  chart.draw_stages()
  for program in shot.programs { chart.draw_device(program) }

  title: Text = if shot.scan_point is some(point) { "{name}: {point}" } else { name }
  var heading = Layer()
  heading.write(Label { font: :title, text: title }, :indent(margin), "26")

  grid = chart.grid()
  width = pixels(max(max(heading.right, legend.right), max(grid.right, chart.body.right)) + margin)
  height = pixels(chart.y + 32.0)
  svg: Html = """
    <svg xmlns="http://www.w3.org/2000/svg" width="{width}" height="{height}" viewBox="0 0 {width} {height}">
    {style}
    <rect width="100%" height="100%" fill="white"/>
    {heading.shapes}{legend.shapes}{grid.shapes}
    {chart.body.shapes}
    </svg>

    """
  svg.xml()
}

fn note(take text: Text) -> Label { Label { font: :note, text } }

// The keys of the legend, each named for its class. The dashed sample ends on a whole dash.
table Key | caption: Str   | sample_length: Int {
  effect  | "takes effect" | 24
  sent    | "is sent"      | 25
}

const caption_indent = 30.0  // from the start of a key's sample
const hint_indent = 5.0      // from where another key would start
const hint = "Time has its own scale between each two vertical lines."

// It's the same in every chart, so it's laid out when the program is built.
const legend: Layer = draw_legend()

// Each key starts a margin after the caption of the one before.
fn draw_legend() -> Layer {
  var row = Layer(), x = margin
  for key in Key.all {
    caption = note(key.caption)
    row.draw("<path class=\"{key.name}\" d=\"M{x} 44h{key.sample_length}\"/>")
    row.write(caption, :indent(x + caption_indent), "48")
    x += caption_indent + caption.width() + margin
  }

  row.write(note(hint), :indent(x + hint_indent), "48")
  row
}

// A name, with a note below it.
data Caption { name: Label, note: Label }

fn Caption.width(self) -> F64 { max(@name.width(), @note.width()) }

fn channel_caption(channel: Channel) -> Caption {
  Caption { name: Label { font: :plain, text: channel.name }, note: note(describe_delay(channel)) }
}

fn stage_caption(stage: Stage) -> Caption {
  length = quantity.duration(stage.end.sub(stage.start))
  Caption { name: Label { font: :name, text: stage.name }, note: note(length.rounded()) }
}

fn Chart.write_caption(edit self, caption: Caption, anchor: layer.Anchor, baseline: F64) {
  @body.write(caption.name, anchor, pixels(baseline))
  @body.write(caption.note, anchor, pixels(baseline + 14.0))
}

// The traces begin to the right of every channel's caption.
fn axis_left(shot: Shot) -> F64 {
  var left = least_axis_left
  for program in shot.programs {
    for channel in program.device.channels {
      left = max(left, lane_indent + channel_caption(channel).width() + layer.gap)
    }
  }

  left
}

// A width in which any stage's caption fits.
fn stage_room(shot: Shot) -> F64 {
  var widest = 0.0
  for stage in shot.stages { widest = max(widest, stage_caption(stage).width()) }
  widest + layer.gap
}

fn Chart.grid(self) -> Layer {
  var grid = Layer()
  for mark in @axis.marks {
    grid.draw("""
      <path class="grid" d="M{pixels(mark.x)} {pixels(stages_top)}V{pixels(@y + 4.0)}"/>

      """)
    grid.write(mark.label, :center(mark.x), pixels(@y + 18.0))
    grid.widen_to(mark.x + mark.reach())
  }

  grid
}

// A stage that overlaps another goes on a row below it.
fn Chart.draw_stages(edit self) {
  var row_ends = List<F64>()
  shown = @shot.stages.filter(stage => stage.start != stage.end)
  for (left, stage) in shown.map(stage => (@axis.x(stage.start), stage)).sorted_by(each => each.0) {
    right = @axis.x(stage.end)
    row = row_ends.find_where(end => end <= left) else row_ends.size
    if row == row_ends.size { row_ends.push(right) } else { row_ends[row] = right }

    top = @y + F64(row) * stage_height
    @body.draw("""
      <rect class="stage" rx="4" x="{pixels(left)}" y="{pixels(top)}" width="{pixels(right - left)}" height="{pixels(stage_height)}"/>

      """)
    @write_caption(stage_caption(stage), :center((left + right) / 2.0), top + 16.0)
  }

  @y += F64(row_ends.size) * stage_height + 4.0
}

fn Chart.draw_device(edit self, program: Program) {
  device = program.device
  rows = "{program.table.rows.size} of {device.capacity} rows"
  details = "{quantity.duration(device.clock.seconds(1))} tick, {rows}"
  @body.draw("""
    <rect class="device" y="{pixels(@y)}" width="100%" height="{pixels(device_height - 4.0)}"/>

    """)
  @body.write_pair(
    Label { font: :name, text: device.name },
    note(details),
    margin,
    pixels(@y + 15.0),
  )
  @y += device_height
  for column in 0..device.channels.size { @draw_channel(program, column) }
}

// The strip in which a channel is drawn. Its edges are the codes for the least and the most output
// that it's asked for.
type Lane { top: F64, bottom: F64, scale: read Scale, lowest: Code, highest: Code }

fn Lane.y(self, code: Code) -> F64 {
  if @lowest == @highest { return @bottom }
  @bottom - @scale.height_of(code, @lowest, @highest, @bottom - @top)
}

// What a lane spans, which is both states of a digital channel.
fn extremes(channel: Channel, events: [Event]) -> (Setpoint, Setpoint) {
  if channel.scale.is_digital() {
    states = channel.scale.range()
    return (setpoint.new(states.low, 0), setpoint.new(states.high, setpoint.levels_per_code))
  }

  var lowest = channel.idle, highest = channel.idle
  for event in events {
    if event.target.output.is_below(lowest.output) { lowest = event.target }
    if highest.output.is_below(event.target.output) { highest = event.target }
  }

  (lowest, highest)
}

fn Chart.draw_channel(edit self, program: Program, column: Size) {
  channel = program.device.channels[column]
  height = if channel.scale.is_digital() { digital_height } else { analog_height }
  (lowest, highest) = extremes(channel, program.events[column])
  lane = Lane {
    top: @y + lane_padding,
    bottom: @y + height - lane_padding,
    scale: channel.scale,
    lowest: setpoint.nearest_code(lowest.level),
    highest: setpoint.nearest_code(highest.level),
  }

  (sent, effect) = @traces(program, column, lane)
  top_label: Text = if lowest.level == highest.level { "" } else { channel.scale.label(highest) }
  edge = layer.Anchor.left(@axis.right() + layer.gap)
  @write_caption(channel_caption(channel), :indent(lane_indent), @y + height / 2.0 - 2.0)
  @body.write(note(top_label), edge, pixels(lane.top + 4.0))
  @body.write(note(channel.scale.label(lowest)), edge, pixels(lane.bottom + 4.0))
  @body.draw("""
    <path class="area" d="{effect}V{pixels(lane.bottom)}H{pixels(@axis.left())}"/>
    <path class="sent" d="{sent}"/>
    <path class="effect" d="{effect}"/>

    """)
  @y += height
}

fn describe_delay(channel: Channel) -> Text {
  on = quantity.duration(channel.on_delay)
  off = quantity.duration(channel.off_delay)
  if on != off { return "on {on}, off {off} early" }
  if channel.on_delay.sign() == 0 { "no delay" } else { "sent {on} early" }
}

// The paths of a channel's commands as they're sent, and as they take effect.
fn Chart.traces(self, program: Program, column: Size, lane: Lane) -> (Text, Text) {
  channel = program.device.channels[column]
  var code = setpoint.nearest_code(channel.idle.level), y = pixels(lane.y(code))
  var sent = "M{pixels(@axis.left())} {y}", effect = "M{pixels(@axis.left())} {y}"
  for row in program.table.rows {
    if row.codes[column] == code { continue }
    code = row.codes[column]

    // Leaving out the steps that are too small to see keeps the chart of a fine ramp small.
    next_y = pixels(lane.y(code))
    if next_y == y { continue }
    y = next_y

    time = program.device.clock.seconds(row.tick).sub(@shot.lead_in)
    delay = channel.delay_to(code * setpoint.levels_per_code)
    sent.add("H{pixels(@axis.x(time))}V{y}")
    effect.add("H{pixels(@axis.x(time.add(delay)))}V{y}")
  }

  finish = "H{pixels(@axis.right())}"
  (sent + finish, effect + finish)
}
