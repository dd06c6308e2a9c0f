// Draws a shot's timing chart as SVG. The traces come from the tables themselves, so the chart
// shows what the devices will really do.
import markup
import ./font { Font }
import ./fraction
import ./hardware { Channel }
import ./quantity
import ./scale { Scale }
import ./schedule { Event }
import ./setpoint { Code, Setpoint }
import ./shot { Program, Shot, Stage }
import ./time_axis { TimeAxis }

const margin = 12.0
const lane_indent = 24.0
const least_axis_left = 230.0
const hint_left = 310.0
const stages_top = 64.0
const stage_height = 38.0
const device_height = 26.0
const digital_height = 40.0
const analog_height = 84.0
const lane_padding = 9.0

const hint = "Time has its own scale between each two vertical lines."

const style: Html = embed "chart_style.html"

// The chart is drawn from the top down, and `y` is how far it has got. No label reaches past
// `right`.
type Chart {
  shot: read Shot,
  axis: TimeAxis,
  y: F64 = stages_top,
  right: F64 = 0.0,
  shapes: List<Html> = [],
}

pub fn draw(name: Str, shot: Shot) -> Text {
  var times: List<fraction.Fraction> = [shot.lead_in.neg(), fraction.whole(0), shot.end]
  for stage in shot.stages { times.extend([stage.start, stage.end]) }

  var chart = Chart { shot, axis: TimeAxis(times, axis_left(shot), stage_room(shot)) }
  chart.draw_stages()
  for program in shot.programs { chart.draw_device(program) }

  title: Text = if shot.scan_point is some(point) { "{name}: {point}" } else { name }
  chart.widen_to(margin + Font.title.width(title))
  chart.widen_to(hint_left + Font.note.width(hint))
  last_mark = chart.axis.marks[chart.axis.marks.size - 1]
  chart.widen_to(last_mark.x + last_mark.reach())

  width = pixels(chart.right + margin)
  height = pixels(chart.y + 32.0)
  svg: Html = """
    <svg xmlns="http://www.w3.org/2000/svg" width="{width}" height="{height}" viewBox="0 0 {width} {height}">
    {style}
    <rect width="100%" height="100%" fill="white"/>
    <text class="title" x="{margin}" y="26">{title}</text>
    <path class="effect" d="M12 44h24"/><text class="note" x="42" y="48">takes effect</text>
    <path class="sent" d="M186 44h25"/><text class="note" x="216" y="48">is sent</text>
    <text class="note" x="{hint_left}" y="48">{hint}</text>
    {chart.grid()}
    {chart.shapes}
    </svg>

    """
  svg.xml()
}

fn pixels(length: F64) -> Text { length.to_fixed(1) }

// The traces begin to the right of every channel's name and delay.
fn axis_left(shot: Shot) -> F64 {
  var left = least_axis_left
  for program in shot.programs {
    for channel in program.device.channels {
      width = max(Font.plain.width(channel.name), Font.note.width(describe_delay(channel)))
      left = max(left, lane_indent + width + font.gap)
    }
  }

  left
}

// A width in which any stage's name and length fit.
fn stage_room(shot: Shot) -> F64 {
  var widest = 0.0
  for stage in shot.stages {
    widest = max(widest, max(Font.name.width(stage.name), Font.note.width(describe_length(stage))))
  }

  widest + font.gap
}

fn describe_length(stage: Stage) -> Text { quantity.duration(stage.end.sub(stage.start)).rounded() }

// Widens the picture, if it doesn't yet go as far as `x`.
fn Chart.widen_to(edit self, x: F64) { @right = max(@right, x) }

fn Chart.grid(self) -> List<Html> {
  var lines = List<Html>()
  for mark in @axis.marks {
    x = pixels(mark.x)
    lines.push("""
      <path class="grid" d="M{x} {pixels(stages_top)}V{pixels(@y + 4.0)}"/>
      <text class="note" text-anchor="middle" x="{x}" y="{pixels(@y + 18.0)}">{mark.label}</text>

      """)
  }

  lines
}

// A stage that overlaps another goes on a row below it.
fn Chart.draw_stages(edit self) {
  var row_ends = List<F64>()
  for stage in @shot.stages.sorted_by(stage => @axis.x(stage.start)) {
    if stage.start == stage.end { continue }
    left = @axis.x(stage.start)
    right = @axis.x(stage.end)
    row = row_ends.find_where(end => end <= left) else row_ends.size
    if row == row_ends.size { row_ends.push(right) } else { row_ends[row] = right }

    top = @y + F64(row) * stage_height
    middle = pixels((left + right) / 2.0)
    @shapes.push("""
      <rect class="stage" rx="4" x="{pixels(left)}" y="{pixels(top)}" width="{pixels(right - left)}" height="{pixels(stage_height)}"/>
      <text class="name" text-anchor="middle" x="{middle}" y="{pixels(top + 16.0)}">{stage.name}</text>
      <text class="note" text-anchor="middle" x="{middle}" y="{pixels(top + 30.0)}">{describe_length(stage)}</text>

      """)
  }

  @y += F64(row_ends.size) * stage_height + 4.0
}

fn Chart.draw_device(edit self, program: Program) {
  device = program.device
  rows = "{program.table.rows.size} of {device.capacity} rows"
  details = "{quantity.duration(device.clock.seconds(1))} tick, {rows}"
  @widen_to(margin + Font.name.width(device.name) + font.gap + Font.note.width(details))
  @shapes.push("""
    <rect class="device" y="{pixels(@y)}" width="100%" height="{pixels(device_height - 4.0)}"/>
    <text x="{margin}" y="{pixels(@y + 15.0)}"><tspan class="name">{device.name}</tspan><tspan class="note" dx="{font.gap}">{details}</tspan></text>

    """)
  @y += device_height
  for column in 0..device.channels.size { @draw_channel(program, column) }
}

// The strip in which a channel is drawn. Its edges are the codes for the least and the most output
// that it's asked for.
type Lane { top: F64, bottom: F64, scale: read Scale, lowest: Code, highest: Code }

fn Lane.y(self, code: Code) -> F64 {
  if @lowest == @highest { return @bottom }
  @bottom - @scale.height_of(code, @lowest, @highest, @bottom - @top)
}

// What a lane spans, which is both states of a digital channel.
fn extremes(channel: Channel, events: [Event]) -> (Setpoint, Setpoint) {
  if channel.scale.is_digital() {
    states = channel.scale.range()
    return (setpoint.new(states.low, 0), setpoint.new(states.high, setpoint.levels_per_code))
  }

  var lowest = channel.idle, highest = channel.idle
  for event in events {
    if event.target.output.is_below(lowest.output) { lowest = event.target }
    if highest.output.is_below(event.target.output) { highest = event.target }
  }

  (lowest, highest)
}

fn Chart.draw_channel(edit self, program: Program, column: Size) {
  channel = program.device.channels[column]
  height = if channel.scale.is_digital() { digital_height } else { analog_height }
  (lowest, highest) = extremes(channel, program.events[column])
  lane = Lane {
    top: @y + lane_padding,
    bottom: @y + height - lane_padding,
    scale: channel.scale,
    lowest: setpoint.nearest_code(lowest.level),
    highest: setpoint.nearest_code(highest.level),
  }

  (sent, effect) = @traces(program, column, lane)
  middle = @y + height / 2.0
  edge = @axis.right() + font.gap
  top_label: Text = if lowest.level == highest.level { "" } else { channel.scale.label(highest) }
  bottom_label = channel.scale.label(lowest)
  @widen_to(edge + max(Font.note.width(top_label), Font.note.width(bottom_label)))
  @shapes.push("""
    <text x="{lane_indent}" y="{pixels(middle - 2.0)}">{channel.name}</text>
    <text class="note" x="{lane_indent}" y="{pixels(middle + 12.0)}">{describe_delay(channel)}</text>
    <text class="note" x="{pixels(edge)}" y="{pixels(lane.top + 4.0)}">{top_label}</text>
    <text class="note" x="{pixels(edge)}" y="{pixels(lane.bottom + 4.0)}">{bottom_label}</text>
    <path class="area" d="{effect}V{pixels(lane.bottom)}H{pixels(@axis.left())}"/>
    <path class="sent" d="{sent}"/>
    <path class="effect" d="{effect}"/>

    """)
  @y += height
}

fn describe_delay(channel: Channel) -> Text {
  on = quantity.duration(channel.on_delay)
  off = quantity.duration(channel.off_delay)
  if on != off { return "on {on}, off {off} early" }
  if channel.on_delay.sign() == 0 { "no delay" } else { "sent {on} early" }
}

// The paths of a channel's commands as they're sent, and as they take effect.
fn Chart.traces(self, program: Program, column: Size, lane: Lane) -> (Text, Text) {
  channel = program.device.channels[column]
  var code = setpoint.nearest_code(channel.idle.level), y = pixels(lane.y(code))
  var sent = "M{pixels(@axis.left())} {y}", effect = "M{pixels(@axis.left())} {y}"
  for row in program.table.rows {
    if row.codes[column] == code { continue }
    code = row.codes[column]

    // Leaving out the steps that are too small to see keeps the chart of a fine ramp small.
    next_y = pixels(lane.y(code))
    if next_y == y { continue }
    y = next_y

    time = program.device.clock.seconds(row.tick).sub(@shot.lead_in)
    delay = channel.delay_to(code * setpoint.levels_per_code)
    sent.add("H{pixels(@axis.x(time))}V{y}")
    effect.add("H{pixels(@axis.x(time.add(delay)))}V{y}")
  }

  finish = "H{pixels(@axis.right())}"
  (sent + finish, effect + finish)
}
