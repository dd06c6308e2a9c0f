// Generates experiments that have many devices, and says what a build of one has to show. Every
// channel is pulsed once, and every time is in whole milliseconds, so nothing is rounded.

type Kilohertz = Int where 1 <= it <= 5
type Millis = Int where 0 <= it <= 4
type Amperes = Int where 1 <= it <= 15
type Outlets = List<Outlet> where it.size <= 4
type Cards = List<Card> where 1 <= it.size <= 5

// A channel is digital unless it has a `height`.
pub data Outlet { delay: Millis, start: Millis, extra_length: Millis, height: Amperes? }
pub data Card { kilohertz: Kilohertz, outlets: Outlets }
pub data Rack { cards: Cards }

// The scan, which moves every pulse.
pub const waits: List<Int> = [1, 3]
const stage_length = 10

fn Outlet.rise(self, wait: Int) -> Int { wait + @start }
fn Outlet.fall(self, wait: Int) -> Int { @rise(wait) + 1 + @extra_length }

// The names run backward, so that their order isn't that of the alphabet.
pub fn device_name(device: Int) -> Text { "d{9 - device}" }
fn channel_name(device: Int, column: Int) -> Text { "{device_name(device)}c{9 - column}" }
fn capacity(device: Int) -> Int { 20 + device }

pub fn Rack.source(self) -> Text {
  var lines: List<Text> = [
    "scan wait = {waits.map(wait => "{wait} ms").join(", ")}",
    "stage hold for wait",
    "stage flash for {stage_length} ms",
  ]
  for device, card in @cards {
    owner = device_name(device)
    lines.push("device {owner} clock {card.kilohertz} kHz rows {capacity(device)}")
    for column, outlet in card.outlets {
      name = channel_name(device, column)
      wiring = "{name} on {owner} delay {outlet.delay} ms"
      pulse = "pulse {name} at {outlet.start} ms for {1 + outlet.extra_length} ms"
      if outlet.height is some(height) {
        lines.extend(["analog {wiring} range 0 A to 15 A bits 4", "{pulse} to {height} A"])
      } else {
        lines.extend(["digital {wiring}", pulse])
      }
    }
  }

  lines.join("\n")
}

fn Rack.lead_in(self) -> Int {
  @cards.flat_map(card => card.outlets.map(outlet => Int(outlet.delay))).max() else 0
}

// The lines of a device's table, with its heading.
pub fn Rack.table_lines(self, device: Int, wait: Int) -> List<Text> {
  card = @cards[device]
  names = List.filled_by(card.outlets.size, column => ",{channel_name(device, column)}")
  var lines: List<Text> = ["tick{names.join("")}"], previous: Text? = none
  end = wait + stage_length
  for time in -@lead_in()..=end {
    cells: List<Text> = card.outlets.map(outlet => {
      is_high = outlet.rise(wait) <= time + outlet.delay < outlet.fall(wait)
      ",{if is_high { outlet.height else 1 } else { 0 }}"
    })

    codes = cells.join("")
    if previous != codes or time == end {
      lines.push("{(@lead_in() + time) * card.kilohertz}{codes}")
    }

    previous = codes
  }

  lines
}

// The summary's cells for the devices, with the heading first and then a line for each shot.
pub fn Rack.row_counts(self) -> List<Text> {
  devices = List.filled_by(@cards.size, device => device)
  heading = devices.map(device => "{device_name(device)} rows").join(" ")
  [heading] + waits.map(wait => {
    devices.map(device => "{@table_lines(device, wait).size - 1}/{capacity(device)}").join(" ")
  })
}

// The device, channel, code and tick of each line of commands.csv, below its heading.
pub fn Rack.commands(self, wait: Int) -> List<Text> {
  var lines = List<Text>()
  for device, card in @cards {
    for column, outlet in card.outlets {
      for (code, time) in [(Int(outlet.height else 1), outlet.rise(wait)), (0, outlet.fall(wait))] {
        tick = (@lead_in() + time - outlet.delay) * card.kilohertz
        lines.push("{device_name(device)} {channel_name(device, column)} {code} {tick}")
      }
    }
  }

  lines
}

const tick_lengths: List<Text> = ["1 ms", "500 us", "333.333333333 us", "250 us", "200 us"]

// What chart_reader has to find in a shot's chart.
pub fn Rack.chart_lines(self, wait: Int) -> List<Text> {
  var lines = List<Text>()
  for device, card in @cards {
    rows = "{@table_lines(device, wait).size - 1} of {capacity(device)} rows"
    lines.push("{device_name(device)}: {tick_lengths[card.kilohertz - 1]} tick, {rows}")
    for column, outlet in card.outlets {
      delay: Text = if outlet.delay == 0 { "no delay" } else { "sent {outlet.delay} ms early" }
      lines.push("{channel_name(device, column)}: {delay}")
      lines.push("sent {outlet.trace(wait - outlet.delay)}")
      lines.push("acts {outlet.trace(wait)}")
    }
  }

  lines
}

fn Outlet.trace(self, wait: Int) -> Text {
  (low, high): (Text, Text) = match @height {
    some(height) => ("0 A", "{height} A")
    none => ("off", "on")
  }

  "{low}, {high} at {@rise(wait)} ms, {low} at {@fall(wait)} ms"
}

// Five devices, with from four channels down to none.
pub fn full() -> Rack {
  Rack {
    cards: List.filled_by(5, device => Card {
      kilohertz: 1 + device,
      outlets: List.filled_by(4 - device, column => Outlet {
        delay: (device + 2 * column) % 5,
        start: (2 * device + column) % 5,
        extra_length: column,
        height: if (device + column) % 2 == 0 { none } else { 2 + 3 * device + column },
      }),
    }),
  }
}
