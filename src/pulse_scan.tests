// Generates scans of pulses, and says which warnings they have to get. It shares no code with the
// program, and works in whole microseconds.

type Small = Int where 0 <= it <= 4
type ScanValues = List<Small> where 1 <= it.size <= 6

// The one thing about a flash that the scan changes.
pub type Scanned = start | length | length_from_zero | on_delay | off_delay

// A ramp has two commands too, but it's no pulse.
pub type Kind = high | low | analog | ramp

// Each has a channel of its own, and is on it twice.
pub data Flash {
  kind: Kind,
  scanned: Scanned?,
  start: Small,
  length: Small,
  on_delay: Small,
  off_delay: Small,
}

type Flashes = List<Flash> where it.size == 4

// The scan is of `n`, which moves every flash. It may change the second device's clock too.
pub data PulseScan { values: ScanValues, flashes: Flashes, scans_clock: Bool }

// An amount that's `base + slope * n` microseconds.
data Micros { base: Int, slope: Int }

fn Micros.at(self, n: Int) -> Int { @base + @slope * n }
fn Micros.written(self) -> Text { "{@base} us + {@slope} us * n" }

fn Flash.amount(self, base: Int, part: Scanned) -> Micros {
  Micros { base, slope: if @scanned == part { 1 } else { 0 } }
}

const starts: List<Int> = [0, 201]

fn Flash.offset(self, from: Int) -> Micros { @amount(from + @start, :start) }

fn Flash.duration(self) -> Micros {
  if @scanned == :length_from_zero { return Micros { base: 0, slope: 21 + @length } }
  @amount(21 + @length, :length)
}

// Those of its first command and its second.
fn Flash.delays(self) -> (Micros, Micros) {
  (on, off) = (@amount(@on_delay, :on_delay), @amount(@off_delay, :off_delay))
  match @kind {
    :high => (on, off)
    :low => (off, on)
    :analog | :ramp => (on, on)
  }
}

fn Flash.declaration(self, name: Str) -> Text {
  (first, second) = (@delays().0.written(), @delays().1.written())
  match @kind {
    :high => "digital {name} on_delay {first} off_delay {second}"
    :low => "digital {name} off_delay {first} on_delay {second} idle on"
    :analog | :ramp => "analog {name} delay {first} range 0 A to 15 A bits 4"
  }
}

fn Flash.instruction(self, name: Str, from: Int) -> Text {
  timing = "at {@offset(from).written()} for {@duration().written()}"
  match @kind {
    :high => "pulse {name} {timing}"
    :low => "pulse {name} to off {timing}"
    :analog => "pulse {name} to 5 A {timing}"
    :ramp => "ramp {name} to 5 A within 9 A {timing}"
  }
}

// The flashes take turns between two devices, so their lines aren't in the order of the tables.
fn PulseScan.period(self, flash: Int) -> Micros {
  if flash % 2 == 0 { return Micros { base: 4, slope: 0 } }
  Micros { base: 5, slope: if @scans_clock { 1 } else { 0 } }
}

fn PulseScan.preamble(self) -> List<Text> {
  var lines: List<Text> = [
    "scan n = {@values.map(n => "{n}").join(", ")}",
    "device d1 clock {@period(1).written()} rows 99",
    "device d0 clock {@period(0).written()} rows 99",
    "stage wait for 1 us * n",
    "stage flash for 1 ms",
  ]
  for at, flash in @flashes { lines.push("{flash.declaration("c{at}")} on d{at % 2}") }
  lines
}

pub fn PulseScan.source(self) -> Text {
  var lines = @preamble()
  for from in starts {
    for at, flash in @flashes { lines.push(flash.instruction("c{at}", from)) }
  }

  lines.join("\n")
}

// The lead-in is a whole number of ticks, so it moves both commands alike.
fn Flash.ticks_apart(self, from: Int, period: Int, n: Int) -> Int {
  rise = n + @offset(from).at(n)
  sent = [rise - @delays().0.at(n), rise + @duration().at(n) - @delays().1.at(n)]
  ticks = sent.map(time => (2 * time + period).floor_div(2 * period))
  ticks[1] - ticks[0]
}

fn Flash.first_change(self, from: Int, period: Micros, values: [Small]) -> Text? {
  if @kind is :ramp { return none }
  asked = [@duration(), period, @delays().0, @delays().1]
  for next in 1..values.size {
    pair = [values[next - 1], values[next]]
    if asked.any(amount => amount.at(pair[0]) != amount.at(pair[1])) { continue }
    ticks = pair.map(n => @ticks_apart(from, period.at(n), n))
    if ticks[0] != ticks[1] {
      counts = ticks.map(count => if count == 1 { "1 tick" } else { "{count} ticks" })
      return "{counts[0]} apart with n = {pair[0]}, but {counts[1]} apart with n = {pair[1]}"
    }
  }

  none
}

// All that's printed on standard error, if the source is in e.seq.
pub fn PulseScan.warnings(self) -> Text {
  var printed = "", line = @preamble().size
  for from in starts {
    for at, flash in @flashes {
      line += 1
      change = flash.first_change(from, @period(at), @values) else continue
      printed.add("warning: this pulse's commands are {change}\n")
      printed.add("  e.seq:{line}: {flash.instruction("c{at}", from)}\n")
    }
  }

  printed
}

// Every kind of flash, with a scan that has each pulse change more than once.
pub fn of_every_kind(scanned: Scanned?, scans_clock: Bool) -> PulseScan {
  flashes = List.filled_by(4, at => Flash {
    kind: Kind.all[at],
    scanned,
    start: at,
    length: 1,
    on_delay: 3,
    off_delay: 4,
  })

  PulseScan { values: [1, 0, 1, 2, 3, 4], flashes, scans_clock }
}
