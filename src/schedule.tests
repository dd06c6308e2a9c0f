import ./helpers { refusal }
import ./parser
import ./timeline { Timeline }

// A tick is a millisecond, and time zero is tick 10. The instructions start on line 4.
fn events(channel: Str, instructions: Str) -> List<Event> {
  written = parser.parse(
    "device d clock 1 kHz rows 99 delay 1 ms\n{channel}\nstage a for 50 ms\n{instructions}"
  )
  values = Timeline(written).values(0)
  devices = hardware.resolve(written, values)
  track = Track {
    channel: devices[0].channels[0],
    clock: devices[0].clock,
    lead_in: fraction.ratio(1, 100),
  }

  track.schedule(written.instructions, none, values)
}

fn sent(channel: Str, instructions: Str) -> Text {
  events(channel, instructions)
    .map(event => "{event.tick}:{setpoint.nearest_code(event.target.level)}")
    .join(" ")
}

const trigger = "digital c on d"
const shutter = "digital c on d on_delay 1 ms off_delay 4 ms"
const coil = "analog c on d range 0 A to 255 A bits 8"

test "each edge of a pulse is sent early by its own delay" {
  expect sent(shutter, "pulse c for 20 ms") == "8:1 25:0"
  expect sent(shutter + " idle on", "pulse c to off for 20 ms") == "5:0 28:1"
}

test "instructions run in the order of their times, and can be timed from one another" {
  expect sent(trigger, "pulse c for 1 ms at first.end + 3 ms\npulse c for 2 ms at 5 ms as first")
    == "14:1 16:0 19:1 20:0"
  expect sent(trigger, "stage b for 9 ms\nset c to on at -2 ms\nset c to off at end") == "57:1 68:0"
}

test "a ramp starts from, and a pulse returns to, the value before it" {
  expect sent(
    coil,
    "set c to 9 A\npulse c to 5 A at 2 ms for 2 ms\nramp c to 20 A at 9 ms until end within 1 A",
  ) == "9:9 11:5 13:9 18:9 59:20"
}

test "a pulse of no length is left out, and a ramp of no length is a jump" {
  expect sent(trigger, "pulse c for 0 s") == ""
  expect sent(coil, "ramp c to 7 A for 0 s within 1 A") == "9:7"
}

test "two instructions that need the channel at once are both named" {
  clash = "4, 5: two instructions need `c` at once"
  expect refusal(() => events(each(trigger, shutter), "set c to on\nset c to {each("on", "off")}"))
    == clash
  expect refusal(() => events(trigger, "set c to on\nset c to off at 0.4 ms")) == clash
  expect refusal(() => events(trigger, "set c to on\npulse c for 5 ms")) == clash
  expect refusal(() => events(trigger, "pulse c for 5 ms\npulse c for 5 ms at {each(0..6)} ms"))
    == clash
  expect refusal(
    () => events(coil, "ramp c to 9 A for 9 ms within 1 A\nset c to 0 A at {each(0..9)} ms")
  ) == clash
}

test "the pair that conflicts is named in time order, wherever it's written" {
  lines = [
    "set c to 1 A at 30 ms",
    "set c to 2 A at 14 ms",
    "set c to 3 A",
    "pulse c to 4 A at 10 ms for 5 ms",
  ]
  expect refusal(() => events(coil, lines.join("\n"))) == "7, 5: two instructions need `c` at once"
}

test "a ramp hands over on its last tick" {
  expect sent(coil, "ramp c to 9 A for 9 ms within 1 A\nset c to 0 A at 9 ms") == "9:0 18:9 18:0"
}

const jump = "ramp c to 7 A for 0 s within 1 A"

test "a ramp of no length hands over to a later moment, or to a later line at the same moment" {
  expect sent(coil, "{jump}\nset c to 2 A") == "9:7 9:2"
  expect sent(coil, "set c to 2 A at 0.4 ms\n{jump}") == "9:7 9:2"
  expect refusal(() => events(coil, "set c to 2 A\n{jump}"))
    == "4, 5: two instructions need `c` at once"
  expect refusal(() => events(coil, "{jump} at 0.4 ms\nset c to 2 A"))
    == "5, 4: two instructions need `c` at once"
}

test "what follows a ramp of no length finds the channel at that ramp's end" {
  first = "{jump} {each("", "from 90 A")}"
  expect sent(coil, "{first}\nramp c to 2 A for 5 ms within 1 A") == "9:7 9:7 14:2"
  expect sent(coil, "{first}\npulse c to 2 A for 5 ms") == "9:7 9:2 14:7"
}

test "any number of ramps of no length may follow one another" {
  count = each(2, 3, 100)
  jumps = List.filled_by(count, at => "ramp c to {at + 1} A for 0 s within 1 A\n").join("")
  listed = List.filled_by(count, at => "9:{at + 1} ").join("")
  expect sent(coil, "{jumps}pulse c to 0 A for 5 ms") == "{listed}9:0 14:{count}"
}

test "a ramp of no length conflicts with whatever already has the channel" {
  clash = "4, 5: two instructions need `c` at once"
  long_ramp = "ramp c to 9 A for 5 ms within 1 A"
  expect refusal(() => events(coil, "pulse c to 9 A for 5 ms\n{jump} at {each(0..=5)} ms")) == clash
  expect refusal(() => events(coil, "{long_ramp}\n{jump} at {each(0..5)} ms")) == clash
  expect sent(coil, "{long_ramp}\n{jump} at 5 ms\nset c to 2 A at 5 ms") == "9:0 14:9 14:7 14:2"
}

test "a ramp of no length doesn't hide a conflict between the instructions that follow it" {
  expect refusal(() => events(coil, "{jump}\nset c to 2 A\nset c to 3 A"))
    == "5, 6: two instructions need `c` at once"
}

test "a slow command can't be sent ahead of the one that it follows" {
  expect refusal(() => events(shutter, "set c to on\nset c to off at {each(1..4)} ms"))
    == "4, 5: two instructions need `c` at once, allowing for its delay"
  expect refusal(() => events(shutter, "pulse c for 2 ms"))
    == "4: 2 ms is too short for `c`: its start would be sent on tick 8, and its end on tick 7"
}

test "rounding can't make a quick command act before the slow one that it follows" {
  // They'd be sent on ticks 15 and 19, and so the shutter would close at 10.2 ms and open at 10.8.
  uneven = "digital c on d on_delay 4.8 ms off_delay 0.2 ms"
  expect refusal(() => events(uneven, "set c to on at 10.4 ms\nset c to off at 10.6 ms"))
    == "4, 5: two instructions need `c` at once, allowing for its delay"
}

test "two sets conflict just if they'd be asked for, sent or obeyed at once or out of order" {
  // The times and delays are in quarters of a tick.
  (first, second) = each(("on", "off"), ("off", "on"))
  (first_delay, second_delay) = (each(0..8), each(0..8))
  channel = "digital c on d {first}_delay {first_delay} ms / 4 {second}_delay {second_delay} ms / 4"
  for early in 0..4 {
    for late in early..=early + 4 {
      first_sent = (early - first_delay + 2).floor_div(4) * 4
      second_sent = (late - second_delay + 2).floor_div(4) * 4
      is_in_order = (early + 2) / 4 < (late + 2) / 4
        and first_sent < second_sent
        and first_sent + first_delay < second_sent + second_delay
      sets = "set c to {first} at {early} ms / 4\nset c to {second} at {late} ms / 4"
      expected = if is_in_order { "it succeeded" } else { "4, 5: two instructions need `c`" }
      expect refusal(() => events(channel, sets)).starts_with(expected)
    }
  }
}

test "impossible instructions are explained" {
  expect refusal(() => events(trigger, "pulse c for 1 us")).contains("1 us is too short")
  expect refusal(() => events(trigger, "set c to on\npulse c for 1 ms at 5 ms"))
    == "5: `c` is already on, so this pulse would do nothing"
  expect refusal(() => events(trigger, "ramp c to on for 1 s within 1"))
    == "4: a digital channel can't be ramped"
  expect refusal(() => events(trigger, "set c to on at 1e30 s"))
    == "4: this is too late to count in ticks"
  expect refusal(() => events(coil, "set c to 256 A"))
    == "4: 256 A is outside the channel's range, 0 A to 255 A"
  expect refusal(() => events(coil, "ramp c to 1 A for 1 s within 0 A"))
    == "4: a tolerance has to be above zero"
  expect refusal(() => events(coil, "ramp c exponential 0 s to 1 A for 1 s within 1 A"))
    == "4: the time constant is too close to zero"
}

test "a pulse shorter than a tick is refused, even if its edges are sent on different ticks" {
  too_short = "4: 200 us is too short for `c`: a tick is 1 ms"
  expect refusal(() => events("digital c on d on_delay 4 ms", "pulse c for 0.2 ms")) == too_short
  expect refusal(() => events(trigger, "pulse c for 0.2 ms at 0.4 ms")) == too_short
}
