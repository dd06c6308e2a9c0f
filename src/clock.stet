// The one place where a time is rounded to a tick.
part proofs/clock

import ./exact { Ratio }
import ./fraction { Fraction }

// Ticks are counted from the trigger that starts every table. The bound leaves room for sums, and
// is 146 years at 1 GHz.
pub type Tick = Int where 0 <= it <= last_tick

pub const last_tick = 1 << 62

pub data DeviceClock { hertz: Fraction } where hertz.sign() > 0

// How many ticks after the trigger a command should leave, before any rounding.
pub spec fn DeviceClock.ideal_tick(self, time: Ratio, delay: Ratio) -> Ratio {
  time.minus(delay).times(@hertz.value())
}

// The tick on which to send a command that takes `delay` seconds to work, so that it works `time`
// seconds after the trigger. Returns none if that tick is out of range.
pub fn DeviceClock.send_tick(self, time: Fraction, delay: Fraction) -> Tick? {
  spec ideal = @ideal_tick(time.value(), delay.value())
  claim match result {
    some(tick) => ideal.rounds_to(tick)
    none => not ideal.rounds_within(0, last_tick)
  }

  sent = time.sub(delay)
  ticks = sent.mul(@hertz)
  proof exact.equal_products(sent.value(), time.value().minus(delay.value()), @hertz.value())
  proof exact.equals_chain(ticks.value(), sent.value().times(@hertz.value()), ideal)
  proof exact.equals_round_alike(ticks.value(), ideal, 0, last_tick)

  nearest = try ticks.nearest()
  proof exact.equals_round_alike(ticks.value(), ideal, nearest, nearest)
  Tick.of(nearest)
}

pub fn DeviceClock.seconds(self, ticks: Int) -> Fraction {
  claim result.value().equals(exact.whole(ticks).over(@hertz.value()))

  fraction.whole(ticks).div(@hertz)
}

// How long before the experiment's time zero the trigger comes, so that even the slowest command
// can be sent in time. Returns none if that's too long to count.
//
// It's a whole number of ticks on every clock, so that round times land on ticks. Unrelated clocks
// may agree only once in hours, so if they take over a second, only the slowest one counts.
pub fn lead_in(clocks: [DeviceClock], longest_delay: Fraction) -> Fraction? {
  require not clocks.is_empty()
  claim if result is some(length) { longest_delay.value().is_at_most(length.value()) }

  var common = clocks[0].hertz, slowest = clocks[0].hertz
  for clock in clocks {
    common = common.gcd(clock.hertz)
    if clock.hertz.is_below(slowest) { slowest = clock.hertz }
  }

  grid = DeviceClock { hertz: if common.is_below(fraction.whole(1)) { slowest } else { common } }
  grid.round_up(longest_delay)
}

// The time of the first tick that isn't before `time`, or none if that's too far off to count.
fn DeviceClock.round_up(self, time: Fraction) -> Fraction? {
  claim match result {
    some(rounded) => time.value().is_at_most(rounded.value())
    none => not time.value().times(@hertz.value()).rounds_within(0, last_tick)
  }

  back = time.neg()
  ticks_back = back.mul(@hertz)
  proof exact.equals_round_alike(
    ticks_back.value(),
    back.value().times(@hertz.value()),
    -last_tick,
    1,
  )
  ticks = try ticks_back.floor()
  rounded_back = @seconds(ticks)
  proof exact.equals_round_alike(
    ticks_back.value(),
    back.value().times(@hertz.value()),
    ticks,
    ticks,
  )
  proof exact.equals_compare_alike(
    rounded_back.value(),
    exact.whole(ticks).over(@hertz.value()),
    back.value(),
  )

  // Rounding down before time zero is rounding up after it.
  prove exact.whole(ticks).over(@hertz.value()).is_at_most(back.value())
  rounded_back.neg()
}
