// The one place where a time is rounded to a tick.
import ./exact { Ratio }
import ./fraction { Fraction }

// Ticks are counted from the trigger that starts every table. The bound leaves room for sums, and
// is 146 years at 1 GHz.
pub type Tick = Int where 0 <= it <= last_tick

pub const last_tick = 1 << 62

pub data DeviceClock { hertz: Fraction } where hertz.sign() > 0

// How many ticks after the trigger a command should leave, before any rounding.
pub spec fn DeviceClock.ideal_tick(self, time: Ratio, delay: Ratio) -> Ratio {
  time.minus(delay).times(@hertz.value())
}

pub proof fn equal_times_share_a_tick(clock: DeviceClock, one: Ratio, other: Ratio, delay: Ratio) {
  require one.equals(other), delay.bottom > 0

  spec first = clock.ideal_tick(one, delay)
  spec second = clock.ideal_tick(other, delay)
  claim first.rounds_within(0, last_tick) == (0 <= second.rounded() <= last_tick)
  claim every tick: Tick { first.rounds_to(tick) == (tick == second.rounded()) }

  exact.equals_round_alike(first, second, 0, last_tick)
  exact.rounds_one_way(second, 0, last_tick)
  prove every tick: Tick { first.rounds_to(tick) == (tick == second.rounded()) } by {
    exact.equals_round_alike(first, second, tick, tick)
  }
}

// Each command acts within half a tick of its time, so two that are a tick apart act in order.
pub proof fn a_tick_apart_keeps_order(
  clock: DeviceClock,
  offset: Ratio,
  times: (Ratio, Ratio),
  delays: (Ratio, Ratio),
) {
  require offset.bottom > 0, times.0.bottom > 0, times.1.bottom > 0
  require delays.0.bottom > 0, delays.1.bottom > 0
  require exact.whole(1).over(clock.hertz.value()).is_at_most(times.1.minus(times.0))

  spec hertz = clock.hertz.value()
  spec first = clock.ideal_tick(offset.plus(times.0), delays.0).rounded()
  spec second = clock.ideal_tick(offset.plus(times.1), delays.1).rounded()
  claim not exact.whole(second - first).is_at_most(delays.0.minus(delays.1).times(hertz))

  spec due = (offset.plus(times.0), offset.plus(times.1))
  spec due_ticks = (due.0.times(hertz), due.1.times(hertz))
  spec delay_ticks = (delays.0.times(hertz), delays.1.times(hertz))
  exact.offset_cancels(offset, times.1, times.0, exact.whole(1).over(hertz))
  exact.product_distributes(due.1, due.0, hertz, 1)
  exact.product_distributes(due.0, delays.0, hertz, first)
  exact.product_distributes(due.1, delays.1, hertz, second)
  exact.product_distributes(delays.0, delays.1, hertz, second - first)
  exact.rounding_loses_under_one(due_ticks, delay_ticks, first, second)
}

// The tick on which to send a command that takes `delay` seconds to work, so that it works `time`
// seconds after the trigger. Returns none if that tick is out of range.
pub fn DeviceClock.send_tick(self, time: Fraction, delay: Fraction) -> Tick? {
  spec ideal = @ideal_tick(time.value(), delay.value())
  claim match result {
    some(tick) => ideal.rounds_to(tick)
    none => not ideal.rounds_within(0, last_tick)
  }

  sent = time.sub(delay)
  ticks = sent.mul(@hertz)
  proof exact.equal_products(sent.value(), time.value().minus(delay.value()), @hertz.value())
  proof exact.equals_chain(ticks.value(), sent.value().times(@hertz.value()), ideal)
  proof exact.equals_round_alike(ticks.value(), ideal, 0, last_tick)

  nearest = try ticks.nearest()
  proof exact.equals_round_alike(ticks.value(), ideal, nearest, nearest)
  Tick.of(nearest)
}

pub fn DeviceClock.seconds(self, ticks: Int) -> Fraction {
  claim result.value().equals(exact.whole(ticks).over(@hertz.value()))

  fraction.whole(ticks).div(@hertz)
}

// How long before the experiment's time zero the trigger comes, so that even the slowest command
// can be sent in time. Returns none if that's too long to count.
//
// It's a whole number of ticks on every clock, so that round times land on ticks. Unrelated clocks
// may agree only once in hours, so if they take over a second, only the slowest one counts.
pub fn lead_in(clocks: [DeviceClock], longest_delay: Fraction) -> Fraction? {
  require not clocks.is_empty()
  claim if result is some(length) { longest_delay.value().is_at_most(length.value()) }

  var common = clocks[0].hertz, slowest = clocks[0].hertz
  for clock in clocks {
    common = common.gcd(clock.hertz)
    if clock.hertz.is_below(slowest) { slowest = clock.hertz }
  }

  grid = DeviceClock { hertz: if common.is_below(fraction.whole(1)) { slowest } else { common } }
  grid.round_up(longest_delay)
}

// The time of the first tick that isn't before `time`, or none if that's too far off to count.
fn DeviceClock.round_up(self, time: Fraction) -> Fraction? {
  claim match result {
    some(rounded) => time.value().is_at_most(rounded.value())
    none => not time.value().times(@hertz.value()).rounds_within(0, last_tick)
  }

  back = time.neg()
  ticks_back = back.mul(@hertz)
  proof exact.equals_round_alike(
    ticks_back.value(),
    back.value().times(@hertz.value()),
    -last_tick,
    1,
  )
  ticks = try ticks_back.floor()
  rounded_back = @seconds(ticks)
  proof exact.equals_round_alike(
    ticks_back.value(),
    back.value().times(@hertz.value()),
    ticks,
    ticks,
  )
  proof exact.equals_compare_alike(
    rounded_back.value(),
    exact.whole(ticks).over(@hertz.value()),
    back.value(),
  )

  // Rounding down before time zero is rounding up after it.
  prove exact.whole(ticks).over(@hertz.value()).is_at_most(back.value())
  rounded_back.neg()
}
