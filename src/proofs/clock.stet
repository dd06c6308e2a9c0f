// Why rounding to ticks treats equal times alike, and keeps times in order.
part of clock

pub proof fn equal_times_share_a_tick(clock: DeviceClock, one: Ratio, other: Ratio, delay: Ratio) {
  require one.equals(other), delay.bottom > 0

  spec first = clock.ideal_tick(one, delay)
  spec second = clock.ideal_tick(other, delay)
  claim first.rounds_within(0, last_tick) == (0 <= second.rounded() <= last_tick)
  claim every tick: Tick { first.rounds_to(tick) == (tick == second.rounded()) }

  exact.equals_round_alike(first, second, 0, last_tick)
  exact.rounds_one_way(second, 0, last_tick)
  prove every tick: Tick { first.rounds_to(tick) == (tick == second.rounded()) } by {
    exact.equals_round_alike(first, second, tick, tick)
  }
}

// Each command acts within half a tick of its time, so two that are a tick apart act in order.
pub proof fn a_tick_apart_keeps_order(
  clock: DeviceClock,
  offset: Ratio,
  times: (Ratio, Ratio),
  delays: (Ratio, Ratio),
) {
  require offset.bottom > 0, times.0.bottom > 0, times.1.bottom > 0
  require delays.0.bottom > 0, delays.1.bottom > 0
  require exact.whole(1).over(clock.hertz.value()).is_at_most(times.1.minus(times.0))

  spec hertz = clock.hertz.value()
  spec first = clock.ideal_tick(offset.plus(times.0), delays.0).rounded()
  spec second = clock.ideal_tick(offset.plus(times.1), delays.1).rounded()
  claim not exact.whole(second - first).is_at_most(delays.0.minus(delays.1).times(hertz))

  spec due = (offset.plus(times.0), offset.plus(times.1))
  spec due_ticks = (due.0.times(hertz), due.1.times(hertz))
  spec delay_ticks = (delays.0.times(hertz), delays.1.times(hertz))
  exact.offset_cancels(offset, times.1, times.0, exact.whole(1).over(hertz))
  exact.product_distributes(due.1, due.0, hertz, 1)
  exact.product_distributes(due.0, delays.0, hertz, first)
  exact.product_distributes(due.1, delays.1, hertz, second)
  exact.product_distributes(delays.0, delays.1, hertz, second - first)
  exact.rounding_loses_under_one(due_ticks, delay_ticks, first, second)
}
