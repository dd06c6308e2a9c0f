// Why a linear ramp that's close to a code at both ends of a step is close to it all the way.
part of ramp

// `code_for` claims that its code is allowed on every tick of the step, so this covers them all.
pub proof fn line_allows_only_what_is_close(ramp: Ramp, code: Code, tick: Tick) {
  require ramp.shape is :linear
  claim if ramp.allows(code, tick) { ramp.can_hold(code, tick, tick + 1) }

  prove every start in ramp.start..=tick {
    every end in tick + 1..=ramp.end {
      if ramp.can_hold(code, start, end) { ramp.can_hold(code, tick, tick + 1) }
    }
  } by {
    line_stays_close(ramp, code, start, tick, end)
  }
}

// A step of linear ramps that can't be one tick longer can't be longer at all.
pub proof fn line_never_comes_back_in_reach(ramp: Ramp, start: Tick, end: Tick, later: Tick) {
  require ramp.shape is :linear and ramp.start <= start <= end <= later <= ramp.end
  claim if ramp.outruns_every_code(start, end) { ramp.outruns_every_code(start, later) }

  prove every code: Code {
    if ramp.can_hold(code, start, later) { ramp.can_hold(code, start, end) }
  } by {
    line_stays_close(ramp, code, start, end, later)
  }
}

proof fn line_stays_close(ramp: Ramp, code: Code, start: Tick, tick: Tick, end: Tick) {
  require ramp.shape is :linear and ramp.start <= start <= tick <= end <= ramp.end
  claim if ramp.is_close(code, start) and ramp.is_close(code, end) { ramp.is_close(code, tick) }

  if ramp.accuracy is :in_outputs(allowed, outputs) {
    exact_line_never_turns_back(ramp, start, tick)
    exact_line_never_turns_back(ramp, tick, end)
    tolerance.allows_between(
      allowed,
      outputs.value.output_at(code),
      ramp.ideal_at(start),
      ramp.ideal_at(tick),
      ramp.ideal_at(end),
      ramp.exact_rise().top > 0,
    )
  } else {
    line_never_turns_back(ramp, start, tick)
    line_never_turns_back(ramp, tick, end)
  }
}

proof fn exact_line_never_turns_back(ramp: Ramp, earlier: Tick, later: Tick) {
  require ramp.shape is :linear and ramp.start <= earlier <= later <= ramp.end
  claim ramp.ideal_at(earlier).bottom > 0 and ramp.ideal_at(later).bottom > 0
  claim ramp.ideal_at(earlier).precedes(ramp.ideal_at(later), ramp.exact_rise().top > 0)

  spec rise = ramp.exact_rise()
  spec less = ramp.exact_progress_at(earlier)
  spec more = ramp.exact_progress_at(later)
  prove less.bottom > 0 and more.bottom > 0 and less.is_at_most(more)
  if rise.top != 0 { exact.products_keep_order(less, more, rise) }
  exact.sums_keep_order(rise.times(less), rise.times(more), ramp.from.output.value())
}

proof fn line_never_turns_back(ramp: Ramp, earlier: Tick, later: Tick) {
  require ramp.shape is :linear and ramp.start <= earlier <= later <= ramp.end
  claim if ramp.from.level <= ramp.to.level { ramp.level_at(earlier) <= ramp.level_at(later) }
  claim if ramp.from.level >= ramp.to.level { ramp.level_at(earlier) >= ramp.level_at(later) }
}
