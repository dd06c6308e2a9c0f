// Why a table obeys its commands.
part of device_table

spec fn is_sorted(commands: [Command]) -> Bool {
  every later in 0..commands.size {
    every earlier in 0..later {
      commands[earlier].action.tick() <= commands[later].action.tick()
    }
  }
}

spec fn have_same_duties(one: [Command], other: [Command]) -> Bool {
  opaque
  every idle: Code {
    every column: Int {
      every tick: Int {
        identical(duty_at(idle, one, column, tick), duty_at(idle, other, column, tick))
      }
    }
  }
}

// `order` has the position in `commands` of each item of `queue`.
spec fn is_sorted_from(queue: [Command], commands: [Command], order: [Int]) -> Bool {
  queue.size == order.size
    and (every at, from in order {
      0 <= from < commands.size and identical(queue[at], commands[from])
    })
    and (every from in 0..commands.size { order.has(from) })
    and every later in 0..queue.size {
      every earlier in 0..later {
        queue[earlier].action.tick() < queue[later].action.tick() or order[earlier] < order[later]
      }
    }
}

proof fn sorting_keeps_latest(
  queue: [Command],
  commands: [Command],
  order: [Int],
  column: Int,
  tick: Int,
) {
  require has_each_channel_in_order(commands), is_sorted_from(queue, commands, order)

  spec at = latest(queue, column, tick)
  claim latest(commands, column, tick) == if at < 0 { -1 } else { order[at] }
}

proof fn sorting_keeps_duties(queue: [Command], commands: [Command], order: [Int]) {
  require is_sorted_from(queue, commands, order)
  claim if has_each_channel_in_order(commands) { have_same_duties(queue, commands) }

  if has_each_channel_in_order(commands) {
    prove every idle: Code {
      every column: Int {
        every tick: Int {
          identical(duty_at(idle, queue, column, tick), duty_at(idle, commands, column, tick))
        }
      }
    } by {
      sorting_keeps_latest(queue, commands, order, column, tick)
    }
  }
}

proof fn same_duties_are_obeyed_alike(
  rows: [Row],
  idle: [Code],
  one: [Command],
  other: [Command],
  end: Int,
) {
  require have_same_duties(one, other),
    obeys_until(rows, idle, one, end),
    end <= clock.last_tick + 1
  claim obeys_until(rows, idle, other, end)
}

spec fn Outputs.duty(self, column: Int) -> Duty {
  opaque

  claim every at, owner in @owners {
    if owner.column == column { identical(result, Duty.follow(@ramps[at])) }
  }

  claim (any owner in @owners { owner.column == column })
    or result == :hold(@codes.get(column) else 0)

  match @owners.find_where(owner => owner.column == column) {
    some(at) => :follow(@ramps[at])
    none => :hold(@codes.get(column) else 0)
  }
}

spec fn Outputs.meets_duties(self, tick: Int) -> Bool {
  every column, code in @codes { @duty(column).is_met_by(code, tick) }
}

spec fn Outputs.has_applied(self, before: Outputs, command: Command) -> Bool {
  @codes.size == before.codes.size and every column in 0..@codes.size {
    identical(
      @duty(column),
      if column == command.column { command.action.duty() } else { before.duty(column) },
    )
  }
}

// Whether the duties are those that the first `done` commands give, from `tick` on.
spec fn Outputs.is_up_to(self, idle: [Code], queue: [Command], done: Int, tick: Int) -> Bool {
  0 <= done <= queue.size and @codes.size == idle.size and every column, code in idle {
    every now in tick..=clock.last_tick {
      identical(@duty(column), duty_at(code, queue[..done], column, now))
    }
  }
}

proof fn doing_duties_obeys(
  outputs: Outputs,
  idle: [Code],
  queue: [Command],
  done: Int,
  tick: Int,
  now: Tick,
) {
  require outputs.is_up_to(idle, queue, done, tick)
  require tick <= now, every at in done..queue.size { queue[at].action.tick() > now }
  claim every column, code in idle {
    identical(outputs.duty(column), duty_at(code, queue, column, now))
  }

  claim if outputs.meets_duties(now) { obeys(outputs.codes, idle, queue, now) }
}

// Whether `after` outputs what `before` does until `tick`, and `codes` from then on.
spec fn switches_to(before: [Row], after: [Row], tick: Int, codes: [Code]) -> Bool {
  opaque
  every now in 0..=clock.last_tick {
    output_at(after, now) == if now < tick { output_at(before, now) } else { codes }
  }
}

proof fn row_extends_obeying(
  before: [Row],
  after: [Row],
  codes: [Code],
  idle: [Code],
  queue: [Command],
  tick: Int,
  next: Int,
) {
  require obeys_until(before, idle, queue, tick), switches_to(before, after, tick, codes)
  require next <= clock.last_tick + 1, every now in tick..next { obeys(codes, idle, queue, now) }
  claim obeys_until(after, idle, queue, next)
}
