// The terms in which a shot's claims are stated.
part of shot

// Whether every device has its own clock and size, and every channel that was written has its
// delays, a lead-in that covers them, and the events of just its own instructions and its `park`.
pub spec fn Shot.follows(self, written: Experiment, values: Values) -> Bool {
  (every _, channel in written.channels {
    any each in @programs { each.device.name == channel.device }
  })
    and every each in @programs {
      each.device.has_written_channels(written, values)
        and each.device.has_written_clock_and_rows(written, values)
        and (every channel in each.device.channels { channel.obeys_within(@lead_in) })
        and is_scheduled(each.events, each.device, @lead_in, @end, written, values)
    }
}

// Whether the table's last row has the idle code of each channel that's parked.
pub spec fn Program.ends_parked(self, written: Experiment) -> Bool {
  opaque
  @table.rows.last() is some(last) and every column, channel in @device.channels {
    if written.parked.has(channel.name) {
      last.codes.get(column) == setpoint.nearest_code(channel.idle.level)
    }
  }
}

spec fn is_scheduled(
  events: [List<Event>],
  device: Device,
  lead_in: Fraction,
  end: Fraction,
  written: Experiment,
  values: Values,
) -> Bool {
  events.size == device.channels.size and every column, own in events {
    is_schedule_of(own, device.channels[column], device.clock, lead_in, end, written, values)
  }
}

spec fn instructions_for(channel: Channel, written: Experiment) -> List<Instruction> {
  written.instructions.filter(each => each.channel == channel.name)
}

spec fn is_schedule_of(
  events: [Event],
  channel: Channel,
  ticking: DeviceClock,
  lead_in: Fraction,
  end: Fraction,
  written: Experiment,
  values: Values,
) -> Bool {
  opaque
  instructions = instructions_for(channel, written)
  parking = parking_of(channel, written, end)
  Track { channel, clock: ticking, lead_in }.schedule(
    instructions, parking, values,
  ) returns scheduled and identical(events, scheduled)
}

// Whether the table lasts until every event has been sent, and on each of its ticks every channel
// is doing what its latest event asks.
spec fn plays(compiled: Table, device: Device, events: [List<Event>]) -> Bool {
  opaque
  events.size == device.channels.size
    and compiled.rows.last() is some(last)
    and every column, own in events {
      (every event in own { event.tick <= last.tick }) and every tick in 0..=last.tick {
        device_table.output_at(compiled.rows, tick).get(column) is some(code)
          and duty_from(setpoint.nearest_code(device.channels[column].idle.level), own, tick)
            .is_met_by(code, tick)
      }
    }
}

// Whether no tick of the table drives a calibrated channel outside what was measured.
spec fn stays_within_calibrations(compiled: Table, device: Device) -> Bool {
  opaque
  compiled.rows.last() is some(last) and every column, channel in device.channels {
    every tick in 0..=last.tick {
      device_table.output_at(compiled.rows, tick).get(column) is some(code)
        and channel.scale.may_use(code)
    }
  }
}

spec fn are_safe(events: [Event], channel: Channel) -> Bool {
  opaque
  every event in events { event.is_safe_on(channel) }
}

// Whether a table can play them safely, and they leave the channel idle if it's parked.
spec fn are_ready(events: [Event], channel: Channel, written: Experiment) -> Bool {
  schedule.can_be_played(events)
    and are_safe(events, channel)
    and if written.parked.has(channel.name) { schedule.leave_idle(events, channel) }
}

spec fn duty_from(idle: Code, events: [Event], tick: Int) -> Duty {
  last = events.last() else return :hold(idle)
  if last.tick <= tick { duty_of(last) } else { duty_from(idle, events[..events.size - 1], tick) }
}

spec fn duty_of(event: Event) -> Duty {
  match event.course {
    :ramp(curve) => :follow(curve)
    :hold | :pulse => :hold(setpoint.nearest_code(event.target.level))
  }
}

// Whether the commands tell this column to do just what its events ask.
spec fn conveys(commands: [Command], column: Int, events: [Event]) -> Bool {
  opaque
  (every event in events {
    any command in commands { command.action.tick() == event.tick }
  })
    and every idle: Code {
      every tick: Tick {
        identical(device_table.duty_at(idle, commands, column, tick), duty_from(idle, events, tick))
      }
    }
}
