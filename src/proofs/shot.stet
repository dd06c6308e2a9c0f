// Why a table that obeys its commands plays its channels' events, and ends with them parked.
part of shot

proof fn other_command_is_ignored(
  commands: [Command],
  next: Command,
  column: Int,
  events: [Event],
) {
  require next.column != column, conveys(commands, column, events)
  claim conveys(commands + [next], column, events)
}

proof fn obeying_commands_plays_events(
  compiled: Table,
  device: Device,
  events: [List<Event>],
  idle: [Code],
  commands: [Command],
  end: Tick,
) {
  require events.size == device.channels.size, idle.size == events.size
  require every column, code in idle {
    code == setpoint.nearest_code(device.channels[column].idle.level)
  }

  require every column, own in events { conveys(commands, column, own) }
  require every command in commands { command.action.tick() <= end }
  require compiled.rows.last() is some(last) and last.tick == end
  require device_table.obeys_until(compiled.rows, idle, commands, end + 1)
  claim plays(compiled, device, events)
}

proof fn every_ramp_ends(idle: Code, commands: [Command], column: Int, events: [Event], end: Tick) {
  require schedule.can_be_played(events), conveys(commands, column, events)
  require every command in commands { command.action.tick() <= end }
  claim device_table.duty_at(idle, commands, column, end) is :hold(_)
}

proof fn safe_events_give_safe_duties(channel: Channel, events: [Event], tick: Int, code: Code) {
  require are_safe(events, channel)
  claim if duty_from(setpoint.nearest_code(channel.idle.level), events, tick)
      .is_met_by(code, tick) {
    channel.scale.may_use(code)
  }

  if not events.is_empty() {
    safe_events_give_safe_duties(channel, events[..events.size - 1], tick, code)
  }
}

proof fn playing_safe_events_is_safe(compiled: Table, device: Device, events: [List<Event>]) {
  require plays(compiled, device, events), events.size == device.channels.size
  require every column, own in events { are_safe(own, device.channels[column]) }
  claim stays_within_calibrations(compiled, device)

  prove every column, channel in device.channels {
    every tick in 0..=compiled.rows[compiled.rows.size - 1].tick {
      device_table.output_at(compiled.rows, tick).get(column) is some(code)
        and channel.scale.may_use(code)
    }
  } by {
    safe_events_give_safe_duties(
      channel,
      events[column],
      tick,
      device_table.output_at(compiled.rows, tick)[column],
    )
  }
}

proof fn last_row_is_parked(compiled: Program, written: Experiment) {
  require compiled.events.size == compiled.device.channels.size
  require every column, channel in compiled.device.channels {
    if written.parked.has(channel.name) { schedule.leave_idle(compiled.events[column], channel) }
  }

  claim compiled.ends_parked(written)
}
