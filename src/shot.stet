// Compiles one shot: the experiment as it runs for one value of the scan.
part shot_rules, proofs/shot

import ./clock { DeviceClock, Tick }
import ./device_table { Command, Duty, Overflow, Table, TooStrict }
import ./experiment { Experiment, Instruction }
import ./expression { Edge, Values }
import ./fraction { Fraction }
import ./hardware { Channel, Device }
import ./problem { Citation, Problem }
import ./schedule { Event, Parking, Track }
import ./setpoint { Code }
import ./timeline { ScanPoint, Timeline }

// Times are in seconds since the experiment's time zero. The trigger comes `lead_in` before that.
pub data Shot {
  scan_point: ScanPoint?,
  lead_in: Fraction,
  end: Fraction,
  stages: List<Stage>,
  programs: List<Program>,
}

pub data Stage { name: Text, start: Fraction, end: Fraction }

// What one device does. `events` has a list for each of its channels.
pub type Program {
  pub readonly device: Device,
  pub readonly events: List<List<Event>>,
  pub readonly table: Table,
}
  claim @table.rows.size <= @device.capacity
  claim plays(@table, @device, @events)
  claim stays_within_calibrations(@table, @device)

pub fn compile(written: Experiment, plan: Timeline, index: Int) -> Shot {
  claim if succeeds {
    plan.values(index) returns values and result.follows(written, values)
  }

  claim if succeeds {
    every each in result.programs { each.ends_parked(written) }
  }

  scan_point = plan.scan_point(index)
  from_values(written, plan.values(index), scan_point) catch e {
    point = scan_point else fail e
    fail Problem { ..e, message: "with {point}, {e.message}" }
  }
}

fn from_values(written: Experiment, values: Values, scan_point: ScanPoint?) -> Shot {
  claim if succeeds { result.follows(written, values) }
  claim if succeeds {
    every each in result.programs { each.ends_parked(written) }
  }

  devices = hardware.resolve(written, values)
  if devices.is_empty() { fail Problem { message: "the experiment has no devices" } }

  lead_in = lead_in_of(devices)
  end = end_of(written, values)
  by_channel = written.instructions.group_by(instruction => instruction.channel)
  var programs = List<Program>()
  for at, device in devices {
    invariant programs.size == at
    invariant every done, each in programs {
      identical(each.device, devices[done])
        and is_scheduled(each.events, each.device, lead_in, end, written, values)
    }

    invariant every each in programs { each.ends_parked(written) }

    events = schedule_device(device, by_channel, lead_in, end, written, values)
    compiled = program(device, events, lead_in.add(end))
    proof last_row_is_parked(compiled, written)
    programs.push(compiled)
  }

  Shot { scan_point, lead_in, end, stages: stages_of(written, values), programs }
}

fn stages_of(written: Experiment, values: Values) -> List<Stage> {
  written.stages.map(name => Stage {
    name,
    start: timeline.seconds_at(values, Edge.start.of(name)),
    end: timeline.seconds_at(values, Edge.end.of(name)),
  })
}

// An instruction may outlast the last stage.
fn end_of(written: Experiment, values: Values) -> Fraction {
  names = written.stages + written.instructions.map(instruction => instruction.name)
  greatest(names.map(name => timeline.seconds_at(values, Edge.end.of(name))))
}

// The events of each of the device's channels.
fn schedule_device(
  device: Device,
  by_channel: Map<Text, List<Instruction>>,
  lead_in: Fraction,
  end: Fraction,
  written: Experiment,
  values: Values,
) -> List<List<Event>> {
  proved require every channel in device.channels {
    identical(by_channel.get(channel.name) else [], instructions_for(channel, written))
  }

  claim if succeeds { is_scheduled(result, device, lead_in, end, written, values) }
  claim if succeeds {
    every column, own in result { are_ready(own, device.channels[column], written) }
  }

  var events = List<List<Event>>()
  for column, channel in device.channels {
    invariant events.size == column

    track = Track { channel, clock: device.clock, lead_in }
    instructions: [Instruction] = by_channel.get(channel.name) else []
    events.push(track.schedule(instructions, parking_of(channel, written, end), values))
  }

  events
}

fn parking_of(channel: Channel, written: Experiment, end: Fraction) -> Parking? {
  claim match result {
    some(asked) => written.parked.get(channel.name) == asked.line and identical(asked.time, end)
    none => not written.parked.has(channel.name)
  }

  Parking { line: try written.parked.get(channel.name), time: end }
}

fn lead_in_of(devices: [Device]) -> Fraction {
  require not devices.is_empty()
  claim if succeeds {
    every device in devices {
      every channel in device.channels { channel.obeys_within(result) }
    }
  }

  longest_delay = greatest(devices.map(device => longest_delay_of(device)))
  length = clock.lead_in(devices.map(device => device.clock), longest_delay)
    else fail Problem { message: "the longest delay is too long to count in ticks" }

  // Each delay is at most the longest, and that's at most the lead-in.
  prove longest_delay.is_at_most(length)

  length
}

fn longest_delay_of(device: Device) -> Fraction {
  claim every channel in device.channels { channel.obeys_within(result) }

  greatest(device.channels.map(channel => greatest([channel.on_delay, channel.off_delay])))
}

// None of the times is negative.
fn greatest(times: [Fraction]) -> Fraction {
  claim every time in times { time.is_at_most(result) }
  claim result.top() == 0 or times.has(result)

  var most = fraction.whole(0)
  for time in times {
    if most.is_below(time) { most = time }
  }

  most
}

fn program(device: Device, take events: List<List<Event>>, length: Fraction) -> Program {
  proved require events.size == device.channels.size
  proved require every column, own in events { are_safe(own, device.channels[column]) }
  proved require every own in events { schedule.can_be_played(own) }
  claim if succeeds {
    identical(result.device, device) and identical(result.events, old events)
  }

  end = device.clock.send_tick(length, fraction.whole(0))
    else fail problem.at(device.line, "the experiment is too long to count in this clock's ticks")

  commands = commands_for(events)
  idle = device.channels.map(channel => setpoint.nearest_code(channel.idle.level))
  compiled = device_table.compile(idle, commands, end, device.capacity) catch e {
    fail match e {
      Overflow(overflow) => explain_overflow(device, overflow)
      TooStrict(strict) => explain_too_strict(device, strict)
    }
  }

  prove every column, code in idle {
    device_table.duty_at(code, commands, column, end) is :hold(_)
  } by {
    every_ramp_ends(code, commands, column, events[column], end)
  }

  proof obeying_commands_plays_events(compiled, device, events, idle, commands, end)
  proof playing_safe_events_is_safe(compiled, device, events)
  Program { device, events, table: compiled }
}

fn commands_for(events: [List<Event>]) -> List<Command> {
  proved require every own in events { schedule.can_be_played(own) }
  claim device_table.has_each_channel_in_order(result)
  claim every column, own in events { conveys(result, column, own) }

  var commands = List<Command>()
  for column, own in events {
    invariant every done in 0..column { conveys(commands, done, events[done]) }

    for at, event in own {
      invariant every command in commands {
        command.column < column
          or (command.column == column and at > 0 and command.action.tick() <= own[at - 1].tick)
      }

      invariant conveys(commands, column, own[..at])

      command = Command { line: event.line, column, action: action_of(event) }
      prove every done in 0..column { conveys(commands + [command], done, events[done]) } by {
        other_command_is_ignored(commands, command, done, events[done])
      }

      commands.push(command)
    }
  }

  commands
}

fn action_of(event: Event) -> device_table.Action {
  if event.course is :ramp(curve) {
    :follow(curve)
  } else {
    :hold(event.tick, setpoint.nearest_code(event.target.level))
  }
}

const ramps_to_blame = 3

fn explain_overflow(device: Device, overflow: Overflow) -> Problem {
  at_least = if overflow.is_full_count { "" } else { "at least " }
  needed = "{at_least}{overflow.rows_needed} rows"
  var citations: List<Citation> = [Citation { line: device.line }]
  costliest = overflow.rows_by_line.entry_list().sorted_by(entry => (-entry.value, entry.key))
  for entry in costliest.first_items(ramps_to_blame) {
    remark = "this ramp's tolerance calls for {at_least}{entry.value} of them"
    citations.push(Citation { line: entry.key, remark })
  }

  Problem { message: "`{device.name}` needs {needed}, but holds {device.capacity}", citations }
}

fn explain_too_strict(device: Device, strict: TooStrict) -> Problem {
  channel = device.channels[strict.column]
  range = channel.scale.range()
  value = range.with_unit(strict.from).rounded()
  speed = range.with_unit(strict.from.distance_to(strict.to)).rounded()
  codes: Text = match channel.scale.spacing_at(strict.from) {
    some(spacing) => "the channel's codes are {range.with_unit(spacing).rounded()} apart"
    none => "the calibration spans only one code"
  }

  channel.cannot_follow(strict.line, "at {value}, {codes}, and the ramp moves {speed} in one tick")
}
