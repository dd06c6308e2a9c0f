// Merges the commands for one device's channels into the rows of its table.
import ./clock { Tick }
import ./ramp { Code, Ramp }

// From `tick` on, the device outputs these codes, one for each of its channels.
pub data Row { tick: Tick, codes: List<Code> }

pub type Table { pub readonly rows: List<Row>, pub readonly capacity: Size }
  claim @rows.size <= @capacity
  claim is_in_order(@rows)

spec fn is_in_order(rows: [Row]) -> Bool {
  every at in 1..rows.size { rows[at - 1].tick < rows[at].tick }
}

// `column` is the channel's position in a row, and `line` is the instruction's.
pub data Command { line: Int, column: Size, action: Action }

// A ramp has to be followed by a hold on its last tick, which ends it.
pub type Action = hold(tick: Tick, code: Code) | follow(Ramp)

pub fn Action.tick(self) -> Tick {
  match self {
    :hold(tick, _) => tick
    :follow(curve) => curve.start
  }
}

// No code stays within the tolerance of the ramp on this line for even one tick.
pub data TooStrict { line: Int, column: Size, levels_per_tick: Int }

// `rows_by_line` says how many rows each ramp made necessary.
pub data Overflow { rows_needed: Int, is_full_count: Bool, rows_by_line: Map<Int, Int> }

// How far past a table's capacity rows are counted, to say how many it would need.
const overflow_counted = 100_000

// The first row is on tick 0, and the last is on `end`. Every other row changes an output. Commands
// for one channel on the same tick take effect in the order given.
pub fn compile(idle: [Code], commands: [Command], end: Tick, capacity: Size) -> Table {
  require every command in commands { command.action.tick() <= end }
  claim if succeeds { result.capacity == capacity }

  queue = commands.sorted_by(command => command.action.tick())
  var outputs = Outputs { codes: copy idle }, rows = List<Row>(), rows_by_line = Map<Int, Int>()
  var tick: Tick = 0, done = 0
  loop {
    // A command that changes nothing is passed over early, so that it can't cut a step short.
    while done < queue.size
        and (queue[done].action.tick() == tick or outputs.is_unchanged_by(queue[done])) {
      outputs.apply(queue[done])
      done += 1
    }

    if tick == end { break }
    limit = if done < queue.size { queue[done].action.tick() } else { end }
    next = outputs.step(tick, limit)
    if next < limit {
      rows_by_line.increment(outputs.owners[outputs.strictest(tick, next)].line)
    }

    if rows.is_empty() or rows[rows.size - 1].codes != outputs.codes {
      rows.push(Row { tick, codes: outputs.codes })
    }

    if rows.size > capacity + overflow_counted {
      fail Overflow { rows_needed: rows.size, is_full_count: false, rows_by_line }
    }

    tick = next
  }

  rows.push(Row { tick, codes: outputs.codes })
  if rows.size > capacity {
    fail Overflow { rows_needed: rows.size, is_full_count: true, rows_by_line }
  }

  Table { rows, capacity }
}

// `ramps` are the ones that are under way, and `owners` has an entry for each.
type Outputs { codes: List<Code>, ramps: List<Ramp> = [], owners: List<Owner> = [] }
type Owner { line: Int, column: Size }

fn Outputs.is_unchanged_by(self, command: Command) -> Bool {
  command.action is :hold(_, code)
    and code == @codes[command.column]
    and @owners.all(owner => owner.column != command.column)
}

fn Outputs.apply(edit self, command: Command) {
  if @owners.find_where(owner => owner.column == command.column) is some(at) {
    _ = @ramps.remove(at)
    _ = @owners.remove(at)
  }

  match command.action {
    :hold(_, code) => @codes[command.column] = code
    :follow(curve) => {
      @ramps.push(curve)
      @owners.push(Owner { line: command.line, column: command.column })
    }
  }
}

// Moves each ramp to its next code, and returns the tick until which those codes will do.
fn Outputs.step(edit self, tick: Tick, limit: Tick) -> Tick {
  claim if succeeds { result > tick }

  step = ramp.longest_step(@ramps, tick, limit) else {
    at = @strictest(tick, tick)
    levels_per_tick = (@ramps[at].level_at(tick + 1) - @ramps[at].level_at(tick)).abs()
    fail TooStrict { line: @owners[at].line, column: @owners[at].column, levels_per_tick }
  }

  for at, owner in @owners { @codes[owner.column] = step.codes[at] }
  step.end
}

// The position of the ramp that kept the step from `start` to `end` from being longer.
fn Outputs.strictest(self, start: Tick, end: Tick) -> Int {
  ramp.find_strictest(@ramps, start, end + 1) else panic("only a ramp cuts a step short")
}
