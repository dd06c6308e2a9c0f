// Divides ramps into steps, each of which holds one code for as long as the tolerance allows.
part step_guess

import ./clock { Tick }
import ./ramp { Ramp }
import ./setpoint { Code }

// A code for each ramp, to hold until `end`.
pub data Step { end: Tick, codes: List<Code> }

// The longest step from `start` that suits all of these ramps and ends by `limit`, or none if not
// even one tick does. Ramps on one device step together, since a row costs the same however many
// channels it changes.
pub fn longest_step(ramps: [Ramp], start: Tick, limit: Tick) -> Step? {
  require start < limit
  require every ramp in ramps { ramp.start <= start and limit <= ramp.end }
  claim if result is some(step) {
    start < step.end <= limit
      and step.codes.size == ramps.size
      and every at in 0..ramps.size { ramps[at].code_for(start, step.end) == step.codes[at] }
  }

  // It gives up, or stops short of the limit, only if no code would last a tick longer.
  claim match result {
    some(step) => step.end == limit
      or any ramp in ramps { ramp.outruns_every_code(start, step.end + 1) }
    none => any ramp in ramps { ramp.outruns_every_code(start, start + 1) }
  }

  guess = guess_end(ramps, start, limit)
  var best = try (step_until(ramps, start, guess) else step_until(ramps, start, start + 1))
  origin = best.end - 1
  var too_far = limit + 1
  while best.end + 1 < too_far {
    invariant start < best.end < too_far <= limit + 1 and best.codes.size == ramps.size
    invariant too_far > limit or any ramp in ramps { ramp.outruns_every_code(start, too_far) }

    // Whatever the guess was, the best step so far has been checked.
    invariant every at in 0..ramps.size { ramps[at].code_for(start, best.end) == best.codes[at] }

    // Doubling first finds an end that's close by quickly, even in a long ramp.
    end = best.end + min(best.end - origin, (too_far - best.end) / 2)
    if step_until(ramps, start, end) is some(step) { best = step } else { too_far = end }
  }

  best
}

fn step_until(ramps: [Ramp], start: Tick, end: Tick) -> Step? {
  require every ramp in ramps { ramp.start <= start <= end <= ramp.end }
  claim if result is some(step) {
    step.end == end
      and step.codes.size == ramps.size
      and every at in 0..ramps.size { ramps[at].code_for(start, end) == step.codes[at] }
  }

  claim if result is none {
    any ramp in ramps { ramp.outruns_every_code(start, end) }
  }

  var codes = List<Code>()
  for ramp in ramps { codes.push(try ramp.code_for(start, end)) }
  Step { end, codes }
}

// The position of the first ramp that keeps a step from lasting until `end`, if any does.
pub fn find_first_forbidding(ramps: [Ramp], start: Tick, end: Tick) -> Int? {
  ramps.find_where(ramp => ramp.forbids_step(start, end))
}
