// Exact outputs are slow to work out, so floats guess where a step will end. The search checks the
// guess and carries on from it, so a bad one only costs time.
part of step_search

fn guess_end(ramps: [Ramp], start: Tick, limit: Tick) -> Tick {
  require start < limit
  claim start < result <= limit

  if ramps.all(ramp => ramp.accuracy is :in_levels(_)) { return start + 1 }

  var length = limit - start
  for ramp in ramps {
    length = min(length, guess_length(ramp, start, length) else return start + 1)
  }

  start + max(length, 1)
}

// The search has to begin again after a guess that's too long, so this errs the other way.
const caution = 1.0 - 1e-9

// Returns none if no code will do at `start`, or a value is too large for a float.
fn guess_length(ramp: Ramp, start: Tick, most: Int) -> Int? {
  :in_outputs(allowed, outputs) = ramp.accuracy
    else return most.partition_point(ticks => ramp.code_for(start, start + ticks + 1) is not none)

  // The code that's furthest along the ramp lasts longest.
  leading = try outputs.value.nearest_within(ramp.to.output, allowed.around(ramp.output_at(start)))
  held = try outputs.value.output_of(leading).to_float()
  (from, to) = (try ramp.from.output.to_float(), try ramp.to.output.to_float())
  (relative, fixed) = (try allowed.share.to_float(), try allowed.amount.to_float())
  most.partition_point(ticks => {
    ideal = from + (to - from) * ramp.rough_progress_at(start + ticks + 1)
    (held - ideal).abs() <= max(relative * ideal.abs(), fixed) * caution
  })
}
