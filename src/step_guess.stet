// Exact outputs are slow to work out, so floats guess where a step will end. The search checks the
// guess and carries on from it, so a bad one only costs time.
part of ramp

fn guess_end(ramps: [Ramp], start: Tick, limit: Tick) -> Tick {
  require start < limit
  claim start < result <= limit

  if ramps.all(ramp => ramp.accuracy is :in_levels(_)) { return start + 1 }

  var length = limit - start
  for ramp in ramps {
    length = min(length, ramp.guess_length(start, length) else return start + 1)
  }

  start + max(length, 1)
}

// The search has to begin again after a guess that's too long, so this errs the other way.
const caution = 1.0 - 1e-9

// Returns none if no code will do at `start`, or a value is too large for a float.
fn Ramp.guess_length(self, start: Tick, most: Int) -> Int? {
  :in_outputs(allowed, outputs) = @accuracy
    else return most.partition_point(ticks => @code_for(start, start + ticks + 1) is not none)

  // The code that's furthest along the ramp lasts longest.
  leading = try outputs.value.nearest_within(@to.output, allowed.around(@output_at(start)))
  held = try outputs.value.output_of(leading).to_float()
  (from, to) = (try @from.output.to_float(), try @to.output.to_float())
  (relative, fixed) = (try allowed.share.to_float(), try allowed.amount.to_float())
  most.partition_point(ticks => {
    ideal = from + (to - from) * @rough_progress_at(start + ticks + 1)
    (held - ideal).abs() <= max(relative * ideal.abs(), fixed) * caution
  })
}
