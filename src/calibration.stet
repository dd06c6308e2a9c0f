// Checks a channel's measured points, and gives it the scale of their outputs.
import ./even_scale { EvenScale }
import ./experiment
import ./expression { Values }
import ./fraction { Fraction }
import ./problem { Citation, Problem }
import ./quantity { Quantity }
import ./range { Range }
import ./response
import ./scale { Scale }
import ./segment { Point }

data Measurement { line: Int, drive: Quantity, output: Quantity }

// `drives` is the scale that the channel's range and bits give it.
pub fn apply(drives: EvenScale, written: [experiment.Measurement], values: Values) -> Scale {
  require not written.is_empty()

  if drives.range.unit is :state {
    fail problem.at(written[0].drive.line, "a digital channel can't be calibrated")
  }

  measured = in_drive_order(drives, written, values)
  check_shape(measured)

  (first, last) = (measured[0], measured[measured.size - 1])
  points = measured.map(each => Point {
    drive: drives.in_codes(each.drive.amount),
    output: each.output.amount,
  })

  outputs = response.through(points)
    else fail blame([first, last], "none of the channel's codes lies within its calibration")

  (from, to) = (first.output.amount, last.output.amount)
  (low, high) = if from.is_below(to) { (from, to) } else { (to, from) }
  :calibrated(Range { unit: first.output.unit, low, high }, Frozen.of(outputs))
}

fn in_drive_order(
  drives: EvenScale,
  written: [experiment.Measurement],
  values: Values,
) -> List<Measurement> {
  var measured = List<Measurement>()
  for each in written {
    drive = drives.range.with_unit(drives.range.evaluate(each.drive, values))
    output = each.output.evaluate(values)
    if output.unit is :state | :moment { fail each.output.mismatch("a measured output", output) }

    next = Measurement { line: each.drive.line, drive, output }
    if measured.first() is some(first) and first.output.unit != output.unit {
      fail blame([first, next], "a calibration's outputs have to share one unit")
    }

    measured.push(next)
  }

  measured.sort_with((one, other) => one.drive.amount.is_below(other.drive.amount))
  measured
}

fn check_shape(measured: [Measurement]) {
  if measured.size < 2 {
    fail blame(measured, "a calibration needs at least two points")
  }

  for at in 1..measured.size {
    if measured[at - 1].drive == measured[at].drive {
      fail blame(measured[at - 1..=at], "two points of a calibration have the same drive")
    }
  }

  rule = "a calibration's outputs have to strictly rise or strictly fall"
  direction = measured[0].rise_to(measured[1]).sign()
  for at in 1..measured.size {
    sign = measured[at - 1].rise_to(measured[at]).sign()
    if sign == 0 { fail blame(measured[at - 1..=at], rule) }

    // Any of the three points around a turn could be the wrong one.
    if sign != direction { fail blame(measured[at - 2..=at], rule) }
  }
}

fn Measurement.rise_to(self, next: Measurement) -> Fraction {
  next.output.amount.sub(@output.amount)
}

// A line may have hundreds of points, so the ones at fault are listed below it.
fn blame(at_fault: [Measurement], message: Str) -> Problem {
  by_line = at_fault.sorted_by(each => each.line).group_by(each => each.line)
  citations = by_line.map((line, points) => Citation {
    line,
    remark: points.map(each => "{each.drive} = {each.output}").join(", "),
  })

  Problem { message, citations }
}
