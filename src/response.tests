type Quarters = Int where 1 <= it <= 12
type Rise = Int where 1 <= it <= 9

// Each drive is in quarters of a code.
fn response_of(points: [(Int, Int)]) -> Response? {
  through(points.map(((quarters, output)) => Point {
    drive: fraction.ratio(quarters, 4),
    output: fraction.whole(output),
  }))
}

test "only the codes from the lowest point to the highest are used" {
  expect response_of([(4, 0), (12, 1)]) is some(Response { first: 1, last: 3, .. })
  expect response_of([(5, 0), (11, 1)]) is some(Response { first: 2, last: 2, .. })
  expect response_of([(5, 0), (7, 1)]) is none
}

test "a tie goes to the higher code, whichever way the output runs" {
  sign = each(1, -1)
  response = response_of([(0, 0), (12, 10 * sign)]) else panic("it has codes")
  expect response.output_of(1) == fraction.ratio(10 * sign, 3)
  expect response.nearest(fraction.whole(5 * sign)) == 2
}

// Every width up to 12 divides this, so an output is a whole number of such parts.
const parts = 27_720

// Each code that lies between the points, with its output in parts.
fn list_outputs(points: [(Int, Int)]) -> Map<Int, Int> {
  var outputs = Map<Int, Int>()
  for at in 1..points.size {
    ((left, from), (right, to)) = (points[at - 1], points[at])
    for code in left.ceil_div(4)..=right / 4 {
      outputs[code] = parts * (from * (right - 4 * code) + to * (4 * code - left)) / (right - left)
    }
  }

  outputs
}

test "the code that's chosen is the best of them all" (
  start: Quarters,
  moves: [(Quarters, Rise); 4],
  is_falling: Bool,
  width: Rise,
) {
  var points: List<(Int, Int)> = [(start - 1, 0)]
  for at, (run, rise) in moves {
    points.push((points[at].0 + run, points[at].1 + if is_falling { -rise } else { rise }))
  }

  response = response_of(points) else panic("four quarters span a code")
  outputs = list_outputs(points).entry_list()
  for each in outputs {
    expect response.output_of(each.key) == fraction.ratio(each.value, parts)
  }

  (least, most) = (min(0, points[4].1), max(0, points[4].1))
  for target in least..=most {
    ranked = outputs.sorted_by(each => ((each.value - target * parts).abs(), -each.key))
    expect response.nearest(fraction.whole(target)) == ranked[0].key
    for low in least..=most {
      high = low + width - 2
      allowed = Band { low: fraction.whole(low), high: fraction.whole(high) }
      best = ranked.first_where(each => low * parts <= each.value <= high * parts)
      expect response.nearest_within(fraction.whole(target), allowed) == best?.key
    }
  }
}
