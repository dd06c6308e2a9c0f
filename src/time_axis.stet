// The horizontal axis of a timing chart. Stages last from microseconds to many seconds, so each
// gets a scale of its own, and only a little more room for being longer.
import ./fraction { Fraction }
import ./layer { Label }
import ./quantity

// Time runs evenly from each mark to the next. There's at least one.
pub type TimeAxis { pub readonly marks: List<Mark> }

// The label is centered on `x`.
pub data Mark { time: Fraction, label: Label, x: F64 }

// How far the label needs on each side of the mark.
pub fn Mark.reach(self) -> F64 { (@label.width() + layer.gap) / 2.0 }

const narrowest = 96.0
const widest = 240.0
const width_per_decade = 18.0

// Puts a mark at each of these times, and the earliest at `left`. No two are closer than `room`. A
// mark moves further right if its label needs that.
pub fn TimeAxis.new(take times: List<Fraction>, left: F64, room: F64 = 0.0) -> TimeAxis {
  require not times.is_empty()

  times.sort_with((one, other) => one.is_below(other))
  times.dedup()
  var marks = List<Mark>()
  for time in times {
    label = Label { font: :note, text: quantity.duration(time).rounded() }
    var mark = Mark { time, label, x: left }
    mark.x = match marks.last() {
      some(before) =>
        before.x + max(max(width_of(time.sub(before.time)), room), before.reach() + mark.reach())
      none => max(left, mark.reach())
    }

    marks.push(mark)
  }

  TimeAxis { marks }
}

fn width_of(length: Fraction) -> F64 {
  seconds = length.to_float() else return widest
  (narrowest + width_per_decade * (seconds / 1e-4).log10()).clamp(narrowest, widest)
}

pub fn TimeAxis.left(self) -> F64 { @marks[0].x }

pub fn TimeAxis.right(self) -> F64 { @marks[@marks.size - 1].x }

// Rounding to a tick can put a time just off either end, and then it's drawn at that end.
pub fn TimeAxis.x(self, time: Fraction) -> F64 {
  next = @marks.partition_point(mark => mark.time.is_below(time))
  if next == 0 { return @left() }
  if next == @marks.size { return @right() }

  before = @marks[next - 1]
  after = @marks[next]
  share = time.sub(before.time).div(after.time.sub(before.time)).to_float()
    else panic("it's between 0 and 1")
  before.x + share * (after.x - before.x)
}

test "a microsecond is still visible beside a long stage" {
  micro = fraction.power_of_ten(-6)
  axis = TimeAxis([fraction.whole(10).add(micro), micro, fraction.whole(0), micro], 50.0)
  expect axis.marks.map(mark => mark.x) == [50.0, 146.0, 332.0]
  expect axis.x(micro.div(fraction.whole(2))) == 98.0
  expect axis.x(fraction.whole(-1)) == 50.0 and axis.x(fraction.whole(11)) == 332.0
}
