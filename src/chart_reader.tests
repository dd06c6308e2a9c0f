// Reads a chart back as a person would, by the labels on its axis and beside each lane. It shares
// no code with the chart, and reads to a tenth of a millisecond and to a whole ampere.

// What's written at a position, across or down the chart.
data Label { at: F64, text: Text }

// Returns a line for each device and each channel, and then one for each of the channel's traces.
pub fn read_back(svg: Str) -> List<Text> {
  lines = svg.lines()
  height = number(attribute(lines[0], "height"))
  var axis = List<Label>(), seen = List<Text>(), y = 0.0
  for at, line in lines {
    if line.starts_with(`<path class="grid"`) { axis.push(label(lines[at + 1], "x")) }
    if line.contains("<tspan") {
      seen.push("{between(line, `"name">`, "<")}: {between(line, `dx="8">`, "<")}")
    }

    if not line.starts_with(`<path class="area"`) { continue }
    [name, delay, high, low, area, sent, effect] = lines[at - 4..at + 3] else panic("it has seven")
    (top, bottom) = (label(high, "y"), label(low, "y"))

    // No lane is hidden by another, or cut off.
    expect y < top.at < bottom.at < height
    y = bottom.at

    expect attribute(sent, "class") == "sent" and attribute(effect, "class") == "effect"
    expect attribute(area, "d").starts_with(attribute(effect, "d"))
    seen.push("{content(name)}: {content(delay)}")
    seen.push("sent {follow(attribute(sent, "d"), axis, top, bottom)}")
    seen.push("acts {follow(attribute(effect, "d"), axis, top, bottom)}")
  }

  seen
}

// Such as "off, on at 3 ms", for a path such as "M230 163H389V141H481".
fn follow(path: Str, axis: [Label], top: Label, bottom: Label) -> Text {
  moves = path.trim_prefix("M").split('H').list()
  (left, some(first_y)) = moves[0].cut(' ') else panic("a path starts at a point")
  expect number(left) == axis[0].at and number(moves[moves.size - 1]) == axis[axis.size - 1].at

  var changes: List<Text> = [value_at(number(first_y), top, bottom)]
  for move in moves[1..moves.size - 1] {
    (x, some(y)) = move.cut('V') else panic("a trace goes across, and then up or down")
    changes.push("{value_at(number(y), top, bottom)} at {time_at(number(x), axis)} ms")
  }

  changes.join(", ")
}

// A label's baseline is this far below the level that it names.
const label_drop = 4.0

fn value_at(y: F64, top: Label, bottom: Label) -> Text {
  share = (bottom.at - label_drop - y) / (bottom.at - top.at)
  if share == 0.0 { return bottom.text }
  if share == 1.0 { return top.text }
  (low, high) = (number(bottom.text.trim_suffix(" A")), number(top.text.trim_suffix(" A")))
  "{(low + share * (high - low)).round()} A"
}

fn time_at(x: F64, axis: [Label]) -> F64 {
  next = axis[1..].find_where(mark => x <= mark.at) else panic("a trace stays on the axis")
  (before, after) = (axis[next], axis[next + 1])
  share = (x - before.at) / (after.at - before.at)
  (start, end) = (milliseconds(before.text), milliseconds(after.text))
  (10.0 * (start + share * (end - start))).round() / 10.0
}

fn milliseconds(text: Str) -> F64 {
  if text == "0 s" { 0.0 } else { number(text.trim_suffix(" ms")) }
}

// The room that a label takes, if each character is as wide as its font's size.
data Patch { text: Text, left: F64, right: F64, top: F64, bottom: F64 }

fn Patch.overlaps(self, other: Patch) -> Bool {
  @left < other.right and other.left < @right and @top < other.bottom and other.top < @bottom
}

// Says which labels leave the picture, or run into a lane's traces or into one another.
pub fn misplaced_labels(svg: Str) -> List<Text> {
  lines = svg.lines()
  (width, height) = (number(attribute(lines[0], "width")), number(attribute(lines[0], "height")))
  var labels = List<Patch>(), lanes = List<Patch>()
  for at, line in lines {
    for element in line.split_text("<text").list()[1..] { labels.push(patch_of(element, svg)) }
    if line.starts_with(`<path class="area"`) { lanes.push(lane_of(lines[at - 2..=at + 2])) }
  }

  var faults = List<Text>()
  for at, patch in labels {
    if patch.text.is_empty() { continue }
    if patch.left < 0.0 or patch.right > width or patch.top < 0.0 or patch.bottom > height {
      faults.push("`{patch.text}` leaves the picture")
    }

    for other in labels[at + 1..] + lanes {
      if patch.overlaps(other) { faults.push("`{patch.text}` runs into `{other.text}`") }
    }
  }

  faults
}

// `element` is what follows `<text`. A device's label has two spans, each in its own font.
fn patch_of(element: Str, svg: Str) -> Patch {
  spans = element.split_text("<tspan").list()
  var text = "", width = 0.0, size = 0.0
  for span in spans {
    words = span.cut('>').1?.cut('<').0 else panic("a tag is closed")
    if span.contains(" dx=") { width += number(attribute(span, "dx")) }
    size = max(size, font_size(span, svg))
    width += F64(words.char_count()) * font_size(span, svg)
    text.add(words)
  }

  (x, y) = (number(attribute(element, "x")), number(attribute(element, "y")))
  left = if spans[0].contains(`text-anchor="middle"`) { x - width / 2.0 } else { x }
  Patch { text, left, right: left + width, top: y - 0.8 * size, bottom: y + 0.2 * size }
}

// As the chart's own style sheet gives it.
fn font_size(tag: Str, svg: Str) -> F64 {
  if tag.contains(" class=") {
    rule = between(svg, ".{attribute(tag, "class")} \{", "}")
    if rule.contains("font-size") { return number(between(rule, "font-size: ", "px")) }
  }

  number(between(svg, "text \{ font: ", "px"))
}

// Takes a lane's two values and its three paths.
fn lane_of(lines: [Str]) -> Patch {
  path = attribute(lines[4], "d")
  Patch {
    text: "a trace",
    left: number(between(path, "M", " ")),
    right: number(path.cut_last('H').1 else panic("a trace goes across")),
    top: label(lines[0], "y").at - label_drop,
    bottom: label(lines[1], "y").at - label_drop,
  }
}

fn label(line: Str, direction: Str) -> Label {
  Label { at: number(attribute(line, direction)), text: content(line) }
}

fn content(line: Str) -> Text { between(line, ">", "<") }
fn attribute(line: Str, name: Str) -> Text { between(line, " {name}=\"", "\"") }
fn number(text: Str) -> F64 { text.to_float() else panic("it's a number") }

fn between(line: Str, opening: Str, closing: Str) -> Text {
  (_, some(rest)) = line.cut_text(opening) else panic("the line has that part")
  rest.cut_text(closing).0
}
