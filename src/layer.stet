// One layer of a chart. Writing a label on it also makes room for that label.
import markup
import ./font { Font }

pub data Label { font: Font, text: Text }

// The viewer chooses the typeface, so each character is allowed to be as wide as the font's size.
pub fn Label.width(self) -> F64 { F64(@text.char_count()) * @font.size() }

// What's kept clear beside a label.
pub const gap = 8.0

// Where a label stands across the chart. An indent is a left edge that's a whole number of pixels.
pub type Anchor = indent(F64) | left(F64) | center(F64)

pub fn pixels(length: F64) -> Text { length.to_fixed(1) }

// No label reaches past `right`.
pub type Layer { pub readonly shapes: List<Html>, pub readonly right: F64 }

pub fn Layer.new() -> Layer { Layer { shapes: [], right: 0.0 } }

// For anything but a label.
pub fn Layer.draw(edit self, take shape: Html) { @shapes.push(shape) }

pub fn Layer.widen_to(edit self, x: F64) { @right = max(@right, x) }

pub fn Layer.write(edit self, label: Label, anchor: Anchor, baseline: Str) {
  (x, right): (Text, F64) = match anchor {
    :indent(left) => ("{left}", left + label.width())
    :left(left) => (pixels(left), left + label.width())
    :center(middle) => (pixels(middle), middle + label.width() / 2.0)
  }

  // An attribute that's none would leave its space behind, so each form is written out.
  class = label.font.class
  text = label.text
  @widen_to(right)
  @draw(match (class, anchor) {
    (_, :center(_)) =>
      "<text class=\"{class}\" text-anchor=\"middle\" x=\"{x}\" y=\"{baseline}\">{text}</text>\n"
    (some(_), _) => "<text class=\"{class}\" x=\"{x}\" y=\"{baseline}\">{text}</text>\n"
    (none, _) => "<text x=\"{x}\" y=\"{baseline}\">{text}</text>\n"
  })
}

// The viewer puts `second` a gap after `first`, however wide that turns out to be.
pub fn Layer.write_pair(edit self, first: Label, second: Label, indent: F64, baseline: Str) {
  @widen_to(indent + first.width() + gap + second.width())
  @draw("""
    <text x="{indent}" y="{baseline}"><tspan class="{first.font.class}">{first.text}</tspan><tspan class="{second.font.class}" dx="{gap}">{second.text}</tspan></text>

    """)
}
