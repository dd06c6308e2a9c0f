// How much room a chart's labels need.

// The sizes are in pixels, and are those in chart_style.html.
pub table Font | size: F64 {
  title        | 17.0
  name         | 12.0
  note         | 11.0
}

// The viewer chooses the typeface, so each character is allowed to be as wide as the font's size.
pub fn Font.width(self, label: Str) -> F64 { F64(label.char_count()) * @size }

// What's kept clear beside a label.
pub const gap = 8.0
