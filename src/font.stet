// The fonts of a chart. Their sizes are read from its style sheet when the program is built.

// A plain label has no class.
pub table Font | class: Str? {
  plain        | none
  title        | "title"
  name         | "name"
  note         | "note"
}

const style_sheet: [u8] = embed "chart_style.html"
const sizes: List<F64> = Font.all.map(font => font.read_size())

// In pixels.
pub fn Font.size(self) -> F64 { sizes[Int(self)] }

// A class that sets no size has that of all text.
fn Font.read_size(self) -> F64 {
  if @class is some(class) and size_set_for(".{class}") is some(size) { return size }
  size_set_for("text") else panic("the style sheet gives all text a size")
}

// Each rule is on a line of its own, and only a font's size is in `px`.
fn size_set_for(selector: Str) -> F64? {
  sheet = style_sheet.utf8() else panic("the style sheet is text")
  rule = try sheet.lines().first_where(line => line.starts_with("{selector} \{"))
  (before, some(_)) = rule.cut_text("px") else return none
  (try before.cut_last(' ').1).to_float()
}

expect Font.all.map(font => font.size()) == [12.0, 17.0, 12.0, 11.0]
