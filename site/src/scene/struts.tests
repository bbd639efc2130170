// A page test can't see an SVG's colors, so this looks them up in the style sheets.
const page_sheet: Str = embed "../../style.css"
const struts_sheet: Str = embed "struts.css"
const key_sheet: Str = embed "../panels/purse.css"

// The text from the end of `opening` to the next semicolon.
fn value_after(sheet: Str, opening: Str) -> Str {
  rest = sheet.cut_text(opening).1 else panic("the style sheet doesn't set that")
  rest.cut(';').0
}

// The red and the blue in the color that a rule gives by way of a variable.
fn red_and_blue(sheet: Str, rule: Str) -> (Int, Int) {
  variable = value_after(sheet, "{rule}: var(").cut(')').0
  color = value_after(page_sheet, "{variable}: #").parse_digits(16) else panic("that isn't a color")
  (color >> 16, color & 0xff)
}

test "stretched is blue and squeezed is red, on the bridge and in its key" {
  stretched = red_and_blue(struts_sheet, ".stretched .tint \{ fill")
  squeezed = red_and_blue(struts_sheet, ".squeezed .tint \{ fill")
  expect stretched.1 > 2 * stretched.0 and squeezed.0 > 2 * squeezed.1
  expect red_and_blue(key_sheet, ".stretched \{ background") == stretched
  expect red_and_blue(key_sheet, ".squeezed \{ background") == squeezed
}
