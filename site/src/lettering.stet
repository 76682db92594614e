// Estimates how much room text takes in the sheet's typeface, which is Helvetica or one like it.

// A line of text takes this much height for each unit of its size.
pub const leading = 1.18

// Its baseline is this far below its top, in the same way. Figures and capitals are about 0.7 high,
// so that leaves as much room above them as below.
pub const baseline = 0.94

// It errs on the wide side, so text fits in the room that it's given.
pub fn width(text: Str, size: F64) -> F64 {
  var ems = 0.0
  for char in text.chars { ems += char_ems(char) }
  ems * size
}

// The size at which the text fits in `room`, up to the one that's preferred.
pub fn size_to_fit(text: Str, room: F64, preferred: F64) -> F64 {
  min(preferred, room / max(width(text, 1.0), 1.0))
}

table char_ems(char: Char) -> F64 {
  ' ' or '\u{202f}' or '.' or ',' or 'i' or 'j' or 'l' => 0.3
  'f' or 'r' or 't' or '(' or ')' or '/' => 0.4
  'm' or 'w' or 'M' or 'W' or '%' or '@' => 1.02
  '0'..='9' or '−' or '×' or '⁰'..='⁻' or '¹' or '²' or '³' => 0.59
  'A'..='Z' or '&'                       => 0.79
  '!'..='~'                              => 0.62
  else                                   => 1.05
}

expect width("2.5", 100.0).is_near(148.0, 1e-9)
expect size_to_fit("10", 590.0, 40.0) == 40.0 and size_to_fit("10", 11.8, 40.0).is_near(10.0, 1e-9)
