pub const serif: Literal = "Georgia, 'Liberation Serif', serif"

// The largest font size, up to `largest`, at which the text fits in `room`. A file is opened with
// whatever fonts its reader has, so this goes by a generous guess and not by measuring.
pub fn fitting_size(text: Str, room: F64, largest: F64, spacing: F64 = 0.0) -> F64 {
  var ems = 0.0
  for letter in text.chars { ems += width_in_ems(letter) + spacing }
  min(largest, room / ems).floor()
}

// Long text is broken in two, at the space that's nearest its middle.
pub fn balanced_lines(text: Str) -> List<Text> {
  if text.char_count() <= 26 { return [text] }
  spaces = List.filled_by(text.size, at => at).filter(at => text[at] == ' ')
  middle = spaces.min_by(at => (2 * at - text.size).abs()) else return [text]
  [text[..middle], text[middle + 1..]]
}

fn width_in_ems(letter: Char) -> F64 {
  match letter {
    'M' | 'W' | 'm' | 'w' | '@' | '%' => 1.0
    'A'..='Z' | '&' => 0.8
    ' ' | 'i' | 'j' | 'l' | 't' => 0.35
    '!'..='~' => 0.6
    // These are symbols, emoji and ornamental alphabets.
    '\u{2100}'..='\u{2bff}' | '\u{1d400}'..='\u{1faff}' => 1.55
    else => 1.0
  }
}

expect fitting_size("Oar", 400.0, 50.0) == 50.0
expect fitting_size("W".repeat(40), 400.0, 50.0) == 10.0
