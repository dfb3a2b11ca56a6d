// Measures text, and breaks it into rows.
import unicode
import unicode/wrapping

// `with_breaks` leaves no word wider than this.
pub const widest_word = 400.0

// The viewer chooses the font, so this is a generous estimate for one like Arial at 13 pixels.
pub fn width_of(words: Str) -> F64 {
  var width = 0.0
  for letter in words.chars {
    width += match letter {
      ' ' | '\'' | ',' | '.' | 'f' | 'i' | 'j' | 'l' | 't' | 'I' => 4.0
      'm' | 'w' | 'M' | 'W' | '%' | '@' | '…' => 13.0
      'a'..='z' | '0'..='9' => 7.4
      '\u{0}'..='\u{1f}' => 10.0  // These are drawn as U+FFFD.
      else => if unicode.is_lower(letter) { 8.0 } else { 10.0 * F64(unicode.char_width(letter)) }
    }
  }

  width
}

// Puts a plain space wherever a row may end: between words, and inside any that's too wide for one.
pub fn with_breaks(name: Str) -> Text {
  spaced = unicode.words(name).join(" ")
  var words = "", width = 0.0
  for letter in unicode.graphemes(spaced) {
    width = if letter == " " { 0.0 } else { width + width_of(letter) }
    if width > widest_word {
      words.push(' ')
      width = width_of(letter)
    }

    words.add(letter)
  }

  words
}

// Breaks some words at their spaces, into rows of at most this width.
pub fn wrap(words: Str, width: F64) -> List<Text> { wrapping.at_spaces(words, width, width_of) }
