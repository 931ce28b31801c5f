// Tests and comparisons for the text that people type.
import unicode

// Unlike the prelude's, this knows the spaces that aren't ASCII.
pub fn is_blank(text: Str) -> Bool { unicode.trim(text).is_empty() }

// Whether there's something to read in `text`, and no more than `limit` characters.
pub fn is_filled(text: Str, limit: Int) -> Bool {
  not is_blank(text) and text.char_count() <= limit
}

// Two names have the same key if they differ only in case, spacing, invisible characters or the
// kind of hyphen, as text that's pasted from a letter often does.
pub fn name_key(name: Str) -> Text {
  var plain = ""
  for char in name.chars {
    if char.is_space() or unicode.is_default_ignorable(char) { continue }
    if is_dash(char) { plain.push('-') } else { plain.push_char(char) }
  }

  unicode.name_key(plain)
}

const minus_sign = '\u{2212}'

fn is_dash(char: Char) -> Bool {
  unicode.category(char) is :dash_punctuation or char == minus_sign
}

expect is_filled("ICU", 3) and not is_filled("ICU2", 3) and not is_filled(" \u{a0}", 3)
expect name_key(" Ward  7") == name_key("ward7") and name_key("Ward 7") != name_key("Ward 8")
