// Tests and comparisons for the text that people type.
import unicode

// Unlike the prelude's, this knows the spaces that aren't ASCII.
pub fn is_blank(text: Str) -> Bool { unicode.trim(text).is_empty() }

// Whether there's something to read in `text`, and no more than `limit` characters.
pub fn is_filled(text: Str, limit: Int) -> Bool {
  not is_blank(text) and text.char_count() <= limit
}

// Two names have the same key if they differ only in case or spacing.
pub fn name_key(name: Str) -> Text { unicode.name_key(name).replace(" ", "") }

expect is_filled("ICU", 3) and not is_filled("ICU2", 3) and not is_filled(" \u{a0}", 3)
expect name_key(" Ward  7") == name_key("ward7") and name_key("Ward 7") != name_key("Ward 8")
