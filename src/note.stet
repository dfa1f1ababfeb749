// The line of text that a note is.
import unicode

// This counts characters as a reader sees them, so that every language has the same room.
pub const max_characters = 500

// It's one line that isn't blank or too long, and has no spaces at its ends.
pub fn is_valid(text: Str) -> Bool {
  1 <= unicode.grapheme_count(text) <= max_characters and text == unicode.trim(one_line(text))
}

// Puts a space for each line break, tab or other control character.
pub fn one_line(text: Str) -> Text {
  var line = ""
  for character in text.replace("\r\n", "\n").chars {
    is_control = unicode.category(character) is :control | :line_separator | :paragraph_separator
    line.push_char(if is_control { ' ' } else { character })
  }

  line
}
