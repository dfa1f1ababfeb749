// The line of text that a note is, and how it's typed.
import unicode
import extra/tui { Editor }

// This counts characters as a reader sees them, so that every language has the same room.
pub const max_characters = 500

// It's one line that isn't blank or too long, and has no spaces at its ends.
pub fn is_valid(text: Str) -> Bool {
  1 <= unicode.grapheme_count(text) <= max_characters and text == unicode.trim(one_line(text))
}

// Puts a space for each line break, tab or other control character.
pub fn one_line(text: Str) -> Text {
  var line = ""
  for character in text.replace("\r\n", "\n").chars {
    is_control = unicode.category(character) is :control | :line_separator | :paragraph_separator
    line.push_char(if is_control { ' ' } else { character })
  }

  line
}

// Edits a note that's being typed. Returns false if the event means nothing to an editor.
pub fn type_into(edit draft: Editor, event: tui.Event) -> Bool {
  // A terminal sends a line feed as Ctrl-J.
  is_spacing = event is :key(:tab, :plain) | :key(:char('j'), :ctrl)
  if not draft.handle_event(if is_spacing { :paste(" ") } else { event }) { return false }

  // What was just put in lies before the cursor, so that's what gives way to the limit.
  room = max_characters - unicode.grapheme_count(draft.after_cursor)
  line = one_line(draft.before_cursor)
  kept = unicode.first_graphemes(line, room)
  if kept != draft.before_cursor {
    // A new editor can't be undone to the text that didn't fit.
    draft = Editor.with_text("{kept}{draft.after_cursor}", [])
    draft.set_cursor(kept.size)
  }

  true
}
