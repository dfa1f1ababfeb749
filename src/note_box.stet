// The dialog in which a note is written, in either view.
// Esc never reaches a dialog: `handle_keys` in view.stet takes it, and calls `App.cancel`.
import unicode
import extra/term_ui as ui
import extra/tui { Editor, Style }
import ./app { App, Audience }
import ./note

table readers(audience: Audience) -> Str {
  :master  => "Only you will read this, in your log."
  :players => "The players and the game master will read this, in the party's diary."
}

pub fn show(edit app: App, draft: Editor) {
  ui.dialog("note", "Note", width: :fixed(76), gap: 1, () => {
    ui.text(readers(app.audience), style: Style { bold: true })
    ui.canvas(height: :fixed(8), (edit frame) => {
      (rows, cursor) = draft.visible_rows(frame.columns, frame.rows)
      for index, row in rows { frame.put_row(0, index, row) }
      frame.cursor = cursor
    })

    used = "{unicode.grapheme_count(draft.text())} of {note.max_characters}"
    ui.label("Enter keep  Esc drop  {used}", style: Style { dim: true })

    if ui.is_pressed(:enter) { app.keep_note() }
    ui.on_event(
      event => edit app.dialog is some(:note(editor)) and note.type_into(edit editor, event)
    )
  })
}
