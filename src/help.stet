// The dialog that explains the keys and the marks.
// Esc never reaches a dialog: `handle_keys` in view.stet takes it, and calls `App.cancel`.
import extra/term_ui as ui
import ./app { Audience }

const for_everyone = """
    w e     Six keys march a cell. s waits an hour.
   a s d    c camp until dawn    f forage    u undo
    z x     h search this cell, for as long as a forage
            m zoom    arrows pan    PgUp PgDn scroll
  """

const for_players = """
  G back to the game master's view
  n write a note in the party's diary
  o export the party's diary

  @ us    • our trail    ! someone in sight
  X? a place X that we've only heard of
  """

const for_master = """
  p players' view      r tell them where they are
  i change supplies    g list or remove groups
  l give them a lead to a place that they haven't seen
  n write a note in your log (or theirs, from their view)
  o export your diary (or theirs, from the players' view)

  @ the party    ? where they think they are
  • their trail  ≠ wrong on their map
  X? on their map, a place X that they've only heard of
  Places are yellow and groups red. Dim cells are blank on
  their map, and only you know what's in purple.
  """

// Returns true when it's dismissed.
pub fn show(audience: Audience) -> Bool {
  var is_dismissed = false
  ui.dialog("help", "Help", width: :fixed(62), gap: 1, () => {
    ui.text(for_everyone)
    ui.text(match audience {
      :master => for_master
      :players => for_players
    })

    ui.text("Any key closes this.")
    ui.on_event(event => {
      is_dismissed = event is :key(_, :plain)
      is_dismissed
    })
  })

  is_dismissed
}
