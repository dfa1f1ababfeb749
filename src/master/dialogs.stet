// The dialogs in which the game master records what happened at the table.
// Esc never reaches a dialog: `handle_keys` in view.stet takes it, and calls `App.cancel`.
import extra/term_ui as ui
import extra/tui { Style }
import ../app { App }
import ../world { Change }

const hint = Style { dim: true }

// `changes` has what has been dialed for each supply, which only counts after Enter.
pub fn supplies(edit app: App, changes: [Change]) {
  stocks = app.journey.world.pack.stocks
  ui.dialog("supplies", "Change supplies", width: :fixed(54), () => {
    app.selected = ui.list("stocks", stocks.size, app.selected, height: :at_most(12), index => {
      stock = stocks[index]
      after = if changes[index] == 0 { "" } else { " → {stock.amount + changes[index]}" }
      ui.label("{stock.supply.name}: {stock.amount}{after}")
    })

    ui.label("+ - by one  ] [ by ten  Enter apply  Esc cancel", style: hint)

    for (key, amount) in [('+', 1), ('=', 1), ('-', -1), (']', 10), ('[', -10)] {
      if ui.is_pressed(:char(key)) { app.dial_supply(amount) }
    }

    if ui.is_pressed(:enter) { app.apply_supplies() }
  })
}

pub fn groups(edit app: App) {
  ui.dialog("groups", "Groups", width: :fixed(70), () => {
    count = app.journey.world.roamers.size
    app.selected = ui.list("groups", count, app.selected, height: :at_most(14), index => {
      roamer = app.journey.world.roamers[index]
      group = app.journey.world.group_of(roamer)
      ui.label("{group.sign.symbol} {group.sign.name}, at {roamer.at.grid_name()}")
      ui.text("  Seen as {group.looks}. {group.note}")
    })

    ui.label("k take it off the map  Esc close", style: hint)

    if ui.is_pressed(:char('k')) { app.disband_selected() }
  })
}

// `places` are positions in the map's table.
pub fn leads(edit app: App, places: [Size]) {
  ui.dialog("leads", "Give a lead", width: :fixed(70), () => {
    if places.is_empty() {
      ui.label("There's no place that they haven't seen.")
    } else {
      app.selected = ui.list("places", places.size, app.selected, height: :at_most(14), index => {
        place = app.journey.world.places.value[places[index]]
        away = app.journey.world.at.distance(place.at).with_noun("cell", "cells")
        whereabouts = "at {place.at.grid_name()}, {away} away"
        ui.text("{place.sign.symbol} {place.sign.name} ({place.visibility.name}), {whereabouts}")
      })
    }

    ui.label("↑ ↓ choose  Enter give them directions  Esc cancel", style: hint)

    if ui.is_pressed(:enter) { app.give_selected_lead() }
  })
}
