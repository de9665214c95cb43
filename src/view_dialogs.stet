// The dialogs that aren't forms.
part of view

const help: List<(Text, Text)> = [
  ("Need", "Stems for all the pieces that can be made, with substitutes."),
  ("Bought, Buy", "Bunches that you have bought, and that are still on the list."),
  ("Spare", "Stems that the orders will leave, once the list is bought."),
  ("Price", "For the pieces made after the list, or for all if none is."),
  ("Earns", "That price, less the order's share of what's spent today."),
  ("", ""),
  ("How many", "An order's like pieces. Type the price and stems of one."),
  ("Fewest", "If fewer can be made, it gets none. Blank means all of them."),
  ("8 of 12", "Pieces made after the list. It \"needs\" what the rest lack."),
  ("", ""),
  ("ready", "The stems in hand make all the pieces that it will get."),
  ("to buy", "It gets more pieces once the list is bought."),
  ("outranked", "It could be made now, but a higher order will cost it pieces."),
  ("short", "Its fewest can't be made, so nothing is bought for it."),
  ("", ""),
  ("l", "Says how many bunches are left, when a flower is scarce."),
  ("m", "Buys first choices, or the cheapest that customers allow."),
  ("x", "Says how many stems you've thrown out today, in all."),
  ("-", "Takes back the last bunch, as when its price was wrong."),
]

fn help_dialog(edit state: App) {
  ui.dialog("help", "What it all means", width: :fixed(78), () => {
    for (term, meaning) in help {
      ui.row(gap: 1, () => {
        ui.label(term, style: strong, align: :right, width: :fixed(12))
        ui.text(meaning, width: :fill)
      })
    }

    ui.label("Esc closes this ", style: muted, align: :right)
    if ui.is_pressed(:escape) or ui.is_pressed(:char('?')) or ui.is_pressed(:char('q')) {
      state.dialog = none
    }
  })
}

fn next_day_dialog(edit state: App) {
  ui.dialog("next day", "Start the next day?", width: :fixed(60), () => {
    ui.column(gap: 1, padding: (1, 0), () => {
      ui.text(
        "The orders and bouquets on the bench list count as made, and what's left over goes in the cooler. Unfinished orders stay, with the pieces that remain."
      )
      if report.kept_back(state.sheet, state.plan) is some(text) { ui.text(text, style: attention) }
      ui.label("y starts it, Esc cancels", style: muted)
    })

    if ui.is_pressed(:char('y')) { state.start_next_day() }
    if ui.is_pressed(:escape) { state.dialog = none }
  })
}
