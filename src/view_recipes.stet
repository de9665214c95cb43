// The tabs for orders and shop bouquets: a list by priority, and the stems of the selected one.
part of view

table BouquetColumn | title: Str {
  rank              | "#"
  bouquet           | "Bouquet"
  price             | "Price"
  now               | "Makes now"
  after_list        | "After the list"
}

fn bouquet_columns(state: App) -> List<ui.TableColumn> {
  ranks = rank_width(state.sheet.bouquets.size)
  BouquetColumn.all.map(column => match column {
    :rank => ui.TableColumn { title: column.title, width: :fixed(ranks), align: :right }
    :bouquet => ui.TableColumn { title: column.title }
    :price | :now | :after_list => ui.TableColumn {
      title: column.title,
      width: :fit,
      align: :right,
    }
  })
}

fn bouquet_cell(state: App, row: Size, column: BouquetColumn) -> (Text, Style) {
  bouquet = state.sheet.bouquets[row]
  match column {
    :rank => ("{row + 1}", muted)
    :bouquet => (bouquet.name, Style {})
    :price => (amount(bouquet.price), Style {})
    :now => count_cell(state.plan.bench.shop.outcomes[row].count, good)
    :after_list => count_cell(state.plan.after_list.shop.outcomes[row].count, attention)
  }
}

const recipe_hints: List<Hint> = [
  ("a", "add"),
  ("e", "edit"),
  ("c", "copy"),
  ("d", "delete"),
  ("+ -", "raise or lower priority"),
  ("[ ]", "scroll details"),
]

fn recipes(edit state: App, kind: Kind) {
  if ui.is_pressed(:char('a')) { state.open(forms.new_recipe(state.sheet, kind)) }
  if state.sheet.recipes(kind).is_empty() {
    return ui.panel(state.tab.title, height: :fill, padding: (2, 1), () => ui.text(match kind {
      :order => "Press a to add an order. The one at the top is filled first."
      :bouquet => "Press a to add a bouquet that the shop can make from leftovers."
    }))
  }

  ui.with_size((width, rows) => {
    ui.component(kind.name, () => recipe_table(edit state, kind, width))
    details(state, kind, rows * 3 / 5)
  })

  row = state.recipe_row(kind)
  if is_edit_pressed() { state.open(forms.edit_recipe(state.sheet, kind, row)) }
  if is_delete_pressed() { state.remove_recipe(kind, row) }
  if ui.is_pressed(:char('c')) { state.copy_recipe(kind, row) }
  if is_plus_pressed() { state.move_recipe(kind, row, row - 1) }
  if ui.is_pressed(:char('-')) { state.move_recipe(kind, row, row + 1) }
}

fn recipe_table(edit state: App, kind: Kind, width: Size) {
  (title, columns) = match kind {
    :order => (orders_title(state), order_columns(state, width))
    :bouquet => ("Shop bouquets, from what the orders leave", bouquet_columns(state))
  }

  var selected = state.recipe_row(kind)
  ui.panel(title, height: :fill, () => {
    count = state.sheet.recipes(kind).size
    selected = ui.table_list("recipes", columns, count, selected, (row, at) => {
      (text, style) = match kind {
        :order => order_cell(state, row, OrderColumn.all[at])
        :bouquet => bouquet_cell(state, row, BouquetColumn.all[at])
      }

      ui.label(text, style: style, align: columns[at].align)
    })
  })

  state.select_recipe(kind, selected)
}

fn details(state: App, kind: Kind, max_rows: Size) {
  row = state.recipe_row(kind)
  name = state.sheet.recipes(kind)[row].name
  lines = report.details(state.sheet, state.plan, kind, row)

  // The border takes two rows, and one row stays in view from page to page.
  room = max(max_rows - 2, 1)
  page = max(room - 1, 1)

  // Each recipe is its own component, so that it starts at its top.
  ui.component("details of {kind.name} {row} {name}", () => {
    ui.panel(name, height: :at_most(max_rows), padding: (1, 0), () => {
      ui.scroll("details", takes_focus: false, height: :at_most(room), () => {
        for line in lines { show_line(line) }
      })
    })

    if ui.is_pressed(:char(']')) { ui.scroll_by("details", page) }
    if ui.is_pressed(:char('[')) { ui.scroll_by("details", -page) }
  })
}
