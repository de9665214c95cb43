// The tab that's open at the market: the flowers above, and what they'll make below.
part of view

table FlowerColumn | title: Str {
  flower           | "Flower"
  size             | "Bunch"
  price            | "Price"
  stall            | "Stall"
  need             | "Need"
  cooler           | "Cooler"
  bought           | "Bought"
  buy              | "Buy"
  cost             | "Cost"
  spare            | "Spare"
}

// A screen that's narrower than this has only these columns, to leave room for the names.
const full_width = 72
const narrow_columns: List<FlowerColumn> = [:flower, :price, :stall, :bought, :buy]

const market_hints: List<Hint> = [
  ("p", "price"),
  ("b", "bought"),
  ("space", "buy as listed"),
  ("+ -", "bunch"),
  ("s", "sold out"),
  ("l", "left"),
  ("c", "cooler"),
  ("x", "thrown out"),
  ("m", "mode"),
  ("a", "add"),
  ("e", "edit"),
  ("d", "delete"),
]

fn market(edit state: App) {
  if ui.is_pressed(:char('a')) { state.open(forms.new_flower(state.sheet)) }
  if state.sheet.flowers.is_empty() { return welcome(edit state) }

  ui.with_size((width, rows) => {
    shown = FlowerColumn.all.filter(column => width >= full_width or narrow_columns.has(column))
    title = market_title(state.sheet.buying, state.plan.saving)
    has_thrown_out = state.sheet.flowers.any(flower => flower.thrown_out > 0)
    ui.panel(title, height: :fill, () => {
      flower_table(edit state, shown)
      if has_thrown_out { thrown_out_line(state.sheet.flowers[state.flower_row]) }
    })

    // Both panels have a border and a heading. The flowers get at least half of the room.
    wanted = max(state.sheet.orders.size, 1) + 3
    flower_rows = state.sheet.flowers.size + if has_thrown_out { 4 } else { 3 }
    room = max(rows - flower_rows, rows * 2 / 5)
    ui.panel(
      orders_title(state),
      height: :fixed(min(wanted, room)),
      () => order_summary(state, width),
    )
  })

  row = state.flower_row
  if ui.is_pressed(:char(' ')) { state.buy_as_listed(row) }
  if is_plus_pressed() { state.buy(row, 1) }
  if ui.is_pressed(:char('-')) { state.buy(row, -1) }
  if ui.is_pressed(:char('s')) { state.toggle_sold_out(row) }
  if ui.is_pressed(:char('m')) { state.switch_buying() }
  if ui.is_pressed(:char('p')) { state.open(forms.price(state.sheet, row)) }
  if ui.is_pressed(:char('b')) { state.open(forms.purchase(state.sheet, row)) }
  if ui.is_pressed(:char('l')) { state.open(forms.left(state.sheet, row)) }
  if ui.is_pressed(:char('c')) { state.open(forms.cooler(state.sheet, row)) }
  if ui.is_pressed(:char('x')) { state.open(forms.thrown_out(state.sheet, row)) }
  if is_edit_pressed() { state.open(forms.edit_flower(state.sheet, row)) }
  if is_delete_pressed() { state.remove_flower(row) }
}

fn welcome(edit state: App) {
  ui.panel("Good morning", height: :fill, gap: 1, padding: (2, 1), () => {
    ui.text("The sheet is empty. Press a to add a flower.")
    ui.text("Press t to try a sample morning, and u to take it away again.")
  })

  if ui.is_pressed(:char('t')) {
    state.change(notices.sample_opened, sheet => sheet = sample.morning())
  }
}

// A list that's held is compared with a new search, so on a large sheet the saving can be negative.
fn market_title(buying: Buying, saving: Money) -> Text {
  match buying {
    :first_choice if saving <= 0 => "Buying first choices"
    :first_choice => "Buying first choices · substitutes would save {amount(saving)} (m)"
    :cheapest if saving < 0 =>
      "Buying the cheapest found · first choices would save {amount(-saving)} (m)"
    :cheapest => "Buying the cheapest allowed · saves {amount(saving)} on first choices (m)"
  }
}

fn flower_table(edit state: App, shown: [FlowerColumn]) {
  columns = shown.map(column => if column is :flower {
    ui.TableColumn { title: column.title }
  } else {
    ui.TableColumn { title: column.title, width: :fit, align: :right }
  })

  state.flower_row = ui.table_list(
    "flowers",
    columns,
    state.sheet.flowers.size,
    state.flower_row,
    (row, at) => {
      (text, style) = flower_cell(state, row, shown[at])
      ui.label(text, style: style, align: columns[at].align)
    },
  )
}

fn flower_cell(state: App, row: Size, column: FlowerColumn) -> (Text, Style) {
  flower = state.sheet.flowers[row]
  listed = state.plan.after_list.bunches[row]
  spare = state.plan.after_list.orders.leftover[row]
  match column {
    :flower => (flower.name, if listed > 0 { strong } else { Style {} })
    :size => count_cell(flower.bunch_size, muted)
    :price => (amount(flower.price), Style {})
    :stall => stall_cell(flower)
    :need => count_cell(state.plan.after_list.stock[row] - spare, Style {})
    :cooler => count_cell(flower.cooler, Style {})
    :bought => count_cell(flower.bought(), good)
    :buy => count_cell(listed, Style { ..attention, bold: true })
    :cost => if listed == 0 {
      count_cell(0, muted)
    } else {
      (amount(flower.price * listed), attention)
    }
    :spare => count_cell(spare, muted)
  }
}

// This is under the table, since another column would cut the flowers' names short.
fn thrown_out_line(flower: Flower) {
  style = if flower.thrown_out > 0 { attention } else { muted }
  ui.label("Thrown out: {flower.thrown_out} {flower.name}", style: style)
}

fn stall_cell(flower: Flower) -> (Text, Style) {
  if flower.on_sale() == 0 { return ("sold out", bad) }
  if flower.supply is none { ("plenty", muted) } else { ("{flower.on_sale()} left", attention) }
}

// There may not be room for every order, so those in trouble come first.
fn order_summary(state: App, width: Size) {
  if state.sheet.orders.is_empty() { return ui.label(" Press 2 to add the orders.", style: muted) }

  columns = order_columns(state, width)
  rows = List.filled_by(state.sheet.orders.size, order => Size(order))
  ui.row(gap: 1, style: strong, () => {
    for column in columns {
      ui.label(column.title, align: column.align, width: column.width)
    }
  })

  ui.with_size((_, height) => {
    sorted = rows.sorted_by(order => {
      made = state.plan.after_list.pieces(order)
      (made > 0, made == state.sheet.orders[order].pieces)
    })

    shown = if sorted.size <= height { sorted.size } else { max(height - 1, 0) }
    for order in sorted[..shown] {
      ui.row(gap: 1, () => {
        for at, column in columns {
          (text, style) = order_cell(state, order, OrderColumn.all[at])
          ui.label(text, style: style, align: column.align, width: column.width)
        }
      })
    }

    if shown < sorted.size { ui.label("    and {sorted.size - shown} more", style: muted) }
  })
}
