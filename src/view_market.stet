// The tab that's open at the market: the flowers above, and what they'll make below.
part of view

table FlowerColumn | title: Str {
  flower           | "Flower"
  size             | "Bunch"
  price            | "Price"
  stall            | "Stall"
  need             | "Need"
  cooler           | "Cooler"
  bought           | "Bought"
  buy              | "Buy"
  cost             | "Cost"
  spare            | "Spare"
}

// A screen that's narrower than this has only these columns, to leave room for the names.
const full_width = 72
const narrow_columns: List<FlowerColumn> = [:flower, :price, :stall, :bought, :buy]

fn market(edit state: App) {
  if ui.is_pressed(:char('a')) { state.open(forms.new_flower(state.sheet)) }
  if state.sheet.flowers.is_empty() { return welcome(edit state) }

  ui.with_size((width, rows) => {
    shown = FlowerColumn.all.filter(column => width >= full_width or narrow_columns.has(column))
    title = market_title(state.sheet.buying, state.plan.saving)
    has_thrown_out = state.sheet.flowers.any(flower => flower.thrown_out > 0)
    ui.panel(title, height: :fill, () => {
      flower_table(edit state, shown)
      if has_thrown_out { thrown_out_line(state.sheet.flowers[state.flower_row]) }
    })

    // Both panels have a border and a heading. The flowers get at least half of the room.
    wanted = max(state.sheet.orders.size, 1) + 3
    flower_rows = state.sheet.flowers.size + if has_thrown_out { 4 } else { 3 }
    room = max(rows - flower_rows, rows * 2 / 5)
    ui.panel(
      orders_title(state),
      height: :fixed(min(wanted, room)),
      () => order_summary(state, width),
    )
  })

  row = state.flower_row
  if ui.is_pressed(:char(' ')) { state.buy_as_listed(row) }
  if is_plus_pressed() { state.buy(row, 1) }
  if ui.is_pressed(:char('-')) { state.buy(row, -1) }
  if ui.is_pressed(:char('s')) { state.toggle_sold_out(row) }
  if ui.is_pressed(:char('m')) { state.switch_buying() }
  if ui.is_pressed(:char('p')) { state.open(forms.price(state.sheet, row)) }
  if ui.is_pressed(:char('b')) { state.open(forms.purchase(state.sheet, row)) }
  if ui.is_pressed(:char('l')) { state.open(forms.left(state.sheet, row)) }
  if ui.is_pressed(:char('c')) { state.open(forms.cooler(state.sheet, row)) }
  if ui.is_pressed(:char('x')) { state.open(forms.thrown_out(state.sheet, row)) }
  if is_edit_pressed() { state.open(forms.edit_flower(state.sheet, row)) }
  if is_delete_pressed() { state.remove_flower(row) }
}

fn welcome(edit state: App) {
  ui.panel("Good morning", height: :fill, gap: 1, padding: (2, 1), () => {
    ui.text("The sheet is empty. Press a to add a flower.")
    ui.text("Press t to try a sample morning, and u to take it away again.")
  })

  if ui.is_pressed(:char('t')) {
    state.change(notices.sample_opened, sheet => sheet = sample.morning())
  }
}

// A list that's held is compared with a new search, so on a large sheet the saving can be negative.
fn market_title(buying: Buying, saving: Money) -> Text {
  match buying {
    :first_choice if saving <= 0 => "Buying first choices"
    :first_choice => "Buying first choices · substitutes would save {amount(saving)} (m)"
    :cheapest if saving < 0 =>
      "Buying the cheapest found · first choices would save {amount(-saving)} (m)"
    :cheapest => "Buying the cheapest allowed · saves {amount(saving)} on first choices (m)"
  }
}

fn flower_table(edit state: App, shown: [FlowerColumn]) {
  columns = shown.map(column => if column is :flower {
    ui.TableColumn { title: column.title }
  } else {
    ui.TableColumn { title: column.title, width: :fit, align: :right }
  })

  state.flower_row = ui.table_list(
    "flowers",
    columns,
    state.sheet.flowers.size,
    state.flower_row,
    (row, at) => {
      (text, style) = flower_cell(state, row, shown[at])
      ui.label(text, style: style, align: columns[at].align)
    },
  )
}

fn flower_cell(state: App, row: Size, column: FlowerColumn) -> (Text, Style) {
  flower = state.sheet.flowers[row]
  listed = state.plan.after_list.bunches[row]
  spare = state.plan.after_list.orders.leftover[row]
  match column {
    :flower => (flower.name, if listed > 0 { strong } else { Style {} })
    :size => count_cell(flower.bunch_size, muted)
    :price => (amount(flower.price), Style {})
    :stall => stall_cell(flower)
    :need => count_cell(state.plan.after_list.stock[row] - spare, Style {})
    :cooler => count_cell(flower.cooler, Style {})
    :bought => count_cell(flower.bought(), good)
    :buy => count_cell(listed, Style { ..attention, bold: true })
    :cost => if listed == 0 {
      count_cell(0, muted)
    } else {
      (amount(flower.price * listed), attention)
    }
    :spare => count_cell(spare, muted)
  }
}

// This is under the table, since another column would cut the flowers' names short.
fn thrown_out_line(flower: Flower) {
  style = if flower.thrown_out > 0 { attention } else { muted }
  ui.label("Thrown out: {flower.thrown_out} {flower.name}", style: style)
}

fn count_cell(count: Int, style: Style) -> (Text, Style) {
  if count == 0 { ("·", muted) } else { ("{count}", style) }
}

fn stall_cell(flower: Flower) -> (Text, Style) {
  if flower.on_sale() == 0 { return ("sold out", bad) }
  if flower.supply is none { ("plenty", muted) } else { ("{flower.on_sale()} left", attention) }
}

table status_word(status: Status) -> (Str, Style) {
  :ready     => ("ready", good)
  :to_buy    => ("to buy", attention)
  :outranked => ("outranked", bad)
  :short     => ("short", bad)
}

fn orders_title(state: App) -> Text {
  statuses = List.filled_by(state.sheet.orders.size, order => state.plan.status(order))
  var title = "Orders"
  for status in Status.all {
    count = statuses.count(other => other == status)
    if count > 0 { title.add(" · {count} {status_word(status).0}") }
  }

  title
}

// The market draws its orders without a table, so their numbers' widths are measured here.
fn order_columns(state: App, width: Size) -> List<ui.TableColumn> {
  orders = state.sheet.orders
  earnings =
    List.filled_by(orders.size, order => state.plan.after_list.earnings(state.sheet, order))
  rank = rank_column(orders.size)
  prices = amount_column("Price", List.filled_by(orders.size, order => order_price(state, order)))
  earned = amount_column("Earns", earnings.filter_map(money => money))
  var names = ui.TableColumn { title: "Arrangement", width: :weighted(2) }

  // A status that counts pieces, or lacks several things, is longer. So it gets the room that the
  // names don't need. The border and the gaps take six columns.
  if orders.any(order => order.pieces > 1)
      or state.plan.whole_market.outcomes.any(outcome => outcome.lacks.size > 1) {
    room = width - 6 - [rank, prices, earned].sum(column => fixed_width(column))
    var longest = names.title.size
    for order in orders { longest = max(longest, unicode.display_width(order.name)) }
    if longest < room * 2 / 5 { names.width = :fixed(longest) }
  }

  [rank, names, ui.TableColumn { title: "Status", width: :weighted(3) }, prices, earned]
}

fn fixed_width(column: ui.TableColumn) -> Size {
  :fixed(width) = column.width else panic("a column of numbers is measured")
  width
}

// That of the pieces that are made once the list is bought, or of the whole order if none is.
fn order_price(state: App, row: Size) -> Money {
  (order, day) = (state.sheet.orders[row], state.plan.after_list)
  if day.makes(row) { day.sells_for(state.sheet, row) } else { order.price * order.pieces }
}

fn rank_column(count: Size) -> ui.TableColumn {
  ui.TableColumn { title: "#", width: :fixed(max("{count}".size, 3)), align: :right }
}

// Most amounts fit in the least width, so the columns seldom move.
fn amount_column(title: Str, amounts: [Money]) -> ui.TableColumn {
  var width: Size = 8
  for money in amounts { width = max(width, amount(money).size) }
  ui.TableColumn { title, width: :fixed(width), align: :right }
}

// There may not be room for every order, so those in trouble come first.
fn order_summary(state: App, width: Size) {
  if state.sheet.orders.is_empty() { return ui.label(" Press 2 to add the orders.", style: muted) }

  columns = order_columns(state, width)
  rows = List.filled_by(state.sheet.orders.size, order => Size(order))
  ui.row(gap: 1, style: strong, () => {
    for column in columns {
      ui.label(column.title, align: column.align, width: column.width)
    }
  })

  ui.with_size((_, height) => {
    sorted = rows.sorted_by(order => {
      made = state.plan.after_list.pieces(order)
      (made > 0, made == state.sheet.orders[order].pieces)
    })

    shown = if sorted.size <= height { sorted.size } else { max(height - 1, 0) }
    for order in sorted[..shown] {
      ui.row(gap: 1, () => {
        for at, column in columns {
          (text, style) = order_cell(state, order, at)
          ui.label(text, style: style, align: column.align, width: column.width)
        }
      })
    }

    if shown < sorted.size { ui.label("    and {sorted.size - shown} more", style: muted) }
  })
}

fn order_cell(state: App, row: Size, column: Size) -> (Text, Style) {
  order = state.sheet.orders[row]
  match column {
    0 => ("{row + 1}", muted)
    1 => (order.name, Style {})
    2 => {
      (word, style) = status_word(state.plan.status(row))
      (word + report.remark(state.sheet, state.plan, row), style)
    }
    3 => (amount(order_price(state, row)), Style {})
    else => {
      earnings = state.plan.after_list.earnings(state.sheet, row) else return count_cell(0, muted)
      (amount(earnings), if earnings < 0 { bad } else { good })
    }
  }
}
