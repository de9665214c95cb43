// The table of orders, which is on the Orders tab and under the flowers at the market.
part of view

table OrderColumn | title: Str {
  rank            | "#"
  arrangement     | "Arrangement"
  status          | "Status"
  price           | "Price"
  earns           | "Earns"
}

table status_word(status: Status) -> (Str, Style) {
  :ready     => ("ready", good)
  :to_buy    => ("to buy", attention)
  :outranked => ("outranked", bad)
  :short     => ("short", bad)
}

fn orders_title(state: App) -> Text {
  statuses = List.filled_by(state.sheet.orders.size, order => state.plan.status(order))
  var title = "Orders"
  for status in Status.all {
    count = statuses.count(other => other == status)
    if count > 0 { title.add(" · {count} {status_word(status).0}") }
  }

  title
}

// The market draws its orders without a table, so the numbers' widths are measured here. `width` is
// the panel's.
fn order_columns(state: App, width: Size) -> List<ui.TableColumn> {
  count = state.sheet.orders.size
  earnings = List.filled_by(count, order => state.plan.after_list.earnings(state.sheet, order))
  ranks = rank_width(count)
  prices = amount_width(List.filled_by(count, order => order_price(state, order)))
  earned = amount_width(earnings.filter_map(money => money))

  borders_and_gaps = 2 + (OrderColumn.all.size - 1)
  names = names_width(state, room: width - borders_and_gaps - ranks - prices - earned)
  OrderColumn.all.map(column => match column {
    :rank => ui.TableColumn { title: column.title, width: :fixed(ranks), align: :right }
    :arrangement => ui.TableColumn { title: column.title, width: names }
    :status => ui.TableColumn { title: column.title, width: :weighted(status_weight) }
    :price => ui.TableColumn { title: column.title, width: :fixed(prices), align: :right }
    :earns => ui.TableColumn { title: column.title, width: :fixed(earned), align: :right }
  })
}

// Most amounts fit in the least width, so the columns seldom move.
fn amount_width(amounts: [Money]) -> Size {
  var width: Size = 8
  for money in amounts { width = max(width, amount(money).size) }
  width
}

// The names and the statuses share the room that the numbers leave, by these weights.
const name_weight = 2
const status_weight = 3

// If a status is long, the names give up any of their share that they don't need.
fn names_width(state: App, room: Int) -> ui.Length {
  if has_long_status(state) {
    var longest = OrderColumn.arrangement.title.size
    for order in state.sheet.orders { longest = max(longest, unicode.display_width(order.name)) }
    if longest < room * name_weight / (name_weight + status_weight) { return :fixed(longest) }
  }

  :weighted(name_weight)
}

// Whether any order's status counts pieces, or has a shortage of several parts.
fn has_long_status(state: App) -> Bool {
  state.sheet.orders.any(order => order.pieces > 1)
    or state.plan.whole_market.outcomes.any(outcome => outcome.lacks.size > 1)
}

fn order_cell(state: App, row: Size, column: OrderColumn) -> (Text, Style) {
  match column {
    :rank => ("{row + 1}", muted)
    :arrangement => (state.sheet.orders[row].name, Style {})
    :status => {
      (word, style) = status_word(state.plan.status(row))
      (word + report.remark(state.sheet, state.plan, row), style)
    }
    :price => (amount(order_price(state, row)), Style {})
    :earns => {
      earnings = state.plan.after_list.earnings(state.sheet, row) else return count_cell(0, muted)
      (amount(earnings), if earnings < 0 { bad } else { good })
    }
  }
}

// That of the pieces that are made once the list is bought, or of the whole order if none is.
fn order_price(state: App, row: Size) -> Money {
  (order, day) = (state.sheet.orders[row], state.plan.after_list)
  if day.makes(row) { day.sells_for(state.sheet, row) } else { order.price * order.pieces }
}
