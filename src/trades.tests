import ./model
import ./shopping

test "trading keeps the needs met, buys only what's on sale, and costs no more" (seed: u32) {
  sheet = model.contested_sheet(seed)
  all_on_sale = sheet.flowers.map(flower => Size(flower.on_sale()))
  market = shopping.stock_with(sheet.flowers, all_on_sale)

  var needs = List<Need>()
  for order in sheet.orders {
    if model.can_make(market, needs + order.needs) { needs.extend(order.needs) }
  }

  if needs.is_empty() { return }
  found = cheapen(sheet.flowers, needs, all_on_sale)
  expect model.can_make(shopping.stock_with(sheet.flowers, found), needs)
  expect shopping.cost(sheet.flowers, found) <= shopping.cost(sheet.flowers, all_on_sale)
  for index, bunches in found { expect bunches <= all_on_sale[index] }
}
