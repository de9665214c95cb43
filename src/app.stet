// The state of the interface. Every change to the sheet goes through `App.show`, so the plan is
// never out of date.
import ./entry { UnknownFlower }
import ./flower { Bunches, bunches_in, cents_after, max_bunches, max_stems, stems_after }
import ./forms { Form, WrongField }
import ./held_list { is_bought_from, loses_just_those }
import ./notices { Notice }
import ./plan { Plan, follows_from, has_the_held_list, stems_not_cleared, unfinished }
import ./sheet { Buying, Kind, Sheet }

pub table Tab | title: Str {
  market      | "Market"
  orders      | "Orders"
  bouquets    | "Bouquets"
  bench       | "Bench"
}

pub type Dialog = help | next_day

// The screen copies this for each key, so its large parts are shared.
pub type App {
  pub readonly sheet: Frozen<Sheet>,
  pub readonly plan: Frozen<Plan>,
  pub readonly revision: Int = 0,
  earlier: List<Frozen<Sheet>> = [],
  pub tab: Tab = :market,
  pub flower_row: Size = 0,
  order_row: Size = 0,
  bouquet_row: Size = 0,

  // The last is the one that's showing. An order's form waits while a flower is added for it.
  pub forms: List<Form> = [],
  pub dialog: Dialog? = none,

  pub notice: Notice = Notice {},
  pub save_problem: Text? = none,
}
  claim @plan.value == Plan(@sheet.value)
  claim follows_from(@sheet.value, @plan.value)
  claim has_the_held_list(@sheet.value, @plan.value)

  // The sheet is only saved when its revision changes.
  claim every method {
    @revision > old @revision or (@revision == old @revision and @sheet.value == old @sheet.value)
  }

pub fn App.new(take sheet: Sheet) -> App {
  App { plan: Frozen.of(Plan(sheet)), sheet: Frozen.of(sheet) }
}

fn App.say(edit self, done: Str) { @notice = Notice { done } }

// If the change fails, nothing happens.
pub fn App.change<E>(edit self, notice: Str, change: fn(edit Sheet) fails E) {
  var changed: Sheet = copy @sheet
  change(edit changed)
  @commit(changed, notice)
}

fn App.commit(edit self, take changed: Sheet, notice: Str) {
  claim @sheet.flowers == (old changed).flowers and @sheet.buying == (old changed).buying
  claim @sheet.orders == (old changed).orders and @sheet.bouquets == (old changed).bouquets

  // If all that she did was to buy from the list, it loses just those bunches.
  spec before = (old self).sheet.value
  spec list = (old self).plan.after_list.bunches
  claim if @sheet.orders == before.orders
      and @sheet.buying == before.buying
      and is_bought_from(list, before.flowers, @sheet.flowers) {
    loses_just_those(list, before.flowers, @sheet.flowers, @plan.after_list.bunches)
  }

  if changed == @sheet.value { return }

  is_followed = held_list.is_followed(@plan.after_list.bunches, @sheet, changed)
  changed.purchases_before_list = if is_followed { @plan.purchases_before_list } else { none }

  @earlier.push(@sheet)
  @show(Frozen.of(changed), notice)
  if is_followed {
    proof plan.buying_only_ticks_off(before, (old self).plan.value, @sheet.value, @plan.value)
  }
}

pub fn App.undo(edit self) {
  if @earlier.pop() is some(sheet) {
    @show(sheet, notices.undone)
  } else {
    @say(notices.nothing_to_undo)
  }
}

fn App.show(edit self, take sheet: Frozen<Sheet>, notice: Str) {
  claim @sheet.value == (old sheet).value

  plan = Plan(sheet)
  @notice = Notice { done: notice, changes: notices.changes(@sheet, @plan, sheet, plan) }
  @sheet = sheet
  @plan = Frozen.of(plan)
  @revision += 1
}

// Buys bunches at today's price, or takes some back if the number is negative.
pub fn App.buy(edit self, row: Size, more: Int) {
  require row < @sheet.flowers.size

  spec before = (old self).sheet.flowers[row]
  claim @sheet.orders == old @sheet.orders
  claim @sheet.flowers == (old @sheet.flowers).with_item_at(row, @sheet.flowers[row])
  claim if more >= 0 and bunches_in(before.purchases) + more <= max_bunches {
    stems_after(@sheet.flowers[row], 0) == stems_after(before, more)
      and cents_after(@sheet.flowers[row], 0) == cents_after(before, more)
  }

  // Buying what's listed never sends her to another stall, or back to this one for more.
  spec list = (old self).plan.after_list.bunches
  claim if 0 <= more <= list[row] {
    @plan.after_list.bunches == list.with_item_at(row, list[row] - more)
  }

  flower = @sheet.flowers[row]
  total = Bunches.of(flower.bought() + more) else {
    @say(if more < 0 { notices.none_bought(flower) } else { notices.too_many_bought() })
    return
  }

  if more < 0 and not flower.can_set_bought(total) {
    @say(notices.below_thrown_out(flower))
    return
  }

  notice = if more < 0 { notices.took_back(flower, -more) } else { notices.bought(flower, more) }
  @change(notice, sheet => sheet.change_flower(row, bought => bought.set_bought(total)))
}

pub fn App.buy_as_listed(edit self, row: Size) {
  require row < @sheet.flowers.size

  // She gets the stems that the list counted on, for the price that it said.
  spec promised = (old self).plan.after_list
  claim stems_after(@sheet.flowers[row], 0) == promised.stock[row]
  claim cents_after(@sheet.flowers[row], 0)
    == cents_after((old self).sheet.flowers[row], promised.bunches[row])
  claim @plan.after_list.bunches == promised.bunches.with_item_at(row, 0)

  listed = @plan.after_list.bunches[row]
  if listed > 0 { @buy(row, listed) } else { @say(notices.not_listed(@sheet.flowers[row])) }
}

pub fn App.toggle_sold_out(edit self, row: Size) {
  flower = @sheet.flowers[row]
  was_sold_out = flower.on_sale() == 0
  notice = if was_sold_out { notices.on_sale_again(flower) } else { notices.sold_out(flower) }
  @change(notice, sheet => sheet.change_flower(row, changed => {
    if not was_sold_out {
      changed.is_sold_out = true
    } else {
      changed.is_sold_out = false
      if changed.on_sale() == 0 { changed.set_left(none) }
    }
  }))
}

pub fn App.switch_buying(edit self) {
  other: Buying = match @sheet.buying {
    :first_choice => :cheapest
    :cheapest => :first_choice
  }

  @change(notices.now_buying(other), sheet => sheet.buying = other)
}

pub fn App.remove_flower(edit self, row: Size) {
  name = @sheet.flowers[row].name
  @change(notices.removed(name), sheet => sheet.remove_flower(row)) catch used {
    @say(notices.in_use(name, used.recipe))
  }
}

pub fn App.recipe_row(self, kind: Kind) -> Size {
  match kind {
    :order => @order_row
    :bouquet => @bouquet_row
  }
}

pub fn App.select_recipe(edit self, kind: Kind, row: Size) {
  match kind {
    :order => @order_row = row
    :bouquet => @bouquet_row = row
  }
}

pub fn App.remove_recipe(edit self, kind: Kind, row: Size) {
  notice = notices.removed(@sheet.recipes(kind)[row].name)
  @change(notice, sheet => { _ = sheet.remove_recipe(kind, row) })
}

pub fn App.copy_recipe(edit self, kind: Kind, row: Size) {
  recipe = @sheet.recipes(kind)[row]

  // allow(slow-guard): a recipe has only a few needs to check.
  @change(notices.copied(recipe.name), sheet => sheet.insert_recipe(kind, row + 1, recipe))
  @select_recipe(kind, row + 1)
}

// Moves a recipe to the row above or below, if there is one.
pub fn App.move_recipe(edit self, kind: Kind, from: Size, to: Int) {
  if not 0 <= to < @sheet.recipes(kind).size { return }
  notice = notices.moved(@sheet.recipes(kind)[from].name, to)
  @change(notice, sheet => sheet.swap_recipes(kind, from, to))
  @select_recipe(kind, to)
}

pub fn App.start_next_day(edit self) {
  // Unless the cooler can't hold them, she has all of today's stems and pieces but those that have
  // no warning on the bench list.
  spec today = (old self).sheet.value
  spec bench = (old self).plan.bench
  spec verdicts = (old self).plan.verdicts(today)
  claim @sheet.flowers.size == today.flowers.size
  claim if any index in 0..today.flowers.size {
    stems_not_cleared(today, bench, verdicts, index) > max_stems
  } {
    @sheet.value == today
  } else {
    @sheet.orders == unfinished(today.orders, bench, verdicts, 0)
      and every index, flower in @sheet.flowers {
        stems_after(flower, 0) == stems_not_cleared(today, bench, verdicts, index)
      }
  }

  @dialog = none
  tomorrow = @plan.next_day(@sheet) catch full {
    @say(notices.cooler_full(full.flower))
    return
  }

  @commit(tomorrow, notices.new_day)
  @tab = :market
}

pub fn App.open(edit self, take form: Form) { @forms.push(form) }

// If there's a mistake, the form stays open and this returns the field that has it.
pub fn App.submit_form(edit self) -> Size? {
  form = @forms.pop() else panic("a form is open")
  var changed: Sheet = copy @sheet
  notice = form.apply(edit changed) catch e {
    match e {
      WrongField(wrong) => {
        @open(Form { ..form, error: wrong.message })
        return wrong.field
      }
      UnknownFlower(unknown) => {
        @open(Form { ..form, error: "", start: form.position(:stems) })
        error = "\"{unknown.name}\" isn't on the sheet. Add it, or press Esc to correct it."
        @open(Form { ..forms.new_flower(@sheet, unknown.name), error })
        return none
      }
    }
  }

  @commit(changed, notice)
  if form.purpose is :flower(row) { @flower_row = row }
  if form.purpose is :recipe(kind, row) { @select_recipe(kind, row) }
  none
}
