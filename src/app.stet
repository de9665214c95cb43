// The state of the interface. Every change to the sheet goes through `App.show`, so the plan is
// never out of date.
import ./flower { Bunches, max_bunches }
import ./forms { Form }
import ./plan { Plan }
import ./report
import ./sheet { Sheet }

pub table Tab | title: Str {
  market      | "Market"
  bench       | "Bench"
}

// The screen copies this for each key, so its large parts are shared.
pub type App {
  pub readonly sheet: Frozen<Sheet>,
  pub readonly plan: Frozen<Plan>,
  earlier: List<Frozen<Sheet>> = [],
  pub tab: Tab = :market,
  pub flower_row: Size = 0,
  pub form: Form? = none,

  // What the last key did.
  pub notice: Text = "",
}

pub fn App.new(take sheet: Sheet) -> App {
  App { plan: Frozen.of(Plan(sheet)), sheet: Frozen.of(sheet) }
}

// If the change fails, nothing happens.
pub fn App.change<E>(edit self, notice: Str, change: fn(edit Sheet) fails E) {
  var changed: Sheet = copy @sheet
  change(edit changed)
  @commit(changed, notice)
}

fn App.commit(edit self, take changed: Sheet, notice: Str) {
  if changed == @sheet.value { return }

  @earlier.push(@sheet)
  @show(Frozen.of(changed), notice)
}

pub fn App.undo(edit self) {
  if @earlier.pop() is some(sheet) { @show(sheet, "Undone.") } else { @notice = "Nothing to undo." }
}

fn App.show(edit self, take sheet: Frozen<Sheet>, notice: Str) {
  plan = Plan(sheet)
  @notice = notice + report.changes(@sheet, @plan, sheet, plan)
  @sheet = sheet
  @plan = Frozen.of(plan)
}

// Buys bunches at today's price, or takes some back if the number is negative.
pub fn App.buy(edit self, row: Size, more: Int) {
  flower = @sheet.flowers[row]
  total = Bunches.of(flower.bought() + more) else {
    @notice = if more < 0 {
      "No {flower.name} has been bought."
    } else {
      "The sheet only holds {report.bunches(max_bunches)} of a flower."
    }

    return
  }

  notice = if more < 0 {
    "Took back {report.bunches(-more)} of {flower.name}."
  } else {
    report.purchase(flower, more)
  }

  @change(notice, sheet => sheet.change_flower(row, bought => bought.set_bought(total)))
}

pub fn App.buy_as_listed(edit self, row: Size) {
  listed = @plan.after_list.bunches[row]
  if listed > 0 {
    @buy(row, listed)
  } else {
    @notice = "{@sheet.flowers[row].name} isn't on the list."
  }
}

pub fn App.toggle_sold_out(edit self, row: Size) {
  flower = @sheet.flowers[row]
  was_sold_out = flower.on_sale() == 0
  notice = "{flower.name} is {if was_sold_out { "on sale again" } else { "sold out" }}."
  @change(notice, sheet => sheet.change_flower(row, changed => {
    if not was_sold_out {
      changed.is_sold_out = true
    } else {
      changed.is_sold_out = false
      if changed.on_sale() == 0 { changed.set_left(none) }
    }
  }))
}

pub fn App.switch_buying(edit self) {
  match @sheet.buying {
    :first_choice =>
      @change("Buying the cheapest that's allowed.", sheet => sheet.buying = :cheapest)
    :cheapest => @change("Buying first choices.", sheet => sheet.buying = :first_choice)
  }
}

pub fn App.remove_flower(edit self, row: Size) {
  name = @sheet.flowers[row].name
  @change("Removed {name}. Press u to undo.", sheet => sheet.remove_flower(row)) catch used {
    @notice = "{name} can't be removed, since it's in {used.recipe}."
  }
}

// If there's a mistake, the form stays open and this returns the field that has it.
pub fn App.submit_form(edit self) -> Size? {
  form = @form.take() else panic("a form is open")
  var changed: Sheet = copy @sheet
  notice = form.apply(edit changed) catch wrong {
    @form = Form { ..form, error: wrong.message }
    return wrong.field
  }

  @commit(changed, notice)
  if form.purpose is :flower(row) { @flower_row = row }
  none
}
