// The frame of the screen: the tabs, the day's totals and the keys that work everywhere.
import unicode
import extra/term_ui as ui
import extra/tui { Run, Style }
import ./app { App, Tab }
import ./flower { Flower }
import ./forms { Field }
import ./money { Money }
import ./notices { Notice }
import ./plan { Status }
import ./report { Emphasis, Line, amount }
import ./sample
import ./sheet { Buying, Kind }

part view_dialogs, view_forms, view_market, view_orders, view_recipes

const muted = Style { dim: true }
const strong = Style { bold: true }
const good = Style { color: :green }
const attention = Style { color: :yellow }
const bad = Style { color: :red }

// This runs again after every key, so it only changes the state inside a handler.
pub fn show(edit state: App) {
  tab_bar(edit state)
  match state.tab {
    :market => market(edit state)
    :orders => recipes(edit state, :order)
    :bouquets => recipes(edit state, :bouquet)
    :bench => bench(edit state)
  }

  totals(state)
  notice(state)
  key_hints(state.tab)

  if ui.is_pressed(:char('u')) { state.undo() }
  if ui.is_pressed(:char('q')) { ui.quit() }
  if ui.is_pressed(:char('?')) { state.dialog = :help }

  form_dialog(edit state)
  if state.dialog is :help { help_dialog(edit state) }
  if state.dialog is :next_day { next_day_dialog(edit state) }
}

fn is_plus_pressed() -> Bool { ui.is_pressed(:char('+')) or ui.is_pressed(:char('=')) }
fn is_edit_pressed() -> Bool { ui.is_pressed(:char('e')) or ui.is_pressed(:enter) }
fn is_delete_pressed() -> Bool { ui.is_pressed(:char('d')) or ui.is_pressed(:delete) }

fn tab_bar(edit state: App) {
  var chosen: Tab? = none
  ui.row(gap: 1, () => {
    for index, tab in Tab.all {
      ui.row(() => {
        style = if tab == state.tab {
          Style { color: :magenta, bold: true, reverse: true }
        } else {
          Style {}
        }

        ui.label(" {index + 1} {tab.title} ", style: style)
        if ui.is_clicked() or ui.is_pressed(:char(Char(u8('1' + index)))) { chosen = tab }
      })
    }

    ui.label("Dawn buying sheet", style: muted, align: :right, width: :fill)
  })

  if ui.is_pressed(:right) { chosen = Tab.all[(Int(state.tab) + 1) % Tab.all.size] }
  if ui.is_pressed(:left) {
    chosen = Tab.all[(Int(state.tab) - 1).floor_mod(Tab.all.size)]
  }

  if chosen is some(tab) { (state.tab, state.notice) = (tab, Notice {}) }
}

fn bench(edit state: App) {
  if ui.is_pressed(:char('n')) { state.dialog = :next_day }

  lines = report.bench_list(state.sheet, state.plan)
  ui.panel("Bench list, from the stems in hand", height: :fill, padding: (1, 0), () => {
    ui.scroll_list("bench", lines.size, index => show_line(lines[index]))
  })
}

fn show_line(line: Line) { ui.text(line.text, style: emphasis_style(line.emphasis)) }

table emphasis_style(emphasis: Emphasis) -> Style {
  :plain   => Style {}
  :heading => Style { color: :magenta, bold: true }
  :title   => strong
  :warning => bad
}

fn count_cell(count: Int, style: Style) -> (Text, Style) {
  if count == 0 { ("·", muted) } else { ("{count}", style) }
}

fn rank_width(count: Size) -> Size { max("{count}".size, 3) }

fn totals(state: App) {
  (spent, day) = (state.plan.bench.spent(), state.plan.after_list)
  takings = day.order_takings(state.sheet)
  ui.styled_text(runs: [
    Run { text: " Spent " },
    Run { text: amount(spent), style: strong },
    Run { text: "   To buy " },
    Run { text: amount(day.spent() - spent), style: Style { ..attention, bold: true } },
    Run { text: "   Then orders " },
    Run { text: amount(takings), style: strong },
    Run { text: " − flowers = " },
    Run {
      text: amount(takings - day.spent()),
      style: Style { ..if takings < day.spent() { bad } else { good }, bold: true },
    },
  ])
}

// This has two rows, or as many as it takes to say what was done. The plan's changes may be cut
// off.
fn notice(state: App) {
  ui.with_size(height: :fit, (width, _) => {
    var rows = tui.wrap([Run { text: state.notice.done }], width).size
    if state.save_problem is not none { rows += 1 }
    ui.column(height: :fixed(max(rows, 2)), () => {
      if state.save_problem is some(problem) {
        ui.label("NOT SAVED: {problem}", style: Style { ..bad, bold: true })
      }

      ui.text(state.notice.text(), style: Style { color: :cyan })
    })
  })
}

// A key, and what it does.
type Hint = (Text, Text)

const bench_hints: List<Hint> = [("↑ ↓", "scroll"), ("n", "start the next day")]

const common_hints: List<Hint> = [("← →", "tabs"), ("u", "undo"), ("?", "help"), ("q", "quit")]

table tab_hints(tab: Tab) -> [Hint] {
  :market              => market_hints
  :orders or :bouquets => recipe_hints
  :bench               => bench_hints
}

fn key_hints(tab: Tab) {
  var runs = List<Run>()
  for (key, action) in tab_hints(tab) + common_hints {
    runs.push(Run { text: unbroken(key), style: strong })
    runs.push(Run { text: unbroken(" {action}") + "  ", style: muted })
  }

  ui.styled_text(runs)
}

// No-break spaces keep a key on the same row as what it does.
fn unbroken(text: Str) -> Text { text.replace(" ", "\u{a0}") }
