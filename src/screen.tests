// Lets tests read what the florist sees. A Session runs the view with no terminal.
import extra/term_ui as ui
import ./app { App }
import ./plan { Plan }
import ./report
import ./sample
import ./sheet { Kind, Sheet }
import ./view

pub const up = "\x1b[A"
pub const down = "\x1b[B"
pub const right = "\x1b[C"
pub const left = "\x1b[D"
pub const delete = "\x1b[3~"
pub const escape = "\x1b"
pub const clear = "\x15"  // Ctrl-U empties a field.

// From an order's stems, this goes past its two numbers and saves it.
pub const save = "\r\r\r"

// Types the keys, and returns the text on the screen.
pub fn type_keys(edit state: App, keys: Str, size: (Int, Int) = (80, 24)) -> Text {
  var session = ui.Session.new(size)
  session.send_keys(keys, uses_alt: false)
  session.render((edit provider) => with ui.View = edit provider { view.show(edit state) }).text()
}

// Makes each run of spaces one, so that a test can name a row without its columns' widths.
pub fn single_spaced(screen: Str) -> Text {
  screen.lines().map(line => line.words().list().join(" ")).join("\n")
}

// The words in the open dialog as one line, so that a sentence is found even if it wraps. A dialog
// is the only box that doesn't start at the screen's edge.
pub fn dialog_text(screen: Str) -> Text {
  rows = screen.lines().map(line => line.char_list())
  top = rows.find_where(row => (row.find('╭') else 0) > 0) else panic("a dialog is open")
  (start, end) = (rows[top].find('╭') else 0, rows[top].find('╮') else 0)
  var text = ""
  for row in rows[top + 1..] {
    if row[start] == '╰' { break }
    for char in row[start + 1..end] { text.push_char(char) }
  }

  text.words().list().join(" ")
}

// The single-spaced screen after she opens this sheet and types the keys.
pub fn screen_after(sheet: Sheet, keys: Str) -> Text {
  var state = App(sheet)
  single_spaced(type_keys(edit state, keys))
}

pub fn sample_after(keys: Str) -> Text { screen_after(sample.morning(), keys) }

pub fn bench_text(sheet: Sheet) -> Text {
  report.bench_list(sheet, Plan(sheet)).map(line => line.text).join("\n")
}

// For each order or batch that the bench list says to make, whether there's a warning under it.
pub fn warnings(sheet: Sheet, kind: Kind) -> List<Bool> {
  lines = report.bench_list(sheet, Plan(sheet))
  heading = if kind is :order { "ORDERS TO MAKE" } else { "SHOP BOUQUETS" }
  start = lines.find_where(line => line.text == heading) else return []
  var found = List<Bool>()
  for line in lines[start + 1..] {
    match line.emphasis {
      :heading => break
      :title => found.push(false)
      :warning => found[found.size - 1] = true
      :plain => {}
    }
  }

  found
}

// The sheet's rows of the orders or bouquets that the bench list says to make, with no warning. The
// list leaves out those that get no stems, so its entries are paired with the other rows, in order.
pub fn rows_with_no_warning(sheet: Sheet, kind: Kind) -> List<Size> {
  bench = Plan(sheet).bench
  counts = if kind is :order { bench.orders.counts() } else { bench.shop.counts() }
  listed = List.filled_by(counts.size, row => Size(row)).filter(row => counts[row] > 0)
  is_warned = warnings(sheet, kind)
  expect is_warned.size == listed.size

  var rows = List<Size>()
  for entry, row in listed {
    if not is_warned[entry] { rows.push(row) }
  }

  rows
}
