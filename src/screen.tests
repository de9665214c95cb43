// Lets tests read what the florist sees. A Session runs the view with no terminal.
import extra/term_ui as ui
import ./app { App }
import ./report { Line }
import ./view

pub const down = "\x1b[B"

// Types the keys, and returns the text on the screen.
pub fn type_keys(edit state: App, keys: Str, size: (Int, Int) = (80, 24)) -> Text {
  var session = ui.Session.new(size)
  session.send_keys(keys, uses_alt: false)
  session.render((edit provider) => with ui.View = edit provider { view.show(edit state) }).text()
}

// For each arrangement under this heading, whether there's a warning below its title.
pub fn warnings_under(heading: Str, lines: [Line]) -> List<Bool> {
  start = lines.find_where(line => line.text == heading) else return []
  var warnings = List<Bool>()
  for line in lines[start + 1..] {
    match line.emphasis {
      :heading => break
      :title => warnings.push(false)
      :warning => warnings[warnings.size - 1] = true
      :plain => {}
    }
  }

  warnings
}
