// For tests of the screen. A Session runs the view with no terminal.
import extra/term_ui as ui
import ./app { App }
import ./view

pub const down = "\x1b[B"

// Types the keys, and returns the text on the screen.
pub fn type_keys(edit state: App, keys: Str, size: (Int, Int) = (80, 24)) -> Text {
  var session = ui.Session.new(size)
  session.send_keys(keys, uses_alt: false)
  session.render((edit provider) => with ui.View = edit provider { view.show(edit state) }).text()
}
