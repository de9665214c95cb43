// dawn FILE
//
// A florist's buying sheet for the dawn market. Each change is saved in FILE as it's made.
import cli
import io
import printf
import screen_io { ScreenIo }
import terminal
import extra/term_ui as ui
import ./app { App }
import ./plan { Plan }
import ./report
import ./sheet_file { SheetFile }
import ./view

// A florist's buying sheet for the dawn market, which is kept in FILE.
data Options {
  file: cli.File,
  print: Bool,  // print the bench list, and don't open the sheet
}

Options is cli.Cli { file as "FILE" }

// The only way to change a file is a save, and that never writes over what it doesn't know.
claim never uses files except [files.read, SheetFile.save]

// How long the program has to finish after a signal such as SIGTERM.
const time_to_stop = 5s
const save_delay = 20ms
const retry_delay = 2s

// `tried` is the revision of the sheet that was last saved, or that failed to be.
type State { app: App, file: SheetFile, tried: Int = 0 }

fn save(path: Path, edit state: State) {
  state.tried = state.app.revision
  state.app.save_problem = none
  state.file.save(path, state.app.sheet) catch e {
    state.app.save_problem = if e.reason is :changed {
      "another program has changed the file"
    } else {
      "{e.unquoted()}"
    }
  }
}

fn State.is_saved(self) -> Bool { @tried == @app.revision and @app.save_problem is none }

// The market won't wait for a full disk, so work goes on after a failure, and the save is retried.
// It's an event of its own, since a panic undoes its whole event and mustn't undo her key.
fn autosave(path: Path, edit state: State) {
  delay = if state.tried == state.app.revision { retry_delay } else { save_delay }
  if not state.is_saved() and ui.every("save {delay}", delay) { save(path, edit state) }
}

fn edit_sheet(path: Path) -> u8 {
  (file, sheet) = sheet_file.open(path) catch e { return io.report(1, "dawn: {e.message}") }
  var state = State { app: App(sheet), file }

  // Esc closes a form, and the next key may follow at once.
  options = ui.Options { uses_alt: false }
  (ending, received) = terminal.full_screen(time_to_stop, screen => with ScreenIo = screen.io() {
    ui.run(edit state, options, (edit draft, edit provider) => with ui.View = edit provider {
      view.show(edit draft.app)
      autosave(path, edit draft)
    })
  }) catch e {
    return io.report(1, "dawn: can't use the terminal: {e}")
  }

  // If a signal stopped the program, it exits by that signal once main has returned.
  if received is some(signal) { Signals.exit_with_signal(signal) }

  if not state.is_saved() { save(path, edit state) }
  if state.app.save_problem is some(problem) {
    Console.print(sheet_file.encode(state.app.sheet))
    return io.report(1, "dawn: the sheet wasn't saved, so it's printed above: {problem}")
  }

  match ending {
    :quit => 0
    :interrupted => 130  // as a shell reports Ctrl-C
  }
}

fn print_bench_list(path: Path) -> u8 {
  claim never uses files except [files.read]

  sheet = sheet_file.read(path) catch e { return io.report(1, "dawn: {e.message}") }
  for line in report.bench_list(sheet, Plan(sheet)) {
    Console.print(printf.replace_control_chars(line.text))
  }

  0
}

fn main() -> u8 {
  options = cli.read<Options>("dawn") catch e { return cli.report(e) }
  if options.print {
    print_bench_list(options.file.path())
  } else {
    edit_sheet(options.file.path())
  }
}
