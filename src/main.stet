// which-rule PAGE [SHEET...]
//
// Shows which style rule won each property of a page's elements, and why.
import cli
import io
import screen_io { ScreenIo }
import system
import terminal
import extra/term_ui as ui
import ./app { App }
import ./load
import ./page_builder { NotWellFormed }
import ./view

// Shows which style rule won each property of a page's elements, and why.
data Options {
  page: cli.File,          // a well-formed HTML or XHTML page
  sheets: List<cli.File>,  // more style sheets, which come after the page's own
}

Options is cli.Cli { page as "PAGE", sheets as "SHEET" }

// How long the program has to finish after a signal such as SIGTERM.
const time_to_stop = 5s

// Takes over the terminal, runs the view until it ends, and then puts the terminal back.
fn run_on_screen(edit app: App) -> ui.Ending {
  (ending, received) = terminal.full_screen(time_to_stop, screen => with ScreenIo = screen.io() {
    ui.run(edit app, (edit draft, edit provider) => with ui.View = edit provider {
      view.show(edit draft)
    })
  })

  // If a signal stopped the program, it exits by that signal once main has returned.
  if received is some(signal) { Signals.exit_with_signal(signal) }
  ending
}

fn main() -> u8 {
  options = cli.read<Options>("which-rule") catch e { return cli.report(e) }
  folder: Path = "{options.page.setting().parent_folder()}"
  sheet_paths = options.sheets.map(sheet => sheet.path())
  loaded = load.from_files(options.page.path(), folder, sheet_paths) catch e {
    return match e {
      io.Error(problem) => io.report(1, "which-rule: {problem}")
      NotWellFormed(problem) => {
        message = system.unquoted_line(problem.message)
        io.report(1, "which-rule: {options.page}:{problem.line}: not well formed: {message}")
      }
    }
  }

  var app = App.new(loaded)
  ending = run_on_screen(edit app) catch e {
    return io.report(1, "which-rule: can't use the terminal: {e}")
  }

  match ending {
    :quit => 0
    :interrupted => 130  // as a shell reports Ctrl-C
  }
}
